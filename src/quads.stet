// Four marks, and the rules for their order. Coordinates are exact decimals, so that rounding never
// decides whether marks are accepted. As in a picture, y grows downward.
import vectors { Vec2, vec2 }

pub type Millionths = Decimal(6)

// The range keeps the products below inside an i128.
pub type Coordinate = Millionths where -10_000_000_000 <= it <= 10_000_000_000

// A place in a photo, in pixels, or on a sheet, in millimetres.
pub data Point { x: Coordinate, y: Coordinate }

// Rounds to the nearest millionth. Returns none for a place that's out of range.
pub fn Point.near(at: Vec2<F64>) -> Point? {
  x = try Millionths.from_float(at.x, :half_even)
  y = try Millionths.from_float(at.y, :half_even)
  Point { x: try Coordinate.of(x), y: try Coordinate.of(y) }
}

pub Point is Shown {
  fn text(self) -> Text {
    "{@x.text().without_trailing_zeros()},{@y.text().without_trailing_zeros()}"
  }
}

pub Point is FromText {
  misfit = "has to be X,Y for each mark, such as 120.5,88"

  fn read(text: Str) -> Point? {
    (x, some(y)) = text.cut(',') else return none
    Point.near(vec2(try x.to_float(), try y.to_float()))
  }
}

pub fn Point.vector(self) -> Vec2<F64> { vec2(F64(@x), F64(@y)) }

// Subtracts before it rounds, so that nearby points stay apart wherever they are.
pub fn Point.vector_to(self, other: Point) -> Vec2<F64> {
  vec2(F64(other.x - @x), F64(other.y - @y))
}

// Makes a value for each corner from its number, which counts clockwise from 0 at the top left.
pub fn per_corner<T>(make: fn(Int) -> T) -> [T; 4] { [make(0), make(1), make(2), make(3)] }

// Three marks are nearly in a line if their triangle is over this many times as long as it's high.
const max_slenderness = 100

pub table Problem | message: Str {
  nearly_in_line  | "three of them are nearly in a line"
  folded          | "they would fold the sheet, since they don't go around it in turn"
  anticlockwise   | "they go anticlockwise, and have to go clockwise from the top left"
  wrong_start     | "the first of them isn't the top left one"
}

// Marks that passed every check, in the order that they were given.
pub type Quad { pub readonly marks: [Point; 4] }
  claim is_acceptable(@marks[0], @marks[1], @marks[2], @marks[3])

// Twice a triangle's area by the shoelace formula, which is positive if it's drawn clockwise.
spec fn shoelace(a: Point, b: Point, c: Point) -> Int {
  (a.x.units * b.y.units - b.x.units * a.y.units)
    + (b.x.units * c.y.units - c.x.units * b.y.units)
    + (c.x.units * a.y.units - a.x.units * c.y.units)
}

pub spec fn pythagoras(a: Point, b: Point) -> Int {
  (b.x.units - a.x.units) * (b.x.units - a.x.units)
    + (b.y.units - a.y.units) * (b.y.units - a.y.units)
}

// The triangle is clockwise, and its height over each side is at least a hundredth of that side.
spec fn is_clear_right_turn(a: Point, b: Point, c: Point) -> Bool {
  shoelace(a, b, c) > 0
    and 100 * shoelace(a, b, c) >= max(pythagoras(a, b), max(pythagoras(b, c), pythagoras(c, a)))
}

spec fn is_nearer_top_left(a: Point, b: Point) -> Bool {
  a.x.units + a.y.units < b.x.units + b.y.units
    or (a.x.units + a.y.units == b.x.units + b.y.units and a.y < b.y)
}

pub spec fn is_acceptable(a: Point, b: Point, c: Point, d: Point) -> Bool {
  is_clear_right_turn(a, b, c)
    and is_clear_right_turn(b, c, d)
    and is_clear_right_turn(c, d, a)
    and is_clear_right_turn(d, a, b)
    and is_nearer_top_left(a, b)
    and is_nearer_top_left(a, c)
    and is_nearer_top_left(a, d)
}

fn Point.offset_to(self, other: Point) -> (i128, i128) {
  (other.x.units - @x.units, other.y.units - @y.units)
}

// In millionths, squared.
pub fn distance_squared(a: Point, b: Point) -> i128 {
  claim result == pythagoras(a, b)

  (x, y) = a.offset_to(b)
  x * x + y * y
}

fn doubled_area(a: Point, b: Point, c: Point) -> i128 {
  claim result == shoelace(a, b, c)

  (bx, by) = a.offset_to(b)
  (cx, cy) = a.offset_to(c)
  bx * cy - by * cx
}

type Turn = left | straight | right

// Says which way a path from a to c turns at b.
fn turn(a: Point, b: Point, c: Point) -> Turn {
  claim (result == :right) == is_clear_right_turn(a, b, c)

  area = doubled_area(a, b, c)
  longest = max(distance_squared(a, b), max(distance_squared(b, c), distance_squared(c, a)))
  if area == 0 or area.abs() * max_slenderness < longest { return :straight }
  if area > 0 { :right } else { :left }
}

// The top left mark is the one for which this is least.
fn Point.top_left_rank(self) -> (Int, Int) { (@x.units + @y.units, @y.units) }

pub fn find_top_left(marks: [Point; 4]) -> Int {
  marks.find_min_by(mark => mark.top_left_rank()) else panic("there are four")
}

pub fn Quad.new(marks: [Point; 4]) -> Quad {
  claim succeeds == is_acceptable(marks[0], marks[1], marks[2], marks[3])
  claim if succeeds { result.marks == marks }

  [a, b, c, d] = marks
  turns = [turn(a, b, c), turn(b, c, d), turn(c, d, a), turn(d, a, b)]
  if turns.has(:straight) { fail Problem.nearly_in_line }
  if not turns.has(:right) { fail Problem.anticlockwise }
  if turns.has(:left) { fail Problem.folded }
  if [b, c, d].any(other => other.top_left_rank() <= a.top_left_rank()) { fail Problem.wrong_start }
  Quad { marks }
}

// How many quarter turns clockwise a sheet has made in its photo.
pub type Turns = Int where 0 <= it < 4

// Returns the marks clockwise from the sheet's own top left. After one turn, that's the top right.
pub fn Quad.turned(self, turns: Turns) -> [Point; 4] { per_corner(i => @marks[(i + turns) % 4]) }

// The marks' width over their height.
fn Quad.aspect(self) -> F64 {
  [a, b, c, d] = @marks
  (a.vector_to(b).length() + d.vector_to(c).length())
    / (a.vector_to(d).length() + b.vector_to(c).length())
}

// Marks whose aspect is off by less than this factor are put down to a hand-held camera's tilt.
const max_tilt_stretch = 1.3

// Whether these marks look more like the printed ones on their side than upright. A steep tilt can
// look the same, which only the user can tell.
pub fn Quad.looks_sideways(self, printed: Quad) -> Bool {
  stretch = @aspect() / printed.aspect()
  (@aspect() > 1) != (printed.aspect() > 1) and max(stretch, 1 / stretch) > max_tilt_stretch
}

// Marks that are mixed up never get through: four marks are accepted in one order at most.
pub proof fn only_one_order(first: Quad, second: Quad) {
  require every mark in first.marks { second.marks.has(mark) }
  require every mark in second.marks { first.marks.has(mark) }
  claim first.marks == second.marks
}
