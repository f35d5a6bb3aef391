// Turns the tests' floats into the exact points and quads that the program takes.
import vectors { Vec2, vec2 }
import ../quads { Point, Quad, per_corner }

pub fn point(at: Vec2<F64>) -> Point { Point.near(at) else panic("it's in range") }

// Fails if the marks are refused.
pub fn quad_of(places: [Vec2<F64>; 4]) -> Quad { Quad.new(per_corner(i => point(places[i]))) }

pub fn rectangle(left: F64, top: F64, right: F64, bottom: F64) -> Quad {
  quad_of([vec2(left, top), vec2(right, top), vec2(right, bottom), vec2(left, bottom)])
}
