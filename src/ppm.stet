// Reads and writes binary PPM (P6) pictures.
import ./ppm_format as format { stored_sample, stored_size }

// Netpbm and the programs that follow it keep a picture's width and height in 32-bit integers.
pub const max_side = 2_147_483_647

pub type Side = Int where 1 <= it <= max_side
pub type Maxval = Int where 1 <= it <= 65535
pub data Header { width: Side, height: Side, maxval: Maxval }

pub spec fn Header.matches(self, layout: format.Layout) -> Bool {
  @width == layout.width and @height == layout.height and @maxval == layout.maxval
}

// The samples are red, green and blue for each pixel, row by row from the top left.
pub type Image { pub readonly header: Header, pub readonly samples: List<u16> }
  claim @samples.size == @header.width * @header.height * 3
  claim every sample in @samples { sample <= @header.maxval }

pub table Error   | message: Str {
  not_binary_ppm  | "it isn't a binary PPM, which starts with P6"
  bad_header      | "its header doesn't give a width, a height and a maxval"
  bad_side        | "its width and height have to be from 1 to 2147483647"
  bad_maxval      | "its maxval has to be from 1 to 65535"
  too_few_samples | "it has fewer samples than its width times its height times three"
  extra_bytes     | "it goes on after its last sample"
  above_maxval    | "it has a sample above its maxval"
}

const whitespace = ascii_set(" \t\n\r\u{b}\u{c}")
const digits = ascii_set("0123456789")

// Moves past a comment, if one starts here, and stops at the line break that ends it.
fn skip_comment(file: [u8], edit at: Size) {
  claim at == if file.get(old at) == '#' { format.line_end(file, old at) } else { old at }

  if file.get(at) != '#' { return }
  while file.get(at) is some(byte) and byte != '\n' and byte != '\r' { at += 1 }
}

// Moves past one byte of whitespace, and any comment before it. Returns false if there's none.
fn skip_separator(file: [u8], edit at: Size) -> Bool {
  claim format.separator_end(file, old at) == if result { some(at) } else { none }
  claim result or at == old at or (at == file.size and file.get(old at) == '#')

  skip_comment(file, edit at)
  byte = file.get(at) else return false
  if not whitespace.has(byte) { return false }
  at += 1
  true
}

// Reads a number that follows whitespace. Returns none if it's too large for an Int.
fn read_number(file: [u8], edit at: Size) -> Int? {
  spec field = format.field_at(file, old at)
  claim succeeds == (field is not none)
  claim if succeeds {
    field is some(found)
      and at == found.end
      and if result is some(number) { number == found.value } else { found.value >= 1 << 63 }
  }

  if not skip_separator(file, edit at) { fail Error.bad_header }
  while skip_separator(file, edit at) {
    invariant format.gap_end(file, at) == format.gap_end(file, old at)
  }

  start = at
  at = file.skip(start, digits)
  if at == start { fail Error.bad_header }
  file[start..at].to_int()
}

// Returns the header, and the position of the raster that follows it.
fn read_header(file: [u8]) -> (Header, Size) {
  claim succeeds == (format.layout(file) is some(layout) and layout.is_in_range())
  claim if succeeds {
    format.layout(file) is some(layout) and result.0.matches(layout) and result.1 == layout.start
  }

  if not file.starts_with("P6") { fail Error.not_binary_ppm }
  var at: Size = 2
  width = Side.of(read_number(file, edit at) else fail Error.bad_side) else fail Error.bad_side
  height = Side.of(read_number(file, edit at) else fail Error.bad_side) else fail Error.bad_side
  number = read_number(file, edit at) else fail Error.bad_maxval
  maxval = Maxval.of(number) else fail Error.bad_maxval
  if not skip_separator(file, edit at) { fail Error.bad_header }
  (Header { width, height, maxval }, at)
}

fn read_raster(header: Header, raster: [u8]) -> Image {
  claim succeeds == format.is_raster(raster, header.width * header.height * 3, header.maxval)
  claim if succeeds {
    result.header == header
      and every i, sample in result.samples { sample == stored_sample(raster, header.maxval, i) }
  }

  is_wide = header.maxval > 255
  pixel_size = if is_wide { 6 } else { 3 }
  pixel_count = header.width * header.height
  if raster.size / pixel_size < pixel_count { fail Error.too_few_samples }
  if raster.size > pixel_count * pixel_size { fail Error.extra_bytes }

  samples = List.filled_by(pixel_count * 3, i => {
    if is_wide { u16(raster[2 * i]) * 256 + u16(raster[2 * i + 1]) } else { u16(raster[i]) }
  })

  if samples.any(sample => sample > header.maxval) { fail Error.above_maxval }
  Image { header, samples }
}

pub fn read(file: [u8]) -> Image {
  claim never panics
  claim terminates
  claim succeeds == format.is_ppm(file)

  // The header's numbers are the file's, and the samples are all the rest of it.
  claim if succeeds {
    format.layout(file) is some(layout)
      and result.header.matches(layout)
      and file.size == layout.start + result.samples.size * stored_size(layout.maxval)
      and every i, sample in result.samples {
        sample == stored_sample(file[layout.start..], layout.maxval, i)
      }
  }

  (header, start) = read_header(file)
  read_raster(header, file[start..])
}

pub fn Header.encode(self) -> Text { "P6\n{@width} {@height}\n{@maxval}\n" }

// Whatever follows a header that was written here, the file has its numbers, and the rest is
// raster.
pub proof fn header_reads_back(header: Header, file: [u8]) {
  require file.starts_with(header.encode())
  claim format.layout(file) is some(layout)
    and header.matches(layout)
    and layout.start == header.encode().size

  height_at = 3 + decimal(header.width).size
  maxval_at = height_at + 1 + decimal(header.height).size
  field_reads_back(file, 2, header.width)
  field_reads_back(file, height_at, header.height)
  field_reads_back(file, maxval_at, header.maxval)
}

proof fn field_reads_back(file: [u8], at: Int, number: Int) {
  spec end = at + 1 + decimal(number).size

  require 0 <= at, end < file.size, 0 <= number <= max_side
  require format.is_whitespace(file[at]), format.is_whitespace(file[end])
  require appears_at(file, decimal(number), at + 1)

  claim format.field_at(file, at) is some(field) and field.value == number and field.end == end

  number_reads_back(number, 0)
}

// Returns the bytes for a raster, or for any stretch of one.
pub fn encode_samples(samples: [u16], maxval: Maxval) -> List<u8> {
  proved require every sample in samples { sample <= maxval }
  claim result.size == samples.size * stored_size(maxval)
  claim every i, sample in samples { stored_sample(result, maxval, i) == sample }

  if maxval <= 255 { return samples.map(sample => u8(sample)) }
  List.filled_by(samples.size * 2, i => {
    u8(if i % 2 == 0 { samples[i / 2] / 256 } else { samples[i / 2] % 256 })
  })
}
