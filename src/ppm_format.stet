// What a binary PPM file is, for claims to use. It shares nothing with the reader or the writer.

// Space, tab, line feed, vertical tab, form feed and carriage return.
pub spec fn is_whitespace(byte: u8) -> Bool { byte == 32 or 9 <= byte <= 13 }

// The first line break from here on, or else the end of the file.
pub spec fn line_end(file: [u8], at: Int) -> Int {
  decreases file.size - at
  claim result >= at

  if 0 <= at < file.size and file[at] != 10 and file[at] != 13 {
    line_end(file, at + 1)
  } else {
    at
  }
}

// A separator is one byte of whitespace, or a comment and the line break that ends it.
pub spec fn separator_end(file: [u8], at: Int) -> Int? {
  claim if result is some(end) { 0 <= at < end <= file.size }

  if not 0 <= at < file.size { return none }
  if is_whitespace(file[at]) { return at + 1 }
  if file[at] == '#' and line_end(file, at) < file.size { line_end(file, at) + 1 } else { none }
}

// The end of a run of separators, which may be empty.
pub spec fn gap_end(file: [u8], at: Int) -> Int {
  decreases file.size - at
  claim result == at or 0 <= at < result <= file.size

  if separator_end(file, at) is some(end) { gap_end(file, end) } else { at }
}

// A field is one or more separators, and then all the decimal digits that follow.
pub spec data Field { value: Int, end: Int }

pub spec fn field_at(file: [u8], at: Int) -> Field? {
  start = gap_end(file, at)
  if start == at { return none }
  end = file.skip(start, ascii_set("0123456789"))
  if end == start { return none }
  Field { value: value_of_digits(file[start..end], 10), end }
}

// What a header says, whatever the size of its numbers, and where the raster starts.
pub spec data Layout { width: Int, height: Int, maxval: Int, start: Int }

pub spec fn layout(file: [u8]) -> Layout? {
  claim if result is some(found) { 0 <= found.start <= file.size }

  if not file.starts_with("P6") { return none }
  width = try field_at(file, 2)
  height = try field_at(file, width.end)
  maxval = try field_at(file, height.end)
  start = try separator_end(file, maxval.end)
  Layout { width: width.value, height: height.value, maxval: maxval.value, start }
}

pub spec fn Layout.is_in_range(self) -> Bool {
  1 <= @width < 1 << 31 and 1 <= @height < 1 << 31 and 1 <= @maxval <= 65535
}

// A raster has a byte for each sample, or two, with the high one first.
pub spec fn stored_size(maxval: Int) -> Int {
  if maxval < 256 { 1 } else { 2 }
}

pub spec fn stored_sample(raster: [u8], maxval: Int, index: Int) -> Int {
  if maxval < 256 {
    Int(raster.get(index) else 0)
  } else {
    Int(raster.get(2 * index) else 0) * 256 + Int(raster.get(2 * index + 1) else 0)
  }
}

// Whether these bytes are exactly so many samples, with none above the maxval.
pub spec fn is_raster(raster: [u8], count: Int, maxval: Int) -> Bool {
  raster.size == count * stored_size(maxval)
    and every i in 0..count { stored_sample(raster, maxval, i) <= maxval }
}

// A file is a header and its raster, with nothing after that.
pub spec fn is_ppm(file: [u8]) -> Bool {
  layout(file) is some(found)
    and found.is_in_range()
    and is_raster(file[found.start..], found.width * found.height * 3, found.maxval)
}
