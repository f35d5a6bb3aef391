test "reads one byte for each sample up to a maxval of 255, and two from 256" {
  narrow = read(concat(["P6\n2 1\n255\n", [1, 2, 3, 4, 5, 255]]))
  expect narrow.header == Header { width: 2, height: 1, maxval: 255 }
  expect narrow.samples == [1, 2, 3, 4, 5, 255]
  expect read(concat(["P6 1 1 256 ", [1, 0, 0, 255, 0, 1]])).samples == [256, 255, 1]
  expect read(concat(["P6 1 1 65535 ", [255, 255, 1, 2, 0, 0]])).samples == [65535, 258, 0]
  expect read(concat(["P6 1 1 1 ", [1, 0, 1]])).samples == [1, 0, 1]
}

test "a header may have comments and any whitespace" {
  header = each("P6#a\n1\t#b 7\r\n 01\u{c}255\n", "P6\r1#\r1 255#made by hand\n")
  expect read(header + "abc").samples == [97, 98, 99]
}

test "samples that look like whitespace or a comment are still samples" {
  expect read("P6 1 1 255\n\n #").samples == [10, 32, 35]
}

test "anything but a binary PPM is refused" {
  expect read(
    each("", "P", "P3 1 1 255 1 2 3", "P5 1 1 255 a", " P6 1 1 255 abc")
  ) fails :not_binary_ppm
}

test "a damaged header is refused" {
  file = each("P6", "P61 1 255 abc", "P6 -1 1 255 abc", "P6 1x1 255 abc", "P6 1 1 255", "P6 1 #")
  expect read(file) fails :bad_header
}

test "sizes and maxvals out of range are refused" {
  expect read("P6 {each("0 1", "1 0", "99999999999999999999 1")} 255 ") fails :bad_side
  expect read("P6 1 {each("2147483648", "18446744073709551617")} 255 abc") fails :bad_side
  expect read("P6 1 1 {each("0", "65536", "99999999999999999999")} abcdef") fails :bad_maxval
}

test "the samples have to be exactly those that the header promises" {
  expect read("P6 1 1 255 ab") fails :too_few_samples
  expect read("P6 1 1 256 abcde") fails :too_few_samples
  expect read("P6 2147483647 2147483647 65535 abc") fails :too_few_samples
  expect read("P6 1 1 255 abc\n") fails :extra_bytes
  expect read("P6 1 1 98 abc") fails :above_maxval
  expect read("P6 1 1 256 abcdefg") fails :extra_bytes
  expect read(concat(["P6 1 1 256 ", [0, 0, 0, 0, 1, 1]])) fails :above_maxval
}

type SmallSide = Int where 1 <= it <= 5

test "what's written reads back" (width: SmallSide, height: SmallSide, maxval: Maxval, seed: u16) {
  header = Header { width, height, maxval }
  samples = List.filled_by(width * height * 3, i => u16((seed + i * 7919) % (maxval + 1)))
  image = read(concat([header.encode(), encode_samples(samples, maxval)]))
  expect image.header == header
  expect image.samples == samples
}

test "a damaged file is refused, or read with its size intact" (position: u8, byte: u8?) {
  var file = copy "P6 #c\n2 1\n255\nabcdef".bytes
  at = Int(position) % file.size
  if byte is some(other) { file[at] = other } else { file.truncate(at) }
  image = read(file) catch _ { return }
  expect byte is not none
  expect image.samples.size == 6
}
