fn photo_of(width: ppm.Side, height: ppm.Side, maxval: Maxval, samples: [u16]) -> Photo {
  header = ppm.Header { width, height, maxval }
  Photo.new(ppm.read(concat([header.encode(), ppm.encode_samples(samples, maxval)])))
}

test "halfway from black to white is half the light, and not half the sample" {
  photo = photo_of(2, 1, 255, [0, 0, 0, 255, 255, 255])
  expect to_samples(photo.light_at(vec2(0.5, 0)), 255) == [188, 188, 188]
}

test "each of four neighbours counts by how near it is" {
  photo = photo_of(2, 2, 1, [1, 0, 0, 0, 1, 0, 0, 0, 1, 0, 0, 0])
  expect photo.light_at(vec2(0.25, 0.5)) == rgb(0.375, 0.125, 0.375)
}

test "past the edge, the nearest pixels go on" {
  photo = photo_of(2, 2, 1, [1, 0, 0, 0, 1, 0, 0, 0, 1, 1, 1, 1])
  expect photo.light_at(vec2(-3, -0.5)) == rgb(1, 0, 0)
  expect photo.light_at(vec2(1e30, 7)) == rgb(1, 1, 1)
  expect photo.light_at(vec2(0.5, -2)) == rgb(0.5, 0.5, 0)
}

test "every sample survives the trip to light and back" {
  maxval: Maxval = each(1, 2, 255, 256, 4095, 65535)
  photo = photo_of(maxval + 1, 1, maxval, List.filled_by((maxval + 1) * 3, i => u16(i / 3)))
  for value in 0..=maxval {
    expect to_samples(photo.light_at(vec2(F64(value), 0)), maxval) == [u16(value); 3]
  }
}

test "a photo reaches half a pixel past its outer pixels' centres" {
  photo = photo_of(2, 1, 1, [0; 6])
  expect photo.distance_outside(each(vec2(-0.5, -0.5), vec2(1.5, 0.5), vec2(1, 0))) == 0
  expect photo.distance_outside(each(vec2(-2.5, 0), vec2(3.5, 0), vec2(0, -2.5), vec2(0, 2.5))) == 2
  expect photo.distance_outside(vec2(4.5, 4.5)) == 5
}
