import random

test "the margin that's suggested is enough, however far outside a source is" (seed: u32) {
  var rng = random.new(seed)
  for digits in -5..=25 {
    distance = rng.float() * F64(10).powi(digits)
    (_, some(advice)) = out_of_reach(:outside_photo(distance)).message.cut_text("--margin ")
      else panic("it suggests one")
    expect advice.cut(' ').0.to_float() is some(margin) and margin >= distance
  }
}
