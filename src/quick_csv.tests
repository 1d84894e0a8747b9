import random

test "a number is the nearest F64, however many digits it has" (seed: u32) {
  var rng = random.new(seed)
  for _ in 0..50 {
    digits = List.filled_by(rng.between(1, 20), _ => "{rng.below(10)}")
    point = rng.between(1, digits.size)
    fraction = if point < digits.size { ".{digits[point..].join("")}" } else { "" }
    text = "{if rng.chance(0.5) { "-" } else { "" }}{digits[..point].join("")}{fraction}"
    expect number(text) is not none and number(text) == text.to_float()
  }
}

test "any other number is left alone" {
  expect number(each("", "-", ".5", "5.", "1.2.3", "1e3", "+1", " 1", "nan", "--1", "1,5")) is none
}

test "pieces are whole lines, and make up the text" (lines: List<Text>, size: u8) {
  text = lines.join("\n")
  pieces = whole_lines(text, size)
  expect pieces.map(piece => "{piece}").join("") == text
  for at in 1..pieces.size { expect pieces[at - 1].ends_with("\n") }
}
