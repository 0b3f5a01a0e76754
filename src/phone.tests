test "a number has 7 to 15 digits, and is kept as it's written" {
  size = each(0..=20)
  text = each("", "+") + each("0", "1", "9").pad_start(size, fill: each('0', '9'))
  if 7 <= size <= 15 { expect parse(text)?.written() == text } else { expect parse(text) is none }
}

test "a number has nothing else in it, apart from one plus at the start" {
  odd = each(" ", "\t", "+", "-", "_", ".", "e", "x", "\x00", "٥", "５")
  expect parse(each("555{odd}0101", "5550101{odd}", "+{odd}5550101", "{odd}+5550101")) is none
  expect (parse("{odd}5550101") is none) == (odd != "+")
}

test "numbers are compared exactly as they're written" {
  texts = ["5550101", "+5550101", "05550101", "+05550101", "55501010", "5550102"]
  (one, other) = (each(texts), each(texts))
  expect (parse(one) == parse(other)) == (one == other)
}
