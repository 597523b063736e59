test "odds can be typed in several ways" {
  expect parse(each("2%", " 2 % ", "0.02", "2e-2", "1 in 50", "1/50", "50 in 2,500")) == Odds(0.02)
  expect parse("0") == Odds(0) and parse("100%") == Odds(1)
  expect parse("1 in 3") == Odds(0.333333333333)
}

test "what isn't a chance is refused" {
  expect parse(each("", "%", "high", "2", "101%", "-1%", "1/0", "0/0", "nan", "inf", "3 in 2"))
    is none
  expect parse("1 in 2,5") is none
}

test "tiny odds aren't rounded to impossible" {
  expect parse(each("1e-13", "1 in 1e15")) is none

  // These are too small for a float.
  expect parse(each("1e-400", "0.1e-322%", "1e-300 in 1e300", "-1e-400")) is none
  expect parse(each("0", "0.00 %", "0e5", "0 in 50", "+.0")) == Odds(0)
}

test "a pair is never likelier than either member" (first: Odds, second: Odds) {
  expect together(first, second) <= min(alone(first), alone(second))
}

expect together(0.1, 0.1) == alone(0.01)
