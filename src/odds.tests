test "odds can be typed in several ways" {
  expect parse(each("2%", " 2 % ", "0.02", "2e-2", "1 in 50", "1/50", "50 in 2,500")) == Odds(0.02)
  expect parse("0") == Odds(0) and parse("100%") == Odds(1)
  expect parse("1 in 3") == Odds(0.333333333333)
}

test "what isn't a chance is refused" {
  expect parse(each("", "%", "high", "2", "101%", "-1%", "1/0", "0/0", "nan", "inf", "3 in 2"))
    is none
  expect parse("1 in 2,5") is none
}

test "tiny odds aren't rounded to impossible" {
  expect parse(each("1e-13", "1 in 1e15")) is none

  // These are too small for a float.
  expect parse(each("1e-400", "0.1e-322%", "1e-300 in 1e300", "-1e-400")) is none
  expect parse(each("0", "0.00 %", "0e5", "0 in 50", "+.0")) == Odds(0)
}

test "an estimate reads back from its text" (estimate: Odds) {
  expect parse(exact_text(estimate)) == estimate
}

test "a pair is never likelier than either member" (first: Odds, second: Odds) {
  expect together(first, second) <= min(alone(first), alone(second))
}

expect together(0.1, 0.1) == alone(0.01)

expect percent_text(alone(1)) == "100%"
expect percent_text(alone(0.1)) == "10%"
expect percent_text(together(0.025, 0.013)) == "0.0325%"
expect percent_text(alone(0.333333333333)) == "33.3%"
expect percent_text(0) == "0%"
expect percent_text(1) == "0.0000000000000000000001%"

expect one_in_text(together(0.02, 0.02)) == "1 in 2,500"
expect one_in_text(alone(0.4)) == "1 in 2.5"
expect one_in_text(together(0.00002, 0.00002)) == "1 in 2.5e9"
expect one_in_text(0) == "never"

// The digits are drawn apart from the scale, so that tiny odds are tried as often as large ones.
fn some_odds(digits: u32, scale: u8) -> Odds {
  Odds.units(1 + Int(digits) * 7919 % 10.pow(1 + Int(scale) % 12))
}

test "the odds that are shown keep three digits as a percentage, and two as one in so many" (
  a: (u32, u8),
  b: (u32, u8),
) {
  (first, second) = (some_odds(a.0, a.1), some_odds(b.0, b.1))
  for chance in [alone(first), together(first, second)] {
    exact = F64(chance) / 1e24
    percent = percent_text(chance).trim_suffix("%").to_float() else panic("it's a number")
    one_in = one_in_text(chance).trim_prefix("1 in ").replace(",", "").to_float()
      else panic("it's a number")
    expect (percent / 100.0 / exact - 1.0).abs() <= 0.005
    expect (one_in * exact - 1.0).abs() <= 0.05
  }
}
