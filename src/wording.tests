import ./odds { Chance, alone, parse, together }

fn percent_of(chance: Chance) -> Text { percent(Figure.of_chance(chance)) }

fn one_in_of(chance: Chance) -> Text { one_in(Figure.of_chance(chance)) }

test "an estimate reads back from its text" (estimate: Odds) {
  expect parse(exact_estimate(estimate)) == estimate
}

expect percent_of(alone(1)) == "100%"
expect percent_of(alone(0.1)) == "10%"
expect percent_of(together(0.025, 0.013)) == "0.0325%"
expect percent_of(alone(0.333333333333)) == "33.3%"
expect percent_of(0) == "0%"
expect percent_of(1) == "0.0000000000000000000001%"

expect one_in_of(together(0.02, 0.02)) == "1 in 2,500"
expect one_in_of(alone(0.4)) == "1 in 2.5"
expect one_in_of(together(0.00002, 0.00002)) == "1 in 2.5e9"
expect one_in_of(0) == "never"

// The digits are drawn apart from the scale, so that tiny odds are tried as often as large ones.
fn some_odds(digits: u32, scale: u8) -> Odds {
  Odds.units(1 + Int(digits) * 7919 % 10.pow(1 + Int(scale) % 12))
}

test "the odds that are shown keep three digits as a percentage, and two as one in so many" (
  a: (u32, u8),
  b: (u32, u8),
) {
  (first, second) = (some_odds(a.0, a.1), some_odds(b.0, b.1))
  for chance in [alone(first), together(first, second)] {
    exact = F64(chance) / 1e24
    as_percent = percent_of(chance).trim_suffix("%").to_float() else panic("it's a number")
    as_one_in =
      one_in_of(chance).trim_prefix("1 in ").replace(",", "").to_float() else panic("it's a number")
    expect (as_percent / 100.0 / exact - 1.0).abs() <= 0.005
    expect (as_one_in * exact - 1.0).abs() <= 0.05
  }
}
