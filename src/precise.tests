fn Precise.power(self, exponent: Int) -> Precise {
  var product = one
  for _ in 0..exponent { product = product.times(self) }
  product
}

fn Precise.shown(self, whole: Precise, places: Size) -> Text {
  "{@fraction_of(whole, places) else panic("the whole isn't zero")}"
}

test "a product, a sum and a difference of odds keep every digit" (a: Odds, b: Odds) {
  (first, second) = (Precise.of(a), Precise.of(b))
  expect first.times(second).shown(one, 24) == "{odds.together(a, b)}"
  expect first.plus(second).shown(one, 24) == "{odds.alone(a) + odds.alone(b)}"
  expect first.minus(second).shown(one, 24) == "{odds.alone(a) - odds.alone(b)}"
}

test "a number that's far too small for a float keeps its digits" {
  tiny = Precise.of(0.000000000003).power(each(0..40) * 7)
  expect not tiny.is_zero()
  expect tiny.times(Precise.of(0.123456789012)).shown(tiny, 24) == "123456789012000000000000"
  expect tiny.plus(tiny.times(Precise.of(0.000000000001).power(2))).shown(tiny, 24)
    == "1000000000000000000000001"
}

test "adding tiny numbers up brings them back" {
  var sum = Precise.of(0.5).power(2_000)
  expect one.plus(sum).shown(one, 30) == one.shown(one, 30)
  expect sum.plus(one).shown(one, 30) == one.shown(one, 30)
  for _ in 0..2_000 { sum = sum.plus(sum) }
  expect sum.shown(one, 24) == one.shown(one, 24)
}

expect zero.times(one).is_zero() and one.minus(one).is_zero()
expect one.fraction_of(zero, 3) is none
