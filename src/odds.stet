// The analyst's estimates, and how they're read as she types them.

// A chance of failing. It's an exact decimal, so that equal odds tie exactly.
pub type Odds = Decimal(12) where 0 <= it <= 1

// The chance of one failure or of two together, in the units below.
pub type Chance = i128

// Odds are a whole number of these units.
pub const units_in_one = 1_000_000_000_000

// The same for a Chance, which has twice as many places, so that it can hold any product of two.
pub const chance_places = 24
pub const chance_units_in_one = 1e24
pub const chance_units_in_percent = 1e22

const zero_characters = ascii_set("+-0.")

pub fn complement(odds: Odds) -> Odds { Odds.units(units_in_one - odds.units) }

pub fn alone(odds: Odds) -> Chance { i128(odds.units) * units_in_one }

// Failures are taken to be independent. What two parts share is drawn as a part of its own.
pub fn together(first: Odds, second: Odds) -> Chance { i128(first.units) * i128(second.units) }

// Reads "2%", "0.02", "2e-2", "1 in 50" or "1/50", and rounds it to twelve places. Odds that
// aren't zero are refused if they'd round to zero, since they would then rank as impossible.
pub fn parse(typed: Str) -> Odds? {
  value = try read_fraction(typed.trim())
  if not (0.0 <= value <= 1.0) { return none }
  units = try (value * F64(units_in_one)).round().to_int()
  if units == 0 and not starts_with_zero(typed.trim()) { return none }
  Odds.units(units)
}

// This goes by the digits, since a float is zero for 1e-400 too.
fn starts_with_zero(number: Str) -> Bool {
  number.bytes.get(number.skip(0, zero_characters)) is not some('1'..='9')
}

fn read_fraction(text: Str) -> F64? {
  if text.strip_suffix("%") is some(percent) { return (try percent.trim().to_float()) / 100.0 }

  ratio = text.replace("in", "/")
  (top, some(bottom)) = ratio.cut('/') else return text.to_float()
  (try top.trim().to_float()) / (try read_with_commas(bottom.trim()))
}

// A comma only separates thousands. "2,5" is refused, since it may mean two and a half.
fn read_with_commas(text: Str) -> F64? {
  plain = text.replace(",", "")
  number = try plain.to_float()
  if plain == text or plain.with_commas() == text { number } else { none }
}
