// Numbers for adding up chances. A float won't do: its errors would tip a total such as 0.1225% to
// either side, and thirty spares at long odds would make it zero. Nor will exact decimals, which
// grow by twelve digits for each part. These keep about 30 digits, however small they get.
import big { Integer }
import ./odds { Odds, units_in_one }

// The number is (high + low) * 2^(scale_bits * scale), where `low` is what `high` was rounded by.
// Unless `high` is zero it's between 1 / band and band, so no product leaves a float's range.
pub type Precise { high: F64, low: F64, scale: Int }

const scale_bits = 256
const scale_step = F64(2).powi(scale_bits)
const band = F64(2).powi(scale_bits / 2)

pub const zero = Precise { high: 0.0, low: 0.0, scale: 0 }
pub const one = Precise { high: 1.0, low: 0.0, scale: 0 }

pub fn Precise.of(odds: Odds) -> Precise {
  (units, in_one) = (F64(odds.units), F64(units_in_one))
  high = units / in_one
  Precise { high, low: high.mul_add(-in_one, units) / in_one, scale: 0 }
}

pub fn Precise.is_zero(self) -> Bool { @high == 0.0 }

fn normalized(larger: F64, smaller: F64, scale: Int) -> Precise {
  high = larger + smaller
  var number = Precise { high, low: smaller - (high - larger), scale }
  if number.high.abs() >= band { return number.at_next_scale() }
  while not number.is_zero() and number.high.abs() < 1.0 / band {
    number.high *= scale_step
    number.low *= scale_step
    number.scale -= 1
  }

  number
}

fn Precise.at_next_scale(self) -> Precise {
  Precise { high: @high / scale_step, low: @low / scale_step, scale: @scale + 1 }
}

pub fn Precise.times(self, other: Precise) -> Precise {
  high = @high * other.high
  low = @high.mul_add(other.high, -high) + (@high * other.low + @low * other.high)
  normalized(high, low, @scale + other.scale)
}

pub fn Precise.plus(self, other: Precise) -> Precise {
  if @is_zero() { return other }
  if other.is_zero() { return self }
  match @scale - other.scale {
    0 => aligned_sum(self, other)
    1 => aligned_sum(self, other.at_next_scale())
    -1 => aligned_sum(@at_next_scale(), other)
    else => if @scale > other.scale { self } else { other }  // They're over 70 digits apart.
  }
}

fn aligned_sum(a: Precise, b: Precise) -> Precise {
  high = a.high + b.high
  from_b = high - a.high
  lost = (a.high - (high - from_b)) + (b.high - from_b)
  normalized(high, lost + (a.low + b.low), a.scale)
}

// The error is small beside the two numbers, though it may not be beside their difference.
pub fn Precise.minus(self, other: Precise) -> Precise {
  @plus(Precise { high: -other.high, low: -other.low, scale: other.scale })
}

// The number in units of 2^(scale_bits * (scale - 1)).
fn Precise.digits(self) -> Integer {
  whole_part(@high * scale_step).add(whole_part(@low * scale_step))
}

fn whole_part(number: F64) -> Integer { Integer.from_float(number) else panic("it's finite") }

// This number over `whole`, to the nearest unit of 10^-places. It's none if `whole` is zero.
pub fn Precise.fraction_of(self, whole: Precise, places: Size) -> Integer? {
  shift = (@scale - whole.scale) * scale_bits
  top = @digits().mul(Integer.from_int(10).pow(places)).shl(max(shift, 0))
  top.div_rounded(whole.digits().shl(max(-shift, 0)), :half_even)
}
