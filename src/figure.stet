// Rounds precise numbers to the figures that are kept and shown.
import big { Integer }
import ./odds { Chance, chance_places }
import ./precise { Precise }

// A chance that's ready to show, in the units of odds.Chance. A tiny one is above zero, but below
// the least that a pair can have.
pub type Figure = about(F64) | tiny

// A row's odds, or an estimate, need no rounding but a float's own.
pub fn Figure.of_chance(chance: Chance) -> Figure { :about(F64(chance)) }

// Rounding to as many digits as a pair's odds can have drops the arithmetic's errors, which are far
// smaller. So a total that's exactly some row's odds reads just as that row does, even at a tie.
pub fn Figure.of_precise(chance: Precise) -> Figure {
  if chance.is_zero() { return :about(0.0) }
  fine = chance.fraction_of(precise.one, 2 * chance_places) else panic("one isn't zero")
  spare_digits = fine.decimal().size - chance_places
  if spare_digits <= 0 { return :tiny }
  ten = Integer.from_int(10)
  step = ten.pow(spare_digits)
  kept = fine.div_rounded(step, :half_even) else panic("a power of ten isn't zero")
  :about(kept.mul(step).divide_to_float(ten.pow(chance_places)) else panic("a chance fits a float"))
}

// `low` is the chance if the parts that have no estimate never fail, and `high` if they all do.
pub data Range { low: Figure, high: Figure }

pub fn Range.of(low: Precise, high: Precise) -> Range {
  Range { low: Figure.of_precise(low), high: Figure.of_precise(high) }
}

// How much of the total would go if a part could never fail, in tenths of a percent.
pub type Share = Int where 0 <= it <= 1_000

// It's rounded twice, first to drop the arithmetic's errors, so that a tie always goes up.
pub fn share_of(drop: Precise, total: Precise) -> Share {
  if total.is_zero() { return 0 }
  fine = drop.fraction_of(total, chance_places) else panic("it isn't zero")
  tenths = fine.div_rounded(Integer.from_int(10).pow(chance_places - 3), :half_up)
  tenths?.to_int() else panic("no drop is larger than the total")
}
