// The limit on the work of finding the total. It counts steps and not time, so a design that's too
// tangled on one machine is too tangled on all of them.

// README.md gives these limits, one for each order of asking.
pub const max_steps = 3_000_000
pub const max_steps_by_stage = 1_500_000

pub data TooTangled {}

pub data Budget { steps_left: Int = max_steps }

pub fn Budget.spend(edit self, steps: Size) {
  if steps > @steps_left { fail TooTangled {} }
  @steps_left -= steps
}
