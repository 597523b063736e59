// A limit on the work of finding the total. It counts steps and not time, so a design that's too
// tangled on one machine is too tangled on all of them.

pub data TooTangled {}

pub data Budget { steps_left: Int }

pub fn Budget.spend(edit self, steps: Size) {
  if steps > @steps_left { fail TooTangled {} }
  @steps_left -= steps
}
