import random
import ./analysis
import ./samples { random_design }

expect Outage(design.example(), ["Gyro PSU"]).description()
  == "Service ends if Gyro PSU fails. No power to Gyro 1, Gyro 2."

expect Outage(design.example(), ["Amp", "Spare amp"]).description()
  == "Service ends if Amp and Spare amp fail."

expect Outage(design.example(), ["Bus A"]).description()
  == "Service continues if Bus A fails. No power to Rx A."

test "every listed failure shows a break, and neither half of a pair does" (seed: u64) {
  var rng = random.new(seed)
  drawn = random_design(edit rng)
  for failure in analysis.fatal_failures(drawn.chain, drawn.parts) {
    expect Outage(drawn, failure.names()).break_at is not none
    if failure is :pair(first, second) {
      expect Outage(drawn, [first]).break_at is none and Outage(drawn, [second]).break_at is none
    }
  }
}
