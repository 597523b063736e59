import big { Integer }
import random
import ./design { Design }
import ./figure { Figure }
import ./model
import ./notation { drawn, rated }
import ./parts { Part }
import ./samples { Bank, on_buses, random_banks, random_design }
import ./wording

fn Design.risk(self) -> Risk { Risk.of(@chain, @parts) }

fn Design.total(self) -> Text {
  (wording.headline(@risk()) else "").trim_prefix("Odds of losing the service: ")
}

expect wording.headline(design.example().risk()) == "Odds of losing the service: 4.16% (1 in 24.1)"
expect wording.headline(Design {}.risk()) is none

fn three_spares() -> Design {
  rated("Amp (X | Y | Z)", [("Amp", 0.01), ("X", 0.3), ("Y", 0.3), ("Z", 0.3)])
}

expect three_spares().total() == "3.67% (1 in 27.2)"

fn example_without(names: [Name]) -> Design {
  var relay = design.example()
  relay.estimate(names, none)
  relay
}

test "missing estimates make a range, unless its ends read the same" {
  expect example_without(["Spare amp"]).total() == "3.54% to 11.3% (1 part has no estimate)"
  expect rated("(A | B)", []).total() == "0% to 100% (2 parts have no estimate)"
  expect rated("A (B | C)", [("A", 0.1), ("B", 0.00001)]).total() == "10% (1 part has no estimate)"
}

fn spares(count: Int, each_has: Odds) -> Design {
  names = List.filled_by(count, at => "S{at}")
  rated("({names.join(" | ")})", names.map(name => (name, each_has)))
}

test "a total reads as 0% only if it's zero" {
  var four = spares(4, 0.0001)
  expect four.total() == "0.00000000000001% (1 in 1e16)"
  four.estimate(["S2"], Odds(0))
  expect four.total() == "0% (never)"
  expect spares(2, 0.000000000001).total() == "0.0000000000000000000001% (1 in 1e24)"
  expect spares(4, 0.0000015).total() == "0.000000000000000000000506% (1 in 2e23)"
  expect spares(each(3, 30, 300), 0.000000000001).total()
    == "<0.0000000000000000000001% (less than 1 in 1e24)"
}

fn expect_total_to_read_as_its_row(a: Odds, b: Odds) {
  // C makes no difference, but for the errors of multiplying by its odds and adding up again.
  pair = rated("(C A | A | B C | B)", [("A", a), ("B", b), ("C", 0.123456789)])
  chance = Figure.of_chance(odds.together(a, b))
  expect pair.total() == "{wording.percent(chance)} ({wording.one_in(chance)})"
}

test "a total that's one pair reads as its row" (a: Odds, b: Odds) {
  expect_total_to_read_as_its_row(a, b)
}

test "so it does halfway between two figures, and just beside that" {
  scale = 10.pow(each(0, 6, 7, 8))
  for digits in 1_005..10_000 by 70 {
    halfway = Odds.units(digits * scale)
    for other in [Odds(1), Odds(0.1), Odds(0.999999999999)] {
      expect_total_to_read_as_its_row(halfway, other)
    }
  }
}

// Odds of every size, with 0 and 1 among them.
fn random_odds(edit rng: random.Rng) -> Odds {
  match rng.below(8) {
    0 => Odds.units(rng.below(2) * model.certain)
    1 | 2 => Odds.units(rng.below(10.pow(1 + rng.below(12))))
    else => Odds.units(rng.below(model.certain))
  }
}

fn fully_rated_design(edit rng: random.Rng) -> Design {
  var drawing = random_design(edit rng)
  for name in drawing.parts_in_use() { drawing.estimate([name], random_odds(edit rng)) }
  drawing
}

// The model of one design.
type Truth { estimates: Map<Name, Odds>, fatal: List<List<Name>> }

fn Truth.new(drawing: Design) -> Truth {
  names = drawing.parts_in_use()
  Truth {
    estimates: Map.of(
      names,
      name => (name, odds_of(drawing.parts, name) else panic("all are rated")),
    ),
    fatal: model.fatal_sets(drawing.chain, drawing.parts, names),
  }
}

// The exact total, with some parts' odds changed. A later change outranks an earlier one.
fn Truth.total(self, changes: [(Name, Odds)] = []) -> Integer {
  var estimates = copy @estimates
  for (name, changed) in changes { estimates[name] = changed }
  model.chance_of(@fatal, estimates)
}

// The float that's nearest to an exact total.
fn Truth.nearest(self, total: Integer) -> Figure {
  units = total.mul(Integer.from_int(10).pow(24))
  whole = Integer.from_int(model.certain).pow(@estimates.size)
  if not total.is_zero() and units.compare(whole) < 0 { return :tiny }
  :about(units.divide_to_float(whole) else panic("it fits"))
}

fn Design.figures(self) -> Figures {
  :worked_out(known) = @risk() else panic("it's a small design")
  known
}

// Keeping 24 digits first can only tip a value that's all but halfway between two floats.
fn is_close(ours: Figure, exact: Figure) -> Bool {
  (:about(a), :about(b)) = (ours, exact) else return ours == exact
  a == b or a == b.nextafter(a)
}

test "the total is what adding up every combination of failures gives" (seed: u64) {
  var rng = random.new(seed)
  drawing = fully_rated_design(edit rng)
  (truth, total) = (Truth(drawing), drawing.figures().total)
  expect is_close(total.low, truth.nearest(truth.total())) and total.high == total.low
}

fn Figure.value(self) -> F64 {
  if self is :about(chance) { chance } else { 0.5 }
}

test "a range goes from never failing to always failing, and holds the true chance" (seed: u64) {
  var rng = random.new(seed), drawing = fully_rated_design(edit rng)
  truth = Truth(drawing)
  missing = drawing.parts_in_use().filter(_ => rng.below(3) == 0)
  drawing.estimate(missing, none)
  known = drawing.figures()
  expect known.missing_estimates == missing.size
  expect is_close(known.total.low, truth.nearest(truth.total(missing.map(name => (name, Odds(0))))))
  expect is_close(
    known.total.high,
    truth.nearest(truth.total(missing.map(name => (name, Odds(1))))),
  )
  hidden = truth.nearest(truth.total())
  expect known.total.low.value() <= hidden.value() <= known.total.high.value()
}

// A part's share, and the total if it fails.
fn Design.part(self, name: Name) -> Text {
  "{wording.share(@risk(), name)} {wording.if_it_fails(@risk(), name)}"
}

test "spares that are in no row of the report can have the largest share" {
  expect three_spares().part(each("X", "Y", "Z")) == "72.8% 9.91%"
  expect three_spares().part("Amp") == "26.5% 100%"
}

test "while an estimate is missing there are no shares, and a part's failure gives a range" {
  relay = example_without(["Spare amp"])
  expect relay.part("Amp") == "? 3.54% to 100%" and relay.part("Antenna") == "? 100%"
  expect relay.part("Gyro 1") == "? 14.6% to 21.4%" and relay.part("Spare amp") == "? 11.3%"
}

test "any total above zero has shares, however small it is" {
  expect spares(4, 0.0001).part("S0") == "100.0% 0.0000000001%"
  expect spares(300, 0.000000000001).part("S0") == "100.0% <0.0000000000000000000001%"
}

test "if the total is zero, so is each share" {
  var four = spares(4, 0.0001)
  four.estimate(["S2"], Odds(0))
  expect four.part("S0") == "0.0% 0%" and four.part("S2") == "0.0% 0.0000000001%"
}

test "a part that makes no difference has no share" {
  expect rated("A (A | B)", [("A", 0.1), ("B", 0.5)]).part("B") == "0.0% 10%"
}

// Without A the total would go from 80% to 75%, which is a drop of 6.25%.
expect rated("A B", [("A", 0.2), ("B", 0.75)]).part("A") == "6.3% 100%"

test "each part's figures are what the model gives when it never fails, and when it has" (
  seed: u64,
) {
  var rng = random.new(seed), drawing = fully_rated_design(edit rng)
  (truth, names) = (Truth(drawing), drawing.parts_in_use())
  missing = names.filter(_ => rng.below(10) == 0)
  drawing.estimate(missing, none)
  (known, total) = (drawing.figures(), truth.total())
  expect Set.of(known.by_part.keys()) == Set.of(names)
  for name in names {
    PartFigures { share, if_it_fails } = known.by_part[name]
    for (bound, unknown) in [(if_it_fails.low, Odds(0)), (if_it_fails.high, Odds(1))] {
      changes = missing.map(other => (other, unknown)) + [(name, Odds(1))]
      expect is_close(bound, truth.nearest(truth.total(changes)))
    }

    drop = total.sub(truth.total([(name, Odds(0))]))
    tenths = drop.mul_int(1_000).div_rounded(total, :half_up)?.to_int() else 0
    expect if missing.is_empty() { share is some(ours) and ours == tenths } else { share is none }
  }
}

fn Design.add_part(edit self, name: Name, odds: Odds, supplies: [Name] = []) {
  @parts[name] = Part { odds, supplies }
}

test "150 pairs of spares on a ring of twelve buses" {
  var ring = Design {}
  for at in 0..150 {
    ring.chain.append(drawn("(A{at} | B{at})"))
    ring.add_part("A{at}", 0.01, ["Bus {at % 12}"])
    ring.add_part("B{at}", 0.01, ["Bus {(at + 1) % 12}"])
  }

  for at in 0..12 { ring.add_part("Bus {at}", 0.005, ["Battery"]) }
  ring.add_part("Battery", 0.002)
  expect ring.total() == "2.99% (1 in 33.4)" and ring.part("Battery") == "6.5% 100%"
  expect ring.part("Bus 0") == "3.7% 24.9%" and ring.part("A0") == "0.4% 4.32%"
}

test "30 cross-strapped stages on two buses" {
  var straps = Design {}
  for at in 0..30 {
    straps.chain.append(
      drawn("(RxA# AmpA# | RxA# AmpB# | RxB# AmpA# | RxB# AmpB#)".replace("#", "{at}"))
    )
    for side in ["A", "B"] {
      for unit in ["Rx", "Amp"] { straps.add_part("{unit}{side}{at}", 0.02, ["Bus {side}"]) }
      straps.add_part("Bus {side}", 0.01)
    }
  }

  expect straps.total() == "3.73% (1 in 26.8)"
  expect straps.part("Bus A") == "18.1% 70.5%" and straps.part("RxA0") == "1.2% 5.9%"
}

fn banks(count: Size, needed: Int, size: Size, has_battery: Bool = false) -> Design {
  on_buses(List.filled(count, Bank { needed, size }), has_battery)
}

test "eight groups of 9 of 12 on a dozen buses" {
  eight = banks(8, 9, 12)
  expect eight.total() == "0.127% (1 in 790)"
  expect eight.part("Bus 1") == "5.9% 1.62%" and eight.part("A1") == "3.2% 0.326%"
}

fn total_of_banks(count: Size, needed: Int, size: Size, has_battery: Bool) -> Text {
  banks(count, needed, size, has_battery).total()
}

test total_of_banks {
  7, 9, 12, false   => "0.111% (1 in 900)"
  9, 9, 12, false   => "0.142% (1 in 704)"
  7, 12, 16, false  => "0.0729% (1 in 1,372)"
  6, 18, 24, false  => "0.0112% (1 in 8,892)"
  3, 75, 100, false => "0.00256% (1 in 39,131)"
  4, 48, 60, true   => "0.13% (1 in 770)"
  5, 48, 60, true   => "0.136% (1 in 737)"
}

test "any voting groups on a dozen buses get the right total, and each part's figures" (seed: u64) {
  set_time_limit(120s)
  var rng = random.new(seed)
  (groups, has_battery) = (random_banks(edit rng), rng.below(2) == 0)
  drawing = on_buses(groups, has_battery)
  :worked_out(known) = drawing.risk() else panic("it's too tangled: {groups}")
  total = known.total.low.value() / 1e24
  expect (total - model.total_on_buses(groups, has_battery)).abs() < 1e-13 + total * 1e-9
  expect drawing.parts_in_use().all(name => known.by_part[name].share is not none)
}
