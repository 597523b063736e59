// How odds, figures and failures read, on the screen and in the printed report alike.
import ./diagram { Name }
import ./figure { Figure, Range }
import ./odds { Odds, chance_places, chance_units_in_one, chance_units_in_percent }
import ./report { Finding }
import ./risk { Figures, Risk }

// The least odds that a pair can have, above zero. A tiny figure is only said to be below this.
const least = Figure.of_chance(1)

// A percentage, to three significant digits.
pub fn percent(chance: Figure) -> Text {
  :about(units) = chance else return "<{percent(least)}"
  if units == 0.0 { return "0%" }
  number = units / chance_units_in_percent
  places = max(2 - number.log10().floor().to_int_clamped(2 - chance_places, 2), 0)
  "{number.to_fixed(places).without_trailing_zeros()}%"
}

// The same chance as "1 in 2,500", which is easier to compare when it's small.
pub fn one_in(chance: Figure) -> Text {
  :about(units) = chance else return "less than {one_in(least)}"
  if units == 0.0 { return "never" }
  number = chance_units_in_one / units
  if number < 100.0 { return "1 in {number.to_fixed(1).without_trailing_zeros()}" }
  if number < 1e9 { return "1 in {number.to_fixed(0).with_commas()}" }
  exponent = number.log10().floor()
  digits = (number / F64(10).pow(exponent)).to_fixed(1)
  "1 in {digits.without_trailing_zeros()}e{exponent.to_fixed(0)}"
}

fn range(ends: Range) -> Text {
  (low, high) = (percent(ends.low), percent(ends.high))
  if low == high { low } else { "{low} to {high}" }
}

// Every digit of an estimate, in a form that `odds.parse` reads back.
pub fn exact_estimate(estimate: Odds) -> Text {
  "{(estimate * 100).text().without_trailing_zeros()}%"
}

pub fn rounded_estimate(estimate: Odds?) -> Text {
  if estimate is some(known) { percent(Figure.of_chance(odds.alone(known))) } else { "?" }
}

pub const finding_headings: List<Text> = ["#", "Kind", "Odds", "", "Failure"]

// A row of the report, with a cell for each heading.
pub fn finding_cells(finding: Finding, rank: Int) -> List<Text> {
  [
    "{rank}",
    if finding.failure is :single(_) { "single" } else { "pair" },
    match finding.rating {
      :unknown => "?"
      :at_most(chance) => "≤{percent(Figure.of_chance(chance))}"
      :exactly(chance) => percent(Figure.of_chance(chance))
    },
    if finding.rating is :exactly(chance) {
      one_in(Figure.of_chance(chance))
    } else {
      "no estimate"
    },
    finding.failure.names().join(" + "),
  ]
}

pub fn summary(ranked: [Finding]) -> Text {
  singles = ranked.count(finding => finding.failure is :single(_))
  pairs = ranked.size - singles
  "{singles.with_noun("single failure", "single failures")}, {pairs.with_noun("pair", "pairs")}"
}

// The line that gives the total, which an empty drawing doesn't have.
pub fn headline(overall: Risk) -> Text? {
  text = match overall {
    :nothing_drawn => return none
    :too_tangled => "too tangled to work out"
    :worked_out(known) => total(known)
  }

  "Odds of losing the service: {text}"
}

fn total(known: Figures) -> Text {
  note = if known.missing_estimates == 0 {
    one_in(known.total.low)
  } else {
    "{known.missing_estimates.with_noun("part has", "parts have")} no estimate"
  }

  "{range(known.total)} ({note})"
}

// `name` has to be in the list of parts, here and below.
pub fn share(overall: Risk, name: Name) -> Text {
  if overall.share(name) is some(tenths) { "{tenths / 10}.{tenths % 10}%" } else { "?" }
}

pub fn if_it_fails(overall: Risk, name: Name) -> Text {
  if overall.of_part(name) is some(part) { range(part.if_it_fails) } else { "?" }
}
