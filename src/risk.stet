// The odds of losing the service, by any combination of failures.
import big { Integer }
import ./budget { Budget }
import ./decisions { Decisions }
import ./diagram { Stage }
import ./odds { Odds }
import ./parts { Parts, lifelines, odds_of }
import ./precise { Precise }

// A chance that's ready to show, in the units of odds.Chance. A tiny one is above zero, but below
// the least that a pair can have.
pub type Figure = about(F64) | tiny

// `low` is the chance if the parts that have no estimate never fail, and `high` if they all do.
pub data Range { low: Figure, high: Figure }

pub data Figures { total: Range, missing_estimates: Size }

pub type Risk = nothing_drawn | too_tangled | worked_out(Figures)

pub fn Risk.of(chain: [Stage], parts: Parts) -> Risk {
  if chain.is_empty() { return :nothing_drawn }
  var budget = Budget {}
  order = Set.of(diagram.block_names(chain).flat_map(name => lifelines(parts, name).reversed()))
  questions = Decisions.of(chain, parts, order, edit budget) catch _ { return :too_tangled }
  :worked_out(figures(questions, parts))
}

fn figures(questions: Decisions, parts: Parts) -> Figures {
  estimates = questions.order.map(name => odds_of(parts, name))
  missing_estimates = estimates.count(estimate => estimate is none)
  low = weigh(questions, estimates.map(estimate => estimate else Odds(0)))
  high = if missing_estimates == 0 {
    low
  } else {
    weigh(questions, estimates.map(estimate => estimate else Odds(1)))
  }

  Figures { total: Range { low: Figure.of(low), high: Figure.of(high) }, missing_estimates }
}

// The chance that the service ends, if the parts in the order of asking have these odds.
fn weigh(questions: Decisions, estimates: [Odds]) -> Precise {
  failing = estimates.map(estimate => Precise.of(estimate))
  working = estimates.map(estimate => Precise.of(odds.complement(estimate)))

  // The chance of going from each node to the end of the service.
  var danger: List<Precise> = [precise.one, precise.zero]
  for node in questions.nodes[danger.size..] {
    by_failing = failing[node.part].times(danger[node.if_fails])
    danger.push(by_failing.plus(working[node.part].times(danger[node.if_works])))
  }

  danger[questions.start]
}

// An odds.Chance has this many places.
const places = 24

// Rounding to as many digits as a pair's odds can have drops the arithmetic's errors, which are far
// smaller. So a total that's exactly some row's odds reads just as that row does, even at a tie.
fn Figure.of(chance: Precise) -> Figure {
  if chance.is_zero() { return :about(0.0) }
  fine = chance.fraction_of(precise.one, 2 * places) else panic("one isn't zero")
  spare_digits = fine.decimal().size - places
  if spare_digits <= 0 { return :tiny }
  ten = Integer.from_int(10)
  step = ten.pow(spare_digits)
  kept = fine.div_rounded(step, :half_even) else panic("a power of ten isn't zero")
  :about(kept.mul(step).divide_to_float(ten.pow(places)) else panic("a chance fits a float"))
}

fn Figure.percent_text(self) -> Text {
  match self {
    :about(chance) => odds.rounded_percent(chance)
    :tiny => "<{odds.percent_text(1)}"
  }
}

fn Figure.one_in_text(self) -> Text {
  match self {
    :about(chance) => odds.rounded_one_in(chance)
    :tiny => "less than {odds.one_in_text(1)}"
  }
}

fn Range.text(self) -> Text {
  (low, high) = (@low.percent_text(), @high.percent_text())
  if low == high { low } else { "{low} to {high}" }
}

fn Figures.total_text(self) -> Text {
  if @missing_estimates == 0 { return "{@total.text()} ({@total.low.one_in_text()})" }
  "{@total.text()} ({@missing_estimates.with_noun("part has", "parts have")} no estimate)"
}

// The line that gives the total, which an empty drawing doesn't have.
pub fn Risk.headline(self) -> Text? {
  total = match self {
    :nothing_drawn => return none
    :too_tangled => "too tangled to work out"
    :worked_out(known) => known.total_text()
  }

  "Odds of losing the service: {total}"
}
