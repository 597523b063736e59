// The odds of losing the service, by any combination of failures, and each part's share of them.
import ./budget { Budget }
import ./decisions { Decisions, is_ordered }
import ./diagram { Name, Stage }
import ./figure { Range, Share }
import ./odds { Odds }
import ./ordering
import ./parts { Parts, odds_of }
import ./precise { Precise }
import ./service { carries_despite }
import ./shape { Shape }

// There's no share while any estimate is missing.
pub data PartFigures { share: Share?, if_it_fails: Range }

pub data Figures { total: Range, missing_estimates: Size, by_part: Map<Name, PartFigures> }

pub type Risk = nothing_drawn | too_tangled | worked_out(Figures)

pub fn Risk.of(chain: [Stage], parts: Parts) -> Risk {
  // What's weighed is just the combinations of failures that end the service, each once.
  claim before figures(questions, _) {
    is_ordered(questions.nodes) and every failed: Set<Name> {
      questions.lets_pass(failed) == carries_despite(chain, parts, failed)
    }
  }

  if chain.is_empty() { return :nothing_drawn }
  questions = questions_about(Shape.of(chain), parts) else return :too_tangled
  :worked_out(figures(questions, parts))
}

// Returns none if the drawing is too tangled.
fn questions_about(drawing: Shape, parts: Parts) -> Decisions? {
  for method in ordering.methods_for(drawing, parts) {
    var budget = Budget { steps_left: method.max_steps }
    order = method.order(drawing, parts, edit budget) catch _ { continue }
    return Decisions.of(drawing, parts, order, edit budget) catch _ { continue }
  }

  none
}

fn figures(questions: Decisions, parts: Parts) -> Figures {
  estimates = questions.order.map(name => odds_of(parts, name))
  missing_estimates = estimates.count(estimate => estimate is none)
  extremes: List<Odds> = if missing_estimates == 0 { [0] } else { [0, 1] }
  weighings =
    extremes.map(extreme => weigh(questions, estimates.map(estimate => estimate else extreme)))
  (low, high) = (weighings[0], weighings[weighings.size - 1])

  var by_part = Map<Name, PartFigures>()
  for at, name in questions.order {
    by_part[name] = PartFigures {
      share: if missing_estimates == 0 { low.share(at) } else { none },
      if_it_fails: Range.of(low.after_failure(at), high.after_failure(at)),
    }
  }

  Figures { total: Range.of(low.total, high.total), missing_estimates, by_part }
}

// The chance that the service ends, at one choice of odds. The lists go by the order of asking. A
// part's swing is how much likelier the end is if that part fails than if it works.
type Weighing {
  total: Precise,
  failing: List<Precise>,
  working: List<Precise>,
  swings: List<Precise>,
}

fn weigh(questions: Decisions, estimates: [Odds]) -> Weighing {
  failing = estimates.map(estimate => Precise.of(estimate))
  working = estimates.map(estimate => Precise.of(odds.complement(estimate)))

  // The chance of going from each node to the end of the service. The first two are the answers.
  var danger: List<Precise> = [precise.one, precise.zero]
  for node in questions.nodes[2..] {
    by_failing = failing[node.part].times(danger[node.if_fails])
    danger.push(by_failing.plus(working[node.part].times(danger[node.if_works])))
  }

  // The chance of coming to each node. With that, one more pass gives every part's swing.
  var reach = List.filled(danger.size, precise.zero)
  var swings = List.filled(estimates.size, precise.zero)
  reach[questions.start] = precise.one
  for id in reverse 2..danger.size {
    (node, here) = (questions.nodes[id], reach[id])
    if here.is_zero() { continue }
    reach[node.if_fails] = reach[node.if_fails].plus(here.times(failing[node.part]))
    reach[node.if_works] = reach[node.if_works].plus(here.times(working[node.part]))
    swing = danger[node.if_fails].minus(danger[node.if_works])
    swings[node.part] = swings[node.part].plus(here.times(swing))
  }

  Weighing { total: danger[questions.start], failing, working, swings }
}

fn Weighing.share(self, part: Size) -> Share {
  figure.share_of(@failing[part].times(@swings[part]), @total)
}

fn Weighing.after_failure(self, part: Size) -> Precise {
  @total.plus(@working[part].times(@swings[part]))
}

// `name` has to be in the list of parts, here and below.
pub fn Risk.of_part(self, name: Name) -> PartFigures? {
  if self is :worked_out(known) { known.by_part[name] } else { none }
}

pub fn Risk.share(self, name: Name) -> Share? { (try @of_part(name)).share }
