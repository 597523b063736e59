// Ranks the failures by the analyst's odds.
part proofs/report

import unicode
import ./analysis { Failure, belongs }
import ./diagram { Name, Stage }
import ./odds { Chance }
import ./parts { Parts, odds_of }
import ./service { fail_alike }

// `chance` is none if a member has no estimate.
pub data Finding { failure: Failure, chance: Chance? }

// Failures that can't be rated come first, since they may be the worst, and then the likeliest.
// Ties go by the names and never by the drawing, so moving a block can't change the order.
pub fn findings(chain: [Stage], parts: Parts) -> List<Finding> {
  claim every failure: Failure {
    result.any(finding => finding.failure == failure) == belongs(failure, chain, parts)
  }

  claim every finding in result { is_rated_right(finding, parts) }
  claim every later in 0..result.size {
    every earlier in 0..later {
      if result[earlier].chance is some(higher) {
        result[later].chance is some(lower) and lower <= higher
      }
    }
  }

  // The harm to rule out: a failure is listed above one that's certain to be likelier.
  claim every later in 0..result.size {
    every earlier in 0..later {
      not is_surely_likelier(result[later].failure, result[earlier].failure, parts)
    }
  }

  // No failure is listed twice, and ties have just one order.
  claim result.all_distinct(finding => finding.failure)
  claim every later in 0..result.size {
    every earlier in 0..later {
      if result[earlier].chance == result[later].chance {
        tie_key(result[earlier].failure) < tie_key(result[later].failure)
      }
    }
  }

  var ranked = analysis.fatal_failures(chain, parts)
    .map(failure => Finding { failure, chance: chance_of(failure, parts) })
  ranked.sort_with(comes_before)
  ranked
}

// At equal odds, single failures come before pairs, and then they go by name.
spec fn tie_key(failure: Failure) -> (Int, Name, Name) {
  match failure {
    :single(name) => (1, name, name)
    :pair(first, second) => (2, first, second)
  }
}

const certain = 1_000_000_000_000

// Her estimate in trillionths.
spec fn estimated(parts: Parts, name: Name) -> Int? {
  if parts.get(name) is some(part) and part.odds is some(estimate) { estimate.units } else { none }
}

// The estimates whose product is this failure's chance.
spec fn factors(failure: Failure, parts: Parts) -> (Int?, Int?) {
  match failure {
    :single(name) => (estimated(parts, name), certain)
    :pair(first, second) => (estimated(parts, first), estimated(parts, second))
  }
}

// Whether `rated` is likelier than `other`, even if the parts that have no estimate always fail.
spec fn is_surely_likelier(rated: Failure, other: Failure, parts: Parts) -> Bool {
  (c, d) = factors(other, parts)
  factors(rated, parts) is (some(a), some(b)) and a * b > (c else certain) * (d else certain)
}

spec fn is_rated_right(finding: Finding, parts: Parts) -> Bool {
  if factors(finding.failure, parts) is (some(a), some(b)) {
    finding.chance is some(chance) and chance == a * b
  } else {
    finding.chance is none
  }
}

fn chance_of(failure: Failure, parts: Parts) -> Chance? {
  claim is_rated_right(Finding { failure, chance: result }, parts)

  match failure {
    :single(name) => odds.alone(try odds_of(parts, name))
    :pair(first, second) => odds.together(try odds_of(parts, first), try odds_of(parts, second))
  }
}

fn comes_before(a: Finding, b: Finding) -> Bool {
  if a.chance != b.chance {
    return match (a.chance, b.chance) {
      (some(ours), some(theirs)) => ours > theirs
      else => a.chance is none
    }
  }

  match (a.failure, b.failure) {
    (:single(ours), :single(theirs)) => ours < theirs
    (:single(_), :pair(_, _)) => true
    (:pair(_, _), :single(_)) => false
    (:pair(a1, a2), :pair(b1, b2)) => a1 < b1 or (a1 == b1 and a2 < b2)
  }
}

pub const headings: List<Text> = ["#", "Kind", "Odds", "", "Failure"]

// A row of the report, with a cell for each heading.
pub fn Finding.cells(self, rank: Int) -> List<Text> {
  [
    "{rank}",
    if @failure is :single(_) { "single" } else { "pair" },
    @chance.map(odds.percent_text) else "?",
    @chance.map(odds.one_in_text) else "no estimate",
    @failure.names().join(" + "),
  ]
}

pub fn summary(ranked: [Finding]) -> Text {
  singles = ranked.count(finding => finding.failure is :single(_))
  pairs = ranked.size - singles
  "{singles.with_noun("single failure", "single failures")}, {pairs.with_noun("pair", "pairs")}"
}

// The whole report, to print.
pub fn as_text(ranked: [Finding]) -> Text {
  var rows: List<List<Text>> = [headings]
  for at, finding in ranked { rows.push(finding.cells(at + 1)) }
  "What would end the service: {summary(ranked)}\n\n{unicode.format_table(rows, [:right])}"
}
