// Ranks the failures by the analyst's odds.
part proofs/report

import ./analysis { Failure, belongs }
import ./diagram { Name, Stage }
import ./odds { Chance }
import ./parts { Parts, odds_of }
import ./service { fail_alike }

// A pair with just one estimate can't be likelier than that, so it's rated `at_most`.
pub type Rating = unknown | at_most(Chance) | exactly(Chance)

// The odds that a failure ranks at.
fn Rating.chance(self) -> Chance? {
  match self {
    :unknown => none
    :at_most(chance) | :exactly(chance) => chance
  }
}

pub data Finding { failure: Failure, rating: Rating }

// Failures with no estimate at all come first, since they may be the worst, and then the likeliest.
// Ties go by the names and never by the drawing, so moving a block can't change the order.
pub fn findings(chain: [Stage], parts: Parts) -> List<Finding> {
  claim every failure: Failure {
    result.any(finding => finding.failure == failure) == belongs(failure, chain, parts)
  }

  claim every finding in result { is_rated_right(finding, parts) }
  claim every later in 0..result.size {
    every earlier in 0..later {
      match (result[earlier].rating, result[later].rating) {
        (:unknown, _) => true
        (_, :unknown) => false
        (:at_most(higher), :exactly(lower)) => lower < higher
        (:at_most(higher) | :exactly(higher), :at_most(lower) | :exactly(lower)) => lower <= higher
      }
    }
  }

  // The harm to rule out: a failure is listed above one that's certain to be likelier.
  claim every later in 0..result.size {
    every earlier in 0..later {
      not is_surely_likelier(result[later].failure, result[earlier].failure, parts)
    }
  }

  // No failure is listed twice, and ties have just one order.
  claim result.all_distinct(finding => finding.failure)
  claim every later in 0..result.size {
    every earlier in 0..later {
      if result[earlier].rating == result[later].rating {
        tie_key(result[earlier].failure) < tie_key(result[later].failure)
      }
    }
  }

  var ranked = analysis.fatal_failures(chain, parts)
    .map(failure => Finding { failure, rating: rating_of(failure, parts) })
  ranked.sort_with(comes_before)
  ranked
}

// At equal ratings, single failures come before pairs, and then they go by name.
spec fn tie_key(failure: Failure) -> (Int, Name, Name) {
  match failure {
    :single(name) => (1, name, name)
    :pair(first, second) => (2, first, second)
  }
}

const certain = 1_000_000_000_000

// Her estimate in trillionths.
spec fn estimated(parts: Parts, name: Name) -> Int? {
  if parts.get(name) is some(part) and part.odds is some(estimate) { estimate.units } else { none }
}

// The estimates whose product is this failure's chance.
spec fn factors(failure: Failure, parts: Parts) -> (Int?, Int?) {
  match failure {
    :single(name) => (estimated(parts, name), certain)
    :pair(first, second) => (estimated(parts, first), estimated(parts, second))
  }
}

// Whether `rated` is likelier than `other`, even if the parts that have no estimate always fail.
spec fn is_surely_likelier(rated: Failure, other: Failure, parts: Parts) -> Bool {
  (c, d) = factors(other, parts)
  factors(rated, parts) is (some(a), some(b)) and a * b > (c else certain) * (d else certain)
}

spec fn is_rated_right(finding: Finding, parts: Parts) -> Bool {
  match factors(finding.failure, parts) {
    (some(a), some(b)) => finding.rating is :exactly(chance) and chance == a * b
    (some(a), none) | (none, some(a)) if finding.failure is :pair(_, _) =>
      finding.rating is :at_most(chance) and chance == a * certain
    else => finding.rating is :unknown
  }
}

fn rating_of(failure: Failure, parts: Parts) -> Rating {
  claim is_rated_right(Finding { failure, rating: result }, parts)

  match failure {
    :single(name) => :exactly(odds.alone(odds_of(parts, name) else return :unknown))
    :pair(first, second) => match (odds_of(parts, first), odds_of(parts, second)) {
      (some(a), some(b)) => :exactly(odds.together(a, b))
      (some(known), none) | (none, some(known)) => :at_most(odds.alone(known))
      (none, none) => :unknown
    }
  }
}

fn comes_before(a: Finding, b: Finding) -> Bool {
  if a.rating != b.rating {
    return match (a.rating.chance(), b.rating.chance()) {
      (some(ours), some(theirs)) => ours > theirs or (ours == theirs and a.rating is :exactly(_))
      else => a.rating is :unknown
    }
  }

  match (a.failure, b.failure) {
    (:single(ours), :single(theirs)) => ours < theirs
    (:single(_), :pair(_, _)) => true
    (:pair(_, _), :single(_)) => false
    (:pair(a1, a2), :pair(b1, b2)) => a1 < b1 or (a1 == b1 and a2 < b2)
  }
}
