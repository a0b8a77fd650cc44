// Which rounds count as preferred along with one that the coach has marked.
//
// A round with no period of its own would be worth nothing without the optional rounds inside it,
// so it passes the preference on to those that are directly inside.
import ./plan { Span }

spec fn is_in_inner(rounds: [Span], round: Span, index: Int) -> Bool {
  any inner in rounds { inner.is_inside(round) and inner.start <= index < inner.end }
}

// Some period of the round is outside all of the optional `rounds` within it.
spec fn has_own_period(rounds: [Span], round: Span) -> Bool {
  any i in round.start..round.end { not is_in_inner(rounds, round, i) }
}

// The round is the `marked` one, or else none of the rounds on the way down to it from there has a
// period of its own.
pub spec fn reaches(rounds: [Span], marked: Span, round: Span) -> Bool {
  marked.holds(round) and every outer in rounds {
    not (marked.holds(outer) and round.is_inside(outer) and has_own_period(rounds, outer))
  }
}

// The `marked` round, and those of the `rounds` that count as preferred along with it.
pub fn reached(rounds: [Span], marked: Span) -> List<Span> {
  proved require plan.are_in_order(rounds)
  claim every round in result { rounds.has(round) and reaches(rounds, marked, round) }
  claim every round in rounds { result.has(round) or not reaches(rounds, marked, round) }

  // What ends by `skip_to` is inside a round that has a period of its own.
  var found = List<Span>(), skip_to = 0
  for at in rounds.partition_point(round => round.start < marked.start)..rounds.size {
    invariant every each in found { rounds.has(each) and reaches(rounds, marked, each) }
    invariant every each in rounds[..at] { found.has(each) or not reaches(rounds, marked, each) }
    invariant every each in rounds[..at] {
      if marked.holds(each) and has_own_period(rounds, each) { each.end <= skip_to }
    }

    invariant skip_to == 0 or any each in rounds[..at] {
      each.end == skip_to and found.has(each) and has_own_period(rounds, each)
    }

    round = rounds[at]
    if round.start >= marked.end { break }
    if round.end > skip_to and marked.holds(round) {
      found.push(round)
      if not is_hollow(rounds, at) { skip_to = round.end }
    }
  }

  found
}

// Whether the round at this position has no period outside the rounds within it.
fn is_hollow(rounds: [Span], position: Size) -> Bool {
  require position < rounds.size
  proved require plan.are_in_order(rounds)
  claim result == not has_own_period(rounds, rounds[position])

  round = rounds[position]
  var covered_to = round.start
  for at in position + 1..rounds.size {
    invariant every i in round.start..covered_to { is_in_inner(rounds, round, i) }
    invariant every each in rounds[..at] { not each.is_inside(round) or each.end <= covered_to }

    inner = rounds[at]
    if covered_to == round.end or inner.start > covered_to { break }
    if inner.is_inside(round) { covered_to = max(covered_to, inner.end) }
  }

  covered_to == round.end
}
