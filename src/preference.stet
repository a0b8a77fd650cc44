// Which rounds count as preferred along with one that the coach has marked.
//
// A round with no period of its own would be worth nothing without the optional rounds inside it,
// so it passes the preference on to those that are directly inside.
import ./plan { Span }

// Some period of the round is outside all of the optional `rounds` within it.
spec fn has_own_period(rounds: [Span], round: Span) -> Bool {
  any i in round.start..round.end {
    every inner in rounds { not (inner.is_inside(round) and inner.start <= i < inner.end) }
  }
}

// The round is the `marked` one, or else none of the rounds on the way down to it from there has a
// period of its own.
pub spec fn reaches(rounds: [Span], marked: Span, round: Span) -> Bool {
  marked.holds(round) and every outer in rounds {
    not (marked.holds(outer) and round.is_inside(outer) and has_own_period(rounds, outer))
  }
}
