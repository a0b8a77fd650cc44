// What's left of a class after the period that's under way, and how long that would take.
part proofs/remainder

import ./plan { Period, Span, is_covered }

// The plan's periods from `next` on. The first rest that's run among them also gets the seconds
// that are `owed` for work that ended early.
pub data Remainder { periods: [Period], next: Size, owed: Size }

// How long it takes if these rounds are dropped.
pub spec fn Remainder.time_without(self, rounds: [Span]) -> Int {
  time_from(@periods, @next, @owed, rounds)
}

// This takes the fields apart, so that a proof can speak of the time from a later period.
spec fn time_from(periods: [Period], next: Int, owed: Int, rounds: [Span]) -> Int {
  has_rest = any i, period in periods {
    i >= next and period.kind is :rest and not is_covered(rounds, i)
  }

  lengths = range_list(0, periods.size)
    .sum(i => if i < next or is_covered(rounds, i) { 0 } else { periods[i].length })
  lengths + if has_rest { owed } else { 0 }
}
