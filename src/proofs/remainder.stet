// How the time that's left changes as the class goes on, and as more is dropped.
part of remainder

// What the next period adds to the time. If it's a rest that's kept, it takes all that's owed.
pub proof fn passing_a_period(periods: [Period], next: Int, owed: Int, rounds: [Span]) {
  require 0 <= next < periods.size
  claim time_from(periods, next, owed, rounds)
    == if is_covered(rounds, next) {
      time_from(periods, next + 1, owed, rounds)
    } else if periods[next].kind is :rest {
      periods[next].length + owed + time_from(periods, next + 1, 0, rounds)
    } else {
      periods[next].length + time_from(periods, next + 1, owed, rounds)
    }
}

// Each period that's ahead and in one of the `fewer` rounds is in one of the `more` too.
pub spec fn is_within(ahead: Remainder, fewer: [Span], more: [Span]) -> Bool {
  every i in ahead.next..ahead.periods.size { not is_covered(fewer, i) or is_covered(more, i) }
}

pub proof fn dropping_saves_time(ahead: Remainder, fewer: [Span], more: [Span]) {
  require is_within(ahead, fewer, more)
  claim ahead.time_without(more) <= ahead.time_without(fewer)
  claim ahead.time_without(more) < ahead.time_without(fewer) or is_within(ahead, more, fewer)
}
