// A tally's running totals agree with the time that the claims speak of.
part of tally

proof fn tally_is_exact(tally: Tally, ahead: Remainder, dropped: [Span]) {
  require tally.describes(ahead, dropped)
  claim tally.kept + (if tally.rests > 0 { ahead.owed } else { 0 }) == ahead.time_without(dropped)
}

proof fn shift_is_foreseen(before: Tally, after: Tally, rounds: [Span]) {
  require after.is_shifted(before, rounds, -1)
  claim after.kept + (if after.rests > 0 { after.owed } else { 0 }) == before.time_with(rounds)
}

// Over each period, the `dropped` rounds are as many as those that come `back` and those `left`.
pub spec fn is_split(ahead: Remainder, dropped: [Span], back: [Span], left: [Span]) -> Bool {
  every i in 0..ahead.periods.size {
    count_around(dropped, i) == count_around(back, i) + count_around(left, i)
  }
}

pub proof fn tally_foresees(
  tally: Tally,
  ahead: Remainder,
  dropped: [Span],
  back: [Span],
  left: [Span],
) {
  require tally.describes(ahead, dropped) and is_split(ahead, dropped, back, left)
  claim tally.time_with(back) == ahead.time_without(left)
}
