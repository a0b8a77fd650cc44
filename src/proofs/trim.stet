// The lemmas for the two passes that choose the rounds to drop.
part of trim

// A period's rounds are those that hold `wanted`, and the others.
proof fn counted_apart(period_count: Size, wanted: Span, rounds: [Span]) {
  claim every i in 0..period_count {
    rounds.count(round => round.start <= i < round.end)
      == rounds.filter(round => round.holds(wanted)).count(round => round.start <= i < round.end)
        + apart_from(wanted, rounds).count(round => round.start <= i < round.end)
  }
}

proof fn found_among_others(rounds: [Span], kept: Set<Span>, wanted: Span) {
  claim rounds.filter(round => round.holds(wanted)).filter(round => not kept.has(round))
    == rounds.filter(round => not kept.has(round)).filter(round => round.holds(wanted))

  if not rounds.is_empty() { found_among_others(rounds[..rounds.size - 1], kept, wanted) }
}

// Keeping `wanted` leaves no more time for a round that was `tried` before.
proof fn keeping_more_takes_time(
  ahead: Remainder,
  barred: [Span],
  undecided: [Span],
  wanted: Span,
  tried: [Span],
) {
  spec left = apart_from(wanted, undecided)
  claim every earlier in tried {
    ahead.time_without(barred + apart_from(earlier, left))
      >= ahead.time_without(barred + apart_from(earlier, undecided))
  } by {
    dropping_saves_time(
      ahead,
      barred + apart_from(earlier, left),
      barred + apart_from(earlier, undecided),
    )
  }
}
