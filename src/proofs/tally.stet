// A tally's running totals agree with the time that the claims speak of.
part of tally

pub proof fn tally_is_exact(tally: Tally, ahead: Remainder, rounds: [Span]) {
  require tally.describes(ahead, rounds)
  claim tally.kept + (if tally.rests > 0 { ahead.owed } else { 0 }) == ahead.time_without(rounds)
}
