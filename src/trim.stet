// Chooses the optional rounds to drop, so that what's left fits the time.
//
// It begins with all of them dropped, and puts back each that there's time for, in the order that
// they're written. Dropping from the end until the workout fits would be simpler, but could throw
// away three short rounds on its way to a long one that was enough by itself.
//
// `choose` does that in two passes: `keep_preferred` for the coach's preferred rounds, and then
// `rounds_to_drop` for the others.
part proofs/trim

import ./plan { Span, is_covered }
import ./proofs/lists { filter_twice }
import ./remainder { Remainder, dropping_saves_time }
import ./sweep { Sweep }
import ./tally { Tally, tally_is_exact }

// What would be dropped if `round` were put back at its shortest, with no optional round inside it.
pub spec fn put_back(round: Span, dropped: [Span], optional: [Span]) -> [Span] {
  dropped.filter(each => each != round) + optional.filter(each => each.is_inside(round))
}

// Neither this round nor any around it is among the `rounds`.
pub spec fn is_clear_of(wanted: Span, rounds: [Span]) -> Bool {
  every round in rounds { not round.holds(wanted) }
}

pub spec fn apart_from(wanted: Span, rounds: [Span]) -> [Span] {
  rounds.filter(round => not round.holds(wanted))
}

// The rounds that are neither preferred nor around a preferred one.
pub spec fn ordinary(rounds: [Span], preferred: [Span]) -> [Span] {
  rounds.filter(round => every wanted in preferred { not round.holds(wanted) })
}

// Returns the rounds to drop. The `preferred` come first, and the rest is as for `rounds_to_drop`.
pub fn choose(
  ahead: Remainder,
  candidates: [Span],
  barred: [Span],
  preferred: [Span],
  budget: Int,
) -> List<Span> {
  require every round in candidates { round.end <= ahead.periods.size }
  proved require plan.are_in_order(candidates) and plan.are_in_order(barred)
  proved require plan.are_in_order(preferred)

  claim every round in result { barred.has(round) or candidates.has(round) }
  claim barred.is_prefix_of(result)
  claim ahead.time_without(result) <= max(budget, ahead.time_without(barred + candidates))
  claim every round in result {
    barred.has(round) or ahead.time_without(put_back(round, result, candidates)) > budget
  }

  // A preferred round is only trimmed if it wouldn't fit even without any of the ordinary ones.
  claim every wanted in preferred {
    is_clear_of(wanted, result)
      or not is_clear_of(wanted, barred)
      or ahead.time_without(apart_from(wanted, result) + ordinary(candidates, preferred)) > budget
  }

  if preferred.is_empty() { return rounds_to_drop(ahead, candidates, barred, budget) }

  undecided = keep_preferred(ahead, candidates, barred, preferred, budget)
  dropped = rounds_to_drop(ahead, undecided, barred, budget)

  // A round that was left for the second pass has all that are inside it there too.
  prove every outer in undecided {
    every inner in candidates { not inner.is_inside(outer) or undecided.has(inner) }
  }

  prove every round in dropped {
    barred.has(round) or ahead.time_without(put_back(round, dropped, candidates)) > budget
  } by {
    if not barred.has(round) {
      dropping_saves_time(
        ahead,
        put_back(round, dropped, candidates),
        put_back(round, dropped, undecided),
      )
    }
  }

  // The first pass tried each preferred round while all of the ordinary ones were still out.
  spec ordinary_ones = ordinary(candidates, preferred)
  prove every round in ordinary_ones { undecided.has(round) }
  prove every wanted in preferred {
    is_clear_of(wanted, dropped)
      or not is_clear_of(wanted, barred)
      or ahead.time_without(apart_from(wanted, dropped) + ordinary_ones) > budget
  } by {
    dropping_saves_time(
      ahead,
      apart_from(wanted, dropped) + ordinary_ones,
      barred + apart_from(wanted, undecided),
    )
  }

  dropped
}

// Keeps each preferred round in turn, with the candidates around it, if there's time for them
// together and none of them is barred. Returns the candidates that it hasn't kept. The rest is as
// for `rounds_to_drop`.
fn keep_preferred(
  ahead: Remainder,
  candidates: [Span],
  barred: [Span],
  preferred: [Span],
  budget: Int,
) -> List<Span> {
  proved require plan.are_in_order(candidates) and plan.are_in_order(barred)
  proved require plan.are_in_order(preferred)
  claim plan.are_in_order(result) and every round in result { candidates.has(round) }

  // A round is only kept for the sake of a preferred one, and then all that are around that are.
  claim every round in candidates {
    result.has(round)
      or any wanted in preferred { round.holds(wanted) and is_clear_of(wanted, result) }
  }

  // It never makes the class late.
  claim ahead.time_without(barred + result) <= max(budget, ahead.time_without(barred + candidates))

  // A preferred round that isn't kept wouldn't fit even if none of the other candidates were.
  claim every wanted in preferred {
    is_clear_of(wanted, result)
      or not is_clear_of(wanted, barred)
      or ahead.time_without(barred + apart_from(wanted, result)) > budget
  }

  var tally = Tally.without(ahead, barred, candidates)
  var nesting = Sweep.new(candidates), bars = Sweep.new(barred)
  var kept = Set<Span>(), refused: Span? = none
  spec var undecided: [Span] = candidates
  proof tally_is_exact(tally, ahead, barred + candidates)
  spec allowed = max(budget, ahead.time_without(barred + candidates))
  for at, wanted in preferred {
    invariant undecided == candidates.filter(round => not kept.has(round))
    invariant every round in candidates {
      undecided.has(round)
        or any earlier in preferred { round.holds(earlier) and is_clear_of(earlier, undecided) }
    }

    invariant nesting.rounds == candidates and bars.rounds == barred
    invariant every later in preferred[at..] { max(nesting.position, bars.position) <= later.start }
    invariant if refused is some(outer) {
      ahead.time_without(barred + apart_from(outer, undecided)) > budget
    }

    invariant tally.describes(ahead, barred + undecided)
    invariant ahead.time_without(barred + undecided) <= allowed
    invariant every earlier in preferred[..at] {
      is_clear_of(earlier, undecided)
        or not is_clear_of(earlier, barred)
        or ahead.time_without(barred + apart_from(earlier, undecided)) > budget
    }

    if not bars.around(wanted).is_empty() { continue }
    spec left = apart_from(wanted, undecided)

    // Trying each round inside one that didn't fit would visit all of its periods every time.
    if refused is some(outer) and outer.holds(wanted) {
      proof dropping_saves_time(ahead, barred + left, barred + apart_from(outer, undecided))
      continue
    }

    needed = nesting.around(wanted).filter(round => not kept.has(round))
    proof found_among_others(candidates, kept, wanted)
    prove needed == undecided.filter(round => round.holds(wanted))
    proof counted_apart(ahead.periods.size, wanted, undecided)
    tally.shift_all(needed, -1)
    proof tally_is_exact(tally, ahead, barred + left)
    if tally.time(ahead.owed) > budget {
      tally.shift_all(needed, 1)
      refused = wanted
    } else {
      proof keeping_more_takes_time(ahead, barred, undecided, wanted, preferred[..at])
      spec before = kept
      kept.extend(needed)
      proof filter_twice(
        candidates,
        round => not before.has(round),
        round => not round.holds(wanted),
        round => not kept.has(round),
      )
      spec undecided = left
      refused = none
    }
  }

  candidates.filter(round => not kept.has(round))
}

// What's `ahead` has `budget` seconds. Among the candidates, a round comes before
// the ones inside it. Those go with it if it's dropped, and aren't listed in the result unless
// they're among the `barred`, which are dropped however much time there is.
fn rounds_to_drop(ahead: Remainder, candidates: [Span], barred: [Span], budget: Int) -> List<Span> {
  require every round in candidates { round.end <= ahead.periods.size }
  proved require plan.are_in_order(candidates)

  claim every round in result { barred.has(round) or candidates.has(round) }
  claim barred.is_prefix_of(result)

  // What's left fits if it can, and is otherwise as short as it can be.
  claim ahead.time_without(result) <= max(budget, ahead.time_without(barred + candidates))

  // No round is dropped that there's time for.
  claim every round in result {
    barred.has(round) or ahead.time_without(put_back(round, result, candidates)) > budget
  }

  var tally = Tally.without(ahead, barred, candidates)
  proof tally_is_exact(tally, ahead, barred + candidates)
  allowed = max(budget, tally.time(ahead.owed))
  var dropped: List<Span> = barred
  for at, round in candidates {
    invariant tally.describes(ahead, dropped + candidates[at..])
    invariant tally.kept + (if tally.rests > 0 { ahead.owed } else { 0 }) <= allowed
    invariant every gone in dropped {
      barred.has(gone)
        or ahead.time_without(put_back(gone, dropped + candidates[at..], candidates)) > budget
    }

    spec before = dropped + candidates[at..]
    spec if_kept = dropped + candidates[at + 1..]
    tally.shift(round, -1)
    proof tally_is_exact(tally, ahead, if_kept)
    proof dropping_saves_time(ahead, put_back(round, before, candidates), if_kept)
    prove every gone in dropped {
      barred.has(gone) or ahead.time_without(put_back(gone, if_kept, candidates)) > budget
    } by {
      dropping_saves_time(
        ahead,
        put_back(gone, if_kept, candidates),
        put_back(gone, before, candidates),
      )
    }

    if tally.time(ahead.owed) > allowed {
      tally.shift(round, 1)
      dropped.push(round)
      prove dropped + candidates[at + 1..] == before
    }
  }

  proof tally_is_exact(tally, ahead, dropped)
  dropped
}

// Says for each period whether it's in one of these rounds.
pub fn coverage(rounds: [Span], period_count: Size) -> List<Bool> {
  require every round in rounds { round.end <= period_count }
  claim result.size == period_count
  claim every i, mark in result { mark == is_covered(rounds, i) }

  var marked = List.filled(period_count, false)
  for round in rounds {
    for index in round.start..round.end { marked[index] = true }
  }

  marked
}

// How many of these rounds aren't inside another of them.
pub fn count_outermost(rounds: [Span]) -> Size {
  var count: Size = 0, reached = 0
  for round in rounds.sorted_by(each => each.order()) {
    if round.start >= reached {
      count += 1
      reached = round.end
    }
  }

  count
}
