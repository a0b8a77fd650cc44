// Chooses the optional rounds to drop, so that what's left fits the time.
//
// It begins with all of them dropped, and puts back each that there's time for, in the order that
// they're written. Dropping from the end until the workout fits would be simpler, but could throw
// away three short rounds on its way to a long one that was enough by itself.
//
// `choose` does that in two passes: `keep_preferred` for the coach's preferred rounds, and then
// `rounds_to_drop` for those that are still undecided. The words that their claims use are at the
// end of this file.
part proofs/trim

import ./plan { Span, is_covered }
import ./proofs/lists { filter_twice }
import ./remainder { Remainder, dropping_saves_time }
import ./sweep { Sweep }
import ./tally { Tally, is_split, tally_foresees }

pub data Request {
  ahead: Remainder,
  // The seconds in which what's ahead has to end.
  budget: Int,
  // The rounds that may be dropped.
  candidates: [Span],
  // These are dropped however much time there is.
  barred: [Span] = [],
  // These are kept before any others.
  preferred: [Span] = [],
}

// Returns the rounds to drop, with the barred ones first. The rounds inside one go with it.
pub fn choose(request: Request) -> List<Span> {
  require every round in request.candidates { round.end <= request.ahead.periods.size }
  proved require request.is_in_order()
  claim request.allows(result)
  claim request.fits_if_it_can(result)
  claim request.has_no_time_for_more(result)
  claim request.puts_preferred_first(result)

  if request.preferred.is_empty() { return rounds_to_drop(request) }
  undecided = keep_preferred(request)
  dropped = rounds_to_drop(Request { ..request, candidates: undecided })
  proof both_passes(request, undecided, dropped)
  dropped
}

// Keeps each preferred round in turn, with the candidates around it, if there's time for them
// together and none of them is barred. Returns the candidates that are still undecided.
fn keep_preferred(request: Request) -> List<Span> {
  proved require request.is_in_order()
  claim plan.are_in_order(result) and every round in result { request.candidates.has(round) }
  claim request.keeps_only_for_preferred(result)
  claim request.fits_if_it_can(request.barred + result)
  claim every wanted in request.preferred { request.is_settled(wanted, result) }

  var tally = Tally.without(request.ahead, request.barred, request.candidates)
  var nesting = Sweep.new(request.candidates), bars = Sweep.new(request.barred)
  var kept = Set<Span>(), refused: Span? = none
  for at, wanted in request.preferred {
    invariant nesting.is_ready_for(request.candidates, request.preferred[at..])
    invariant bars.is_ready_for(request.barred, request.preferred[at..])
    invariant tally.describes(request.ahead, request.barred + request.undecided(kept))
    invariant first_pass_holds(request, request.undecided(kept), refused, at)

    proof first_pass_step(request, tally, kept, refused, at)
    spec before = kept

    if not bars.around(wanted).is_empty() { continue }

    // Trying each round inside one that didn't fit would visit all of its periods every time.
    if refused is some(outer) and outer.holds(wanted) { continue }
    needed = nesting.around(wanted).filter(round => not kept.has(round))
    prove needed == request.needed_for(wanted, kept)
    if tally.try_to_keep(needed, request.budget) {
      kept.extend(needed)
      refused = none
      proof keeping_decides(request, before, kept, wanted)
    } else {
      refused = wanted
    }
  }

  request.candidates.filter(round => not kept.has(round))
}

// Keeps each candidate in turn if there's time for it, and returns the barred rounds and the
// candidates that there wasn't time for. Once a round is dropped, keeping one inside it takes no
// time, so that isn't listed unless it's barred. Nor is a round with no period of its own, since
// that too takes no time to keep, and the rounds inside it are listed instead.
fn rounds_to_drop(request: Request) -> List<Span> {
  require every round in request.candidates { round.end <= request.ahead.periods.size }
  proved require plan.are_in_order(request.candidates)
  claim request.allows(result)
  claim request.fits_if_it_can(result)
  claim request.has_no_time_for_more(result)

  var tally = Tally.without(request.ahead, request.barred, request.candidates)
  allowed = max(request.budget, tally.time())
  var dropped: List<Span> = request.barred
  for at, round in request.candidates {
    invariant second_pass_holds(request, tally, dropped, at)

    proof second_pass_step(request, tally, dropped, at)

    if not tally.try_to_keep([round], allowed) { dropped.push(round) }
  }

  dropped
}

// In each list, a round comes before the ones inside it.
spec fn Request.is_in_order(self) -> Bool {
  plan.are_in_order(@candidates) and plan.are_in_order(@barred) and plan.are_in_order(@preferred)
}

// All of the barred rounds are dropped, and nothing else but candidates.
pub spec fn Request.allows(self, dropped: [Span]) -> Bool {
  @barred.is_prefix_of(dropped)
    and every round in dropped { @barred.has(round) or @candidates.has(round) }
}

// What's left fits if it can, and is otherwise as short as it can be.
pub spec fn Request.fits_if_it_can(self, dropped: [Span]) -> Bool {
  @ahead.time_without(dropped) <= max(@budget, @ahead.time_without(@barred + @candidates))
}

spec fn Request.is_late_without(self, dropped: [Span]) -> Bool {
  @ahead.time_without(dropped) > @budget
}

// No round is dropped that there's time for.
pub spec fn Request.has_no_time_for_more(self, dropped: [Span]) -> Bool {
  every round in dropped {
    @barred.has(round) or @is_late_without(put_back(round, dropped, @candidates))
  }
}

// A preferred round is only trimmed if it wouldn't fit even without any of the ordinary ones.
pub spec fn Request.puts_preferred_first(self, dropped: [Span]) -> Bool {
  every wanted in @preferred {
    is_clear_of(wanted, dropped)
      or not is_clear_of(wanted, @barred)
      or @is_late_without(apart_from(wanted, dropped) + @ordinary())
  }
}

// The candidates that are neither preferred nor around a preferred one.
pub spec fn Request.ordinary(self) -> [Span] {
  @candidates.filter(round => every wanted in @preferred { not round.holds(wanted) })
}

// A round is only kept for the sake of a preferred one, and then all that are around that are.
spec fn Request.keeps_only_for_preferred(self, undecided: [Span]) -> Bool {
  every round in @candidates {
    undecided.has(round)
      or any wanted in @preferred { round.holds(wanted) and is_clear_of(wanted, undecided) }
  }
}

// The round is kept, or goes with a barred one, or wouldn't fit even if no undecided round were
// kept.
spec fn Request.is_settled(self, wanted: Span, undecided: [Span]) -> Bool {
  is_clear_of(wanted, undecided)
    or not is_clear_of(wanted, @barred)
    or @is_late_without(@barred + apart_from(wanted, undecided))
}

// What would be dropped if `round` were put back at its shortest, with no optional round inside it.
pub spec fn put_back(round: Span, dropped: [Span], optional: [Span]) -> [Span] {
  dropped.filter(each => each != round) + optional.filter(each => each.is_inside(round))
}

// Neither this round nor any around it is among the `rounds`.
pub spec fn is_clear_of(wanted: Span, rounds: [Span]) -> Bool {
  every round in rounds { not round.holds(wanted) }
}

pub spec fn apart_from(wanted: Span, rounds: [Span]) -> [Span] {
  rounds.filter(round => not round.holds(wanted))
}
