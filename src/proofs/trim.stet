// Why the two passes meet their claims. For each, this says what holds as it goes, and that trying
// one more round keeps that true.
part of trim

spec fn Request.undecided(self, kept: Set<Span>) -> [Span] {
  @candidates.filter(round => not kept.has(round))
}

spec fn Request.needed_for(self, wanted: Span, kept: Set<Span>) -> [Span] {
  @candidates.filter(round => round.holds(wanted)).filter(round => not kept.has(round))
}

// The preferred rounds before `at` have been tried.
spec fn first_pass_holds(request: Request, undecided: [Span], refused: Span?, at: Int) -> Bool {
  opaque

  request.fits_if_it_can(request.barred + undecided)
    and request.keeps_only_for_preferred(undecided)
    and (every i, earlier in request.preferred {
      i >= at or request.is_settled(earlier, undecided)
    })
    and if refused is some(outer) {
      request.is_late_without(request.barred + apart_from(outer, undecided))
    }
}

// Whatever becomes of the preferred round at `at`, the pass can go on to the next.
proof fn first_pass_step(
  request: Request,
  tally: Tally,
  kept: Set<Span>,
  refused: Span?,
  at: Size,
) {
  spec wanted = request.preferred[at]
  spec undecided = request.undecided(kept)
  spec if_kept = apart_from(wanted, undecided)

  require at < request.preferred.size
  require tally.describes(request.ahead, request.barred + undecided)
  require first_pass_holds(request, undecided, refused, at)

  claim if not is_clear_of(wanted, request.barred)
      or (refused is some(outer) and outer.holds(wanted)) {
    first_pass_holds(request, undecided, refused, at + 1)
  }

  claim if tally.time_with(request.needed_for(wanted, kept)) <= request.budget {
    first_pass_holds(request, if_kept, none, at + 1)
  } else {
    first_pass_holds(request, undecided, wanted, at + 1)
  }

  claim is_split(
    request.ahead,
    request.barred + undecided,
    request.needed_for(wanted, kept),
    request.barred + if_kept,
  )

  // There's no time for a round inside one that was refused.
  if refused is some(outer) and outer.holds(wanted) {
    dropping_saves_time(
      request.ahead,
      request.barred + if_kept,
      request.barred + apart_from(outer, undecided),
    )
  }

  // Keeping it leaves no more time for a round that was tried before.
  prove every i, earlier in request.preferred {
    i >= at or request.is_settled(earlier, if_kept)
  } by {
    dropping_saves_time(
      request.ahead,
      request.barred + apart_from(earlier, if_kept),
      request.barred + apart_from(earlier, undecided),
    )
  }

  prove request.keeps_only_for_preferred(if_kept)
  filters_commute(request.candidates, kept, wanted)
  counted_apart(request.ahead.periods.size, wanted, undecided)
  tally_foresees(
    tally,
    request.ahead,
    request.barred + undecided,
    request.needed_for(wanted, kept),
    request.barred + if_kept,
  )
}

// Keeping what's needed for `wanted` takes just the rounds around it from those that are undecided.
proof fn keeping_decides(request: Request, before: Set<Span>, after: Set<Span>, wanted: Span) {
  require every round in request.candidates {
    after.has(round) == (before.has(round) or request.needed_for(wanted, before).has(round))
  }

  claim request.undecided(after) == apart_from(wanted, request.undecided(before))

  filter_twice(
    request.candidates,
    round => not before.has(round),
    round => not round.holds(wanted),
    round => not after.has(round),
  )
}

// A period's rounds are those that hold `wanted`, and the rest.
proof fn counted_apart(period_count: Size, wanted: Span, rounds: [Span]) {
  claim every i in 0..period_count {
    rounds.count(round => round.start <= i < round.end)
      == rounds.filter(round => round.holds(wanted)).count(round => round.start <= i < round.end)
        + apart_from(wanted, rounds).count(round => round.start <= i < round.end)
  }
}

proof fn filters_commute(rounds: [Span], kept: Set<Span>, wanted: Span) {
  claim rounds.filter(round => round.holds(wanted)).filter(round => not kept.has(round))
    == rounds.filter(round => not kept.has(round)).filter(round => round.holds(wanted))

  if not rounds.is_empty() { filters_commute(rounds[..rounds.size - 1], kept, wanted) }
}

// The candidates before `at` have been tried, and the others are still out.
spec fn second_pass_holds(request: Request, tally: Tally, dropped: [Span], at: Size) -> Bool {
  require at <= request.candidates.size

  out = dropped + request.candidates[at..]
  tally.describes(request.ahead, out)
    and request.allows(dropped)
    and request.fits_if_it_can(out)
    and has_no_time_for(request, dropped, out)
}

spec fn has_no_time_for(request: Request, rounds: [Span], out: [Span]) -> Bool {
  every round in rounds {
    request.barred.has(round) or request.is_late_without(put_back(round, out, request.candidates))
  }
}

proof fn second_pass_step(request: Request, tally: Tally, dropped: [Span], at: Size) {
  spec round = request.candidates[at]
  spec out = dropped + request.candidates[at..]
  spec if_kept = dropped + request.candidates[at + 1..]

  require at < request.candidates.size and plan.are_in_order(request.candidates)
  require second_pass_holds(request, tally, dropped, at)

  // The tally tells whether there's time for the round.
  claim tally.time_with([round]) == request.ahead.time_without(if_kept)
  claim is_split(request.ahead, out, [round], if_kept)

  // Keeping it leaves no more time for a round that was dropped before.
  claim every gone in dropped {
    request.barred.has(gone) or request.is_late_without(put_back(gone, if_kept, request.candidates))
  } by {
    dropping_saves_time(
      request.ahead,
      put_back(gone, if_kept, request.candidates),
      put_back(gone, out, request.candidates),
    )
  }

  // If there's no time for it, it's listed, and what's out stays the same.
  claim if request.is_late_without(if_kept) { has_no_time_for(request, dropped + [round], out) }
  claim dropped + [round] + request.candidates[at + 1..] == out

  tally_foresees(tally, request.ahead, out, [round], if_kept)
  dropping_saves_time(request.ahead, put_back(round, out, request.candidates), if_kept)
}

// The second pass only saw the `undecided` rounds, but what it found holds for all the candidates.
proof fn both_passes(request: Request, undecided: [Span], dropped: [Span]) {
  spec second = Request { ..request, candidates: undecided }

  require every round in undecided { request.candidates.has(round) }
  require request.keeps_only_for_preferred(undecided)
  require every wanted in request.preferred { request.is_settled(wanted, undecided) }
  require second.allows(dropped) and second.has_no_time_for_more(dropped)

  claim every round in dropped {
    request.barred.has(round)
      or request.is_late_without(put_back(round, dropped, request.candidates))
  } by {
    if not request.barred.has(round) {
      dropping_saves_time(
        request.ahead,
        put_back(round, dropped, request.candidates),
        put_back(round, dropped, undecided),
      )
    }
  }

  claim every wanted in request.preferred {
    is_clear_of(wanted, dropped)
      or not is_clear_of(wanted, request.barred)
      or request.is_late_without(apart_from(wanted, dropped) + request.ordinary())
  } by {
    dropping_saves_time(
      request.ahead,
      apart_from(wanted, dropped) + request.ordinary(),
      request.barred + apart_from(wanted, undecided),
    )
  }

  // A round that was left for the second pass has all that are inside it there too.
  prove every outer in undecided {
    every inner in request.candidates { not inner.is_inside(outer) or undecided.has(inner) }
  }

  // The first pass tried each preferred round while all of the ordinary ones were still out.
  prove every round in request.ordinary() { undecided.has(round) }
}
