// These lemmas take what `trim.choose` says of the rounds that are ahead, and say it of all that a
// session has dropped. The rounds that it has `passed` make no difference to the time.
part of session

spec fn rounds_ahead(planned: Plan, next: Int) -> [Span] {
  planned.optional_rounds.filter(round => round.start >= next)
}

proof fn chosen_rounds_fit(planned: Plan, request: trim.Request, passed: [Span], chosen: [Span]) {
  spec ahead = request.ahead

  require request.candidates == rounds_ahead(planned, ahead.next)
  require every round in request.candidates { round.end <= ahead.periods.size }
  require request.allows(chosen) and request.fits_if_it_can(chosen)

  claim ahead.time_without(passed + chosen) <= request.budget
    or every round in planned.optional_rounds {
      round.start < ahead.next
        or every i in round.start..round.end { is_covered(passed + chosen, i) }
    }

  remainder.dropping_saves_time(ahead, chosen, request.barred + request.candidates)
}

proof fn no_more_rounds_fit(planned: Plan, request: trim.Request, passed: [Span], chosen: [Span]) {
  spec ahead = request.ahead
  spec dropped = passed + chosen

  require request.candidates == rounds_ahead(planned, ahead.next)
  require every round in passed { round.end <= ahead.next }
  require request.allows(chosen) and request.has_no_time_for_more(chosen)

  claim every round in chosen {
    request.barred.has(round)
      or ahead.time_without(trim.put_back(round, dropped, planned.optional_rounds)) > request.budget
  } by {
    if not request.barred.has(round) {
      remainder.dropping_saves_time(
        ahead,
        trim.put_back(round, dropped, planned.optional_rounds),
        trim.put_back(round, chosen, request.candidates),
      )
    }
  }
}

proof fn preferred_rounds_come_first(
  planned: Plan,
  marks: Map<Span, Mark>,
  request: trim.Request,
  passed: [Span],
  chosen: [Span],
) {
  spec ahead = request.ahead
  spec ordinary = ordinary_rounds(planned, ahead.next, marks)
  spec dropped = passed + chosen

  require request.candidates == rounds_ahead(planned, ahead.next)
  require every round in passed { round.end <= ahead.next }
  require are_barred(request.barred, marks, ahead.next)
  require are_preferred(request.preferred, planned, marks, ahead.next)
  require request.puts_preferred_first(chosen)

  claim every wanted in planned.optional_rounds {
    if counts_as_preferred(planned, marks, wanted)
        and wanted.start >= ahead.next
        and not trim.is_clear_of(wanted, dropped) {
      (any outer, other in marks { other is :drop and outer.holds(wanted) })
        or ahead.time_without(trim.apart_from(wanted, dropped) + ordinary) > request.budget
    }
  } by {
    spec fewer = trim.apart_from(wanted, dropped) + ordinary
    spec more = trim.apart_from(wanted, chosen) + request.ordinary()
    prove every round in ordinary { request.ordinary().has(round) }

    remainder.dropping_saves_time(ahead, fewer, more)
  }
}
