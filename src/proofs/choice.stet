// These lemmas take what `trim.choose` says of the rounds that are ahead, and say it of all that a
// session has dropped. The rounds that it has `passed` make no difference to the time.
part of session

spec fn are_barred(rounds: [Span], marks: Map<Span, Mark>, next: Int) -> Bool {
  (every round in rounds { round.start >= next and marks.get(round) == :drop })
    and every round, mark in marks { mark != :drop or round.start < next or rounds.has(round) }
}

spec fn are_preferred(rounds: [Span], planned: Plan, marks: Map<Span, Mark>, next: Int) -> Bool {
  (every round in rounds {
    round.start >= next
      and planned.optional_rounds.has(round)
      and counts_as_preferred(planned, marks, round)
  })
    and every round in planned.optional_rounds {
      round.start < next or not counts_as_preferred(planned, marks, round) or rounds.has(round)
    }
}

spec fn rounds_ahead(planned: Plan, next: Int) -> [Span] {
  planned.optional_rounds.filter(round => round.start >= next)
}

proof fn chosen_rounds_fit(
  planned: Plan,
  ahead: Remainder,
  passed: [Span],
  barred: [Span],
  chosen: [Span],
  budget: Int,
) {
  spec all = barred + rounds_ahead(planned, ahead.next)

  require every round in rounds_ahead(planned, ahead.next) { round.end <= ahead.periods.size }
  require every round in chosen { all.has(round) }
  require ahead.time_without(chosen) <= max(budget, ahead.time_without(all))

  claim ahead.time_without(passed + chosen) <= budget or every round in planned.optional_rounds {
    round.start < ahead.next or every i in round.start..round.end { is_covered(passed + chosen, i) }
  }

  remainder.dropping_saves_time(ahead, chosen, all)
}

proof fn no_more_rounds_fit(
  planned: Plan,
  ahead: Remainder,
  passed: [Span],
  barred: [Span],
  chosen: [Span],
  budget: Int,
) {
  spec candidates = rounds_ahead(planned, ahead.next)

  require every round in passed { round.end <= ahead.next }
  require every round in chosen {
    barred.has(round)
      or (round.start >= ahead.next
        and ahead.time_without(trim.put_back(round, chosen, candidates)) > budget)
  }

  claim every round in chosen {
    barred.has(round)
      or ahead.time_without(trim.put_back(round, passed + chosen, planned.optional_rounds)) > budget
  } by {
    if not barred.has(round) {
      remainder.dropping_saves_time(
        ahead,
        trim.put_back(round, passed + chosen, planned.optional_rounds),
        trim.put_back(round, chosen, candidates),
      )
    }
  }
}

proof fn preferred_rounds_come_first(
  planned: Plan,
  ahead: Remainder,
  passed: [Span],
  marks: Map<Span, Mark>,
  barred: [Span],
  preferred: [Span],
  chosen: [Span],
  budget: Int,
) {
  spec ordinary = trim.ordinary(rounds_ahead(planned, ahead.next), preferred)
  spec dropped = passed + chosen

  require every round in passed { round.end <= ahead.next }
  require are_barred(barred, marks, ahead.next)
    and are_preferred(preferred, planned, marks, ahead.next)
  require every wanted in preferred {
    trim.is_clear_of(wanted, chosen)
      or not trim.is_clear_of(wanted, barred)
      or ahead.time_without(trim.apart_from(wanted, chosen) + ordinary) > budget
  }

  claim every wanted in planned.optional_rounds {
    if counts_as_preferred(planned, marks, wanted)
        and wanted.start >= ahead.next
        and not trim.is_clear_of(wanted, dropped) {
      (any outer, other in marks { other is :drop and outer.holds(wanted) })
        or ahead.time_without(
          trim.apart_from(wanted, dropped) + ordinary_rounds(planned, ahead.next, marks)
        ) > budget
    }
  } by {
    spec fewer = trim.apart_from(wanted, dropped) + ordinary_rounds(planned, ahead.next, marks)
    spec more = trim.apart_from(wanted, chosen) + ordinary
    prove every round in ordinary_rounds(planned, ahead.next, marks) { ordinary.has(round) }
    prove every round in trim.apart_from(wanted, dropped) {
      round.end <= ahead.next or trim.apart_from(wanted, chosen).has(round)
    }

    remainder.dropping_saves_time(ahead, fewer, more)
  }
}
