// The coach's marks, and which of the rounds that are ahead they bar or prefer.
import ./plan { Plan, Span }
import ./preference

// What the coach has said about an optional round. One that's marked to drop is called barred, to
// tell it from those that are dropped for lack of time.
pub table Mark | title: Str {
  drop         | "drop"
  prefer       | "preferred"
}

// The rounds from `next` on that are marked to drop, in written order.
pub fn barred_ahead(marks: Map<Span, Mark>, next: Size) -> List<Span> {
  claim are_barred(result, marks, next) and plan.are_in_order(result)

  marks.keys()
    .filter(round => round.start >= next and marks.get(round) == :drop)
    .sorted_by(round => round.order())
}

// The rounds from `next` on that count as preferred, in written order.
pub fn preferred_ahead(planned: Plan, marks: Map<Span, Mark>, next: Size) -> List<Span> {
  proved require plan.are_in_order(planned.optional_rounds)
  claim are_preferred(result, planned, marks, next) and plan.are_in_order(result)

  var rounds = List<Span>()
  for marked, mark in marks {
    invariant every round in rounds {
      planned.optional_rounds.has(round) and counts_as_preferred(planned, marks, round)
    }

    invariant every earlier, given in marks {
      _rest.has(earlier) or given != :prefer or every round in planned.optional_rounds {
        rounds.has(round) or not preference.reaches(planned.optional_rounds, earlier, round)
      }
    }

    if mark is :prefer {
      rounds += preference.reached(planned.optional_rounds, marked)
    }
  }

  rounds.retain(round => round.start >= next)
  rounds.sort_by(round => round.order())
  rounds
}

// A mark goes on counting after its own round has begun.
pub spec fn counts_as_preferred(planned: Plan, marks: Map<Span, Mark>, round: Span) -> Bool {
  any marked, mark in marks {
    mark is :prefer and preference.reaches(planned.optional_rounds, marked, round)
  }
}

// The rounds that haven't begun, and neither count as preferred nor are around one that does.
pub spec fn ordinary_rounds(planned: Plan, next: Int, marks: Map<Span, Mark>) -> [Span] {
  planned.optional_rounds.filter(
    round => round.start >= next and not any wanted in planned.optional_rounds {
      round.holds(wanted) and counts_as_preferred(planned, marks, wanted)
    }
  )
}

pub spec fn are_barred(rounds: [Span], marks: Map<Span, Mark>, next: Int) -> Bool {
  (every round in rounds { round.start >= next and marks.get(round) == :drop })
    and every round, mark in marks { mark != :drop or round.start < next or rounds.has(round) }
}

pub spec fn are_preferred(
  rounds: [Span],
  planned: Plan,
  marks: Map<Span, Mark>,
  next: Int,
) -> Bool {
  (every round in rounds {
    round.start >= next
      and planned.optional_rounds.has(round)
      and counts_as_preferred(planned, marks, round)
  })
    and every round in planned.optional_rounds {
      round.start < next or not counts_as_preferred(planned, marks, round) or rounds.has(round)
    }
}
