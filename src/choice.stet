// Which optional rounds a session drops, for the coach's marks and to meet the finishing time.
// The search itself is in trim.stet.
part of session

// Chooses afresh which of the rounds that haven't begun to drop, so as to end within `budget`
// seconds from now. With no budget, they're all put back unless they're marked to drop.
pub fn Session.trim_to(edit self, budget: Int?) {
  claim @is_trimmed_to(budget) and @is_at_same_point(old self) and @marks == old @marks

  @choose_rounds(@marks, budget)
}

// Changes the mark of the plan's optional round at `index`. `budget` is as for `trim_to`.
pub fn Session.set_mark(edit self, index: Size, mark: Mark?, budget: Int?) {
  require index < @plan.optional_rounds.size and @plan.optional_rounds[index].start >= @next
  claim @is_trimmed_to(budget) and @is_at_same_point(old self)
  claim every each: Span {
    @marks.get(each)
      == if each == @plan.optional_rounds[index] { mark } else { (old @marks).get(each) }
  }

  round = @plan.optional_rounds[index]
  var marks = @marks
  if mark is some(given) { marks[round] = given } else { _ = marks.swap_remove(round) }
  @choose_rounds(marks, budget)
}

fn Session.choose_rounds(edit self, take marks: Map<Span, Mark>, budget: Int?) {
  proved require every round, _ in marks { @plan.optional_rounds.has(round) }
  proved require every round, mark in marks { round.start >= @next or @marks.get(round) == mark }
  claim @is_trimmed_to(budget) and @is_at_same_point(old self) and @marks == old marks

  var dropped = @dropped.rounds.filter(round => round.start < @next)
  barred = barred_ahead(marks, @next)
  if budget is some(available) {
    candidates = @plan.optional_rounds.filter(round => round.start >= @next)
    preferred = preferred_ahead(@plan, marks, @next)
    request = trim.Request {
      ahead: Remainder { periods: @plan.periods, next: @next, owed: @owed },
      budget: available - @countdown(),
      candidates,
      barred,
      preferred,
    }

    chosen = trim.choose(request)
    proof chosen_rounds_fit(@plan, request, dropped, chosen)
    proof no_more_rounds_fit(@plan, request, dropped, chosen)
    proof preferred_rounds_come_first(@plan, marks, request, dropped, chosen)
    dropped += chosen
  } else {
    dropped += barred
  }

  @marks = marks
  @dropped = Dropped.new(dropped, @plan.periods.size)
}

// Says for each period whether it's in a round that's marked to drop.
pub fn Session.barred_periods(self) -> List<Bool> {
  claim result.size == @plan.periods.size
  claim every i, is_marked in result { is_marked == @is_barred(i) }

  coverage(@marks.keys().filter(round => @marks.get(round) == :drop), @plan.periods.size)
}

// The position, among the plan's optional rounds, of the first that hasn't been begun or passed.
pub fn Session.first_round_ahead(self) -> Size {
  claim result <= @plan.optional_rounds.size
  claim every i, round in @plan.optional_rounds { (i >= result) == (round.start >= @next) }

  @plan.optional_rounds.partition_point(round => round.start < @next)
}

// Whether any of the round's periods is kept.
pub fn Session.will_run(self, round: Span) -> Bool {
  @dropped.covers[round.start..round.end].has(false)
}

pub spec fn Session.is_trimmed_to(self, budget: Int?) -> Bool {
  available = budget else return @drops_only_what_is_barred()
  @fits_if_it_can(available)
    and @has_no_time_for_more(available)
    and @puts_preferred_first(available)
}

// This much of `is_trimmed_to` still holds once the next period has begun.
pub spec fn Session.is_in_time_for(self, budget: Int?) -> Bool {
  available = budget else return @drops_only_what_is_barred()
  @fits_if_it_can(available)
}

pub spec fn Session.drops_only_what_is_barred(self) -> Bool {
  every i in @next..@plan.periods.size { not is_covered(@dropped.rounds, i) or @is_barred(i) }
}

pub spec fn Session.is_barred(self, index: Int) -> Bool {
  any round, mark in @marks { mark is :drop and round.start <= index < round.end }
}

// The class ends in time, or else nothing is left of the optional rounds that haven't begun.
pub spec fn Session.fits_if_it_can(self, budget: Int) -> Bool {
  @seconds_to_go() <= budget or every round in @plan.optional_rounds {
    round.start < @next or every i in round.start..round.end { is_covered(@dropped.rounds, i) }
  }
}

// Putting back any round that's trimmed and still ahead would make the class late.
spec fn Session.has_no_time_for_more(self, budget: Int) -> Bool {
  every round in @dropped.rounds {
    round.start < @next or @marks.get(round) == :drop or @seconds_to_go_with(round) > budget
  }
}

spec fn Session.seconds_to_go_with(self, round: Span) -> Int {
  @seconds_without(trim.put_back(round, @dropped.rounds, @plan.optional_rounds))
}

// A round that's still ahead and counts as preferred only goes with one that's marked to drop, or
// if there would be no time for it even without any of the ordinary rounds.
spec fn Session.puts_preferred_first(self, budget: Int) -> Bool {
  every wanted in @plan.optional_rounds {
    if counts_as_preferred(@plan, @marks, wanted)
        and wanted.start >= @next
        and not trim.is_clear_of(wanted, @dropped.rounds) {
      (any outer, other in @marks { other is :drop and outer.holds(wanted) })
        or @seconds_without(
          trim.apart_from(wanted, @dropped.rounds) + ordinary_rounds(@plan, @next, @marks)
        ) > budget
    }
  }
}

// Choosing rounds doesn't touch the period that's under way, or the seconds that a rest is owed.
pub spec fn Session.is_at_same_point(self, other: Session) -> Bool {
  @current == other.current
    and @done == other.done
    and @next == other.next
    and @owed == other.owed
    and @is_paused == other.is_paused
}

// In any state that a class can be in, no period of a round that's marked to drop has been begun.
pub proof fn barred_rounds_are_never_run(class: Session) {
  claim every entry in class.entries() { not class.is_barred(entry.index) }

  prove every entry in class.entries() {
    entry.index < class.next and was_run(class.done, class.current, entry.index)
  }
}
