// Chooses the optional rounds to drop, so that what's left fits the time.
//
// It begins with all of them dropped, and puts back each that there's time for, in the order that
// they're written. Dropping from the end until the workout fits would be simpler, but could throw
// away three short rounds on its way to a long one that was enough by itself.
import ./plan { Period, Span }

pub spec fn is_covered(rounds: [Span], index: Int) -> Bool {
  any round in rounds { round.start <= index < round.end }
}

// How long the periods from `first` on take without these rounds.
pub spec fn time_without(periods: [Period], first: Int, rounds: [Span]) -> Int {
  range_list(0, periods.size)
    .sum(i => if i < first or is_covered(rounds, i) { 0 } else { periods[i].length })
}

// The periods from `first` on have `budget` seconds. Among the candidates, a round comes before
// the ones inside it. Those go with it if it's dropped, and aren't listed in the result.
pub fn rounds_to_drop(
  periods: [Period],
  first: Size,
  candidates: [Span],
  budget: Int,
) -> List<Span> {
  require every round in candidates { round.end <= periods.size }

  claim every round in result { candidates.has(round) }

  // What's left fits if it can, and is otherwise as short as it can be.
  claim time_without(periods, first, result)
    <= max(budget, time_without(periods, first, candidates))

  var tally = Tally.new(periods, first)
  for at, round in candidates {
    invariant tally.describes(periods, first, candidates[..at])

    tally.shift(round, 1)
  }

  proof tally_is_exact(tally, periods, first, candidates)
  allowed = max(budget, tally.kept)
  var dropped = List<Span>()
  for at, round in candidates {
    invariant tally.describes(periods, first, dropped + candidates[at..])
    invariant tally.kept <= allowed
    invariant every each in dropped { candidates.has(each) }

    tally.shift(round, -1)
    if tally.kept > allowed {
      tally.shift(round, 1)
      dropped.push(round)
    }
  }

  proof tally_is_exact(tally, periods, first, dropped)
  dropped
}

// One period's length, and the number of dropped rounds that it's in.
data Slot { length: Size, drops: Int = 0 }

// A running total, so that trying a round only visits that round's periods.
type Tally { slots: List<Slot>, kept: Int }
  claim @kept == @slots.sum(slot => if slot.drops == 0 { slot.length } else { 0 })

fn Tally.new(periods: [Period], first: Size) -> Tally {
  claim result.describes(periods, first, [])

  slots = List.filled_by(periods.size, i => Slot {
    length: if i < first { 0 } else { periods[i].length },
  })

  Tally { kept: slots.sum(slot => slot.length), slots }
}

// Drops a round if `change` is 1, and puts it back if it's -1.
fn Tally.shift(edit self, round: Span, change: Int) {
  require round.end <= @slots.size

  claim @slots.size == old @slots.size
  claim every i, slot in old @slots {
    @slots[i].length == slot.length
      and @slots[i].drops == slot.drops + if round.start <= i < round.end { change } else { 0 }
  }

  for i in round.start..round.end {
    if @slots[i].drops == 0 { @kept -= @slots[i].length }
    @slots[i].drops += change
    if @slots[i].drops == 0 { @kept += @slots[i].length }
  }
}

spec fn Tally.describes(self, periods: [Period], first: Int, rounds: [Span]) -> Bool {
  @slots.size == periods.size and every i, slot in @slots {
    slot.length == (if i < first { 0 } else { periods[i].length })
      and slot.drops == rounds.count(round => round.start <= i < round.end)
  }
}

proof fn tally_is_exact(tally: Tally, periods: [Period], first: Int, rounds: [Span]) {
  require tally.describes(periods, first, rounds)
  claim tally.kept == time_without(periods, first, rounds)
}
