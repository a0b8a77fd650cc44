// Keeps the length of what's left of a class up to date, as dropped rounds are put back.
part proofs/tally

import ./plan { Span }
import ./remainder { Remainder }

// One period, and the number of dropped rounds that it's in. A period that's past has an empty
// slot.
data Slot { length: Size = 0, is_rest: Bool = false, drops: Int = 0 }

// The seconds and the number of rests that are kept. These are running totals, so that trying a
// round only visits that round's periods.
pub type Tally { slots: List<Slot>, owed: Size, kept: Int, rests: Int }
  claim @kept == @slots.sum(slot => if slot.drops == 0 { slot.length } else { 0 })
  claim @rests == @slots.count(slot => slot.drops == 0 and slot.is_rest)

// It has these rounds dropped, each as many times as it's listed.
pub spec fn Tally.describes(self, ahead: Remainder, dropped: [Span]) -> Bool {
  @owed == ahead.owed and @slots.size == ahead.periods.size and every i, slot in @slots {
    slot.length == (if i < ahead.next { 0 } else { ahead.periods[i].length })
      and slot.is_rest == (i >= ahead.next and ahead.periods[i].kind is :rest)
      and slot.drops == count_around(dropped, i)
  }
}

spec fn count_around(rounds: [Span], index: Int) -> Int {
  rounds.count(round => round.start <= index < round.end)
}

// What `time` would be with these rounds put back.
pub spec fn Tally.time_with(self, rounds: [Span]) -> Int {
  has_rest = any i, slot in @slots { slot.is_rest and slot.drops == count_around(rounds, i) }
  lengths = range_list(0, @slots.size)
    .sum(i => if @slots[i].drops == count_around(rounds, i) { @slots[i].length } else { 0 })
  lengths + if has_rest { @owed } else { 0 }
}

// It's the same as `before`, but with each of the rounds dropped `change` times more.
pub spec fn Tally.is_shifted(self, before: Tally, rounds: [Span], change: Int) -> Bool {
  @owed == before.owed and @slots.size == before.slots.size and every i, slot in before.slots {
    @slots[i].length == slot.length
      and @slots[i].is_rest == slot.is_rest
      and @slots[i].drops == slot.drops + change * count_around(rounds, i)
  }
}

pub fn Tally.without(ahead: Remainder, barred: [Span], candidates: [Span]) -> Tally {
  claim result.describes(ahead, barred + candidates)
  claim result.time() == ahead.time_without(barred + candidates)

  var tally = Tally.new(ahead)
  tally.shift_all(barred, 1)
  tally.shift_all(candidates, 1)
  proof tally_is_exact(tally, ahead, barred + candidates)
  tally
}

pub fn Tally.time(self) -> Int {
  @kept + if @rests > 0 { @owed } else { 0 }
}

// Puts the rounds back, unless that would take the time over `limit`. Returns whether it did.
pub fn Tally.try_to_keep(edit self, rounds: [Span], limit: Int) -> Bool {
  claim result == ((old self).time_with(rounds) <= limit)
  claim @is_shifted(old self, rounds, if result { -1 } else { 0 })

  @shift_all(rounds, -1)
  proof shift_is_foreseen(old self, self, rounds)
  if @time() <= limit { return true }
  @shift_all(rounds, 1)
  false
}

fn Tally.new(ahead: Remainder) -> Tally {
  claim result.describes(ahead, [])

  slots = List.filled_by(ahead.periods.size, i => {
    if i < ahead.next {
      Slot {}
    } else {
      Slot { length: ahead.periods[i].length, is_rest: ahead.periods[i].kind is :rest }
    }
  })

  Tally {
    owed: ahead.owed,
    kept: slots.sum(slot => slot.length),
    rests: slots.count(slot => slot.is_rest),
    slots,
  }
}

// Drops a round if `change` is 1, and puts it back if it's -1.
fn Tally.shift(edit self, round: Span, change: Int) {
  require round.end <= @slots.size

  claim @slots.size == old @slots.size
  claim every i, slot in old @slots {
    @slots[i].length == slot.length
      and @slots[i].is_rest == slot.is_rest
      and @slots[i].drops == slot.drops + if round.start <= i < round.end { change } else { 0 }
  }

  for i in round.start..round.end {
    slot = @slots[i]
    @slots[i].drops += change
    if slot.drops == 0 {
      @kept -= slot.length
      if slot.is_rest { @rests -= 1 }
    }

    if @slots[i].drops == 0 {
      @kept += slot.length
      if slot.is_rest { @rests += 1 }
    }
  }
}

fn Tally.shift_all(edit self, rounds: [Span], change: Int) {
  claim @is_shifted(old self, rounds, change)

  for round in rounds { @shift(round, change) }
}
