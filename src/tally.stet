// Keeps the length of what's left of a class up to date, as rounds are dropped and put back.
part proofs/tally

import ./plan { Span }
import ./remainder { Remainder }

// One period, and the number of dropped rounds that it's in. A period that's past has an empty
// slot.
pub data Slot { length: Size = 0, is_rest: Bool = false, drops: Int = 0 }

// The seconds and the number of rests that are kept. These are running totals, so that trying a
// round only visits that round's ahead.periods.
pub type Tally { pub readonly slots: List<Slot>, pub readonly kept: Int, pub readonly rests: Int }
  claim @kept == @slots.sum(slot => if slot.drops == 0 { slot.length } else { 0 })
  claim @rests == @slots.count(slot => slot.drops == 0 and slot.is_rest)

fn Tally.new(ahead: Remainder) -> Tally {
  claim result.describes(ahead, [])

  slots = List.filled_by(ahead.periods.size, i => {
    if i < ahead.next {
      Slot {}
    } else {
      Slot { length: ahead.periods[i].length, is_rest: ahead.periods[i].kind is :rest }
    }
  })

  Tally { kept: slots.sum(slot => slot.length), rests: slots.count(slot => slot.is_rest), slots }
}

pub fn Tally.without(ahead: Remainder, barred: [Span], candidates: [Span]) -> Tally {
  claim result.describes(ahead, barred + candidates)

  var tally = Tally.new(ahead)
  tally.shift_all(barred, 1)
  tally.shift_all(candidates, 1)
  tally
}

pub fn Tally.time(self, owed: Size) -> Int {
  @kept + if @rests > 0 { owed } else { 0 }
}

// Drops a round if `change` is 1, and puts it back if it's -1.
pub fn Tally.shift(edit self, round: Span, change: Int) {
  require round.end <= @slots.size

  claim @slots.size == old @slots.size
  claim every i, slot in old @slots {
    @slots[i].length == slot.length
      and @slots[i].is_rest == slot.is_rest
      and @slots[i].drops == slot.drops + if round.start <= i < round.end { change } else { 0 }
  }

  for i in round.start..round.end {
    slot = @slots[i]
    @slots[i].drops += change
    if slot.drops == 0 {
      @kept -= slot.length
      if slot.is_rest { @rests -= 1 }
    }

    if @slots[i].drops == 0 {
      @kept += slot.length
      if slot.is_rest { @rests += 1 }
    }
  }
}

pub fn Tally.shift_all(edit self, rounds: [Span], change: Int) {
  claim @slots.size == old @slots.size
  claim every i, slot in old @slots {
    @slots[i].length == slot.length
      and @slots[i].is_rest == slot.is_rest
      and @slots[i].drops
        == slot.drops + change * rounds.count(round => round.start <= i < round.end)
  }

  for round in rounds { @shift(round, change) }
}

pub spec fn Tally.describes(self, ahead: Remainder, rounds: [Span]) -> Bool {
  @slots.size == ahead.periods.size and every i, slot in @slots {
    slot.length == (if i < ahead.next { 0 } else { ahead.periods[i].length })
      and slot.is_rest == (i >= ahead.next and ahead.periods[i].kind is :rest)
      and slot.drops == rounds.count(round => round.start <= i < round.end)
  }
}
