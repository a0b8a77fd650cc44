// One period of a class, as it's really run.
//
// The spec functions here spell out the 2 and the 3 of NOTES.md's rules, and don't use the code's
// constants, so that a slip in one of those fails a proof.
import ./plan { Period }
import ./seconds { Length }
import ./workout { Kind }

// A period's last seconds warn the class that it's ending, so they can't be taken off.
pub const warning_seconds = 3

// What has happened in the period at `index`, in seconds. A rest is longer than it was written by
// its `bonus`, which is what was saved by finishing work early. Any period's `adjustment` is what
// the coach has added, less what they've taken off. If the coach `cut` it, that's what was left on
// the countdown.
pub data Entry {
  index: Size,
  kind: Kind,
  length: Length,
  bonus: Size = 0,
  adjustment: Int = 0,
  cut: Size = 0,
  spent: Size = 0,
  paused: Size = 0,
}

pub fn Entry.full_length(self) -> Int { @length + @bonus + @adjustment }

pub fn Entry.seconds_left(self) -> Int { @full_length() - @spent }

// The most that can be taken off. A rest is never shorter than it was written.
pub fn Entry.removable_seconds(self) -> Int {
  before_warning = max(@seconds_left() - warning_seconds, 0)
  match @kind {
    :work => before_warning
    :rest => min(before_warning, @full_length() - @length)
  }
}

// What was left of the written length, or of the countdown if that's less, unless the coach cut it.
pub spec fn Entry.saved(self) -> Int {
  if @cut > 0 { 0 } else { max(min(@length, @length + @adjustment) - @spent, 0) }
}

// Whatever is taken off, a rest keeps its written length, and work keeps three seconds of its own.
spec fn is_long_enough(entry: Entry) -> Bool {
  match entry.kind {
    :rest => entry.bonus + entry.adjustment >= 0
    :work => entry.length + entry.adjustment >= min(entry.length, 3)
  }
}

pub spec fn is_under_way(entry: Entry, period: Period) -> Bool {
  entry.kind == period.kind
    and entry.length == period.length
    and entry.spent < period.length + entry.bonus + entry.adjustment
    and is_long_enough(entry)
    and (entry.kind is :rest or entry.bonus == 0)
    and entry.cut == 0
}

// A rest lasts for all of its length, its bonus and its adjustment. Work is only shorter if it
// ends on a key or was cut, and then never less than two seconds.
pub spec fn is_complete(entry: Entry, period: Period) -> Bool {
  adjusted = period.length + entry.adjustment
  entry.kind == period.kind
    and entry.length == period.length
    and is_long_enough(entry)
    and match period.kind {
      :rest => entry.spent == adjusted + entry.bonus and entry.cut == 0
      :work if entry.cut > 0 => entry.spent >= 2 and entry.spent + entry.cut == adjusted
      :work if period.ends_on_key => min(2, adjusted) <= entry.spent <= adjusted
      :work => entry.spent == adjusted
    }
}
