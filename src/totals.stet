// Where a class's time has gone, as the screen and the record both say it.
import ./entry { Entry }
import ./seconds
import ./session { Session }

pub data Totals { work: Int = 0, rest: Int = 0, paused: Int = 0 }

pub fn Totals.of(class: Session) -> Totals {
  // Work, rest and paused seconds add up exactly to the time elapsed.
  claim result.work + result.rest + result.paused == class.elapsed
  claim result.work == class.seconds_of(:work) and result.rest == class.seconds_of(:rest)
  claim result.paused == class.seconds_paused()

  var totals = Totals {}
  for at, entry in class.done {
    invariant totals.work + totals.rest + totals.paused
      == class.done[..at].sum(each => each.spent + each.paused)
    invariant totals.work
      == class.done[..at].sum(each => if each.kind == :work { each.spent } else { 0 })
    invariant totals.rest
      == class.done[..at].sum(each => if each.kind == :rest { each.spent } else { 0 })

    totals.add(entry)
  }

  if class.current is some(entry) { totals.add(entry) }
  totals
}

fn Totals.add(edit self, entry: Entry) {
  match entry.kind {
    :work => @work += entry.spent
    :rest => @rest += entry.spent
  }

  @paused += entry.paused
}

pub fn summary(class: Session) -> Text {
  totals = Totals.of(class)
  "Work {seconds.format(totals.work)} + rest {seconds.format(totals.rest)}"
    + " + paused {seconds.format(totals.paused)} = {seconds.format(class.elapsed)} elapsed"
}
