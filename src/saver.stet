// Saves the record on a thread of its own, so that the screen never waits for the disk.
//
// Saves are made one at a time, so an older record can't replace a newer one. If the disk falls
// behind, only the latest request is kept.
import cores
import tasks
import ./app { App }
import ./archive { RecordFile }

pub type Outcome = saved(path: Text) | failed(reason: Text)

pub locked port Saver = Inbox

pub port type Inbox {
  waiting: Frozen<App>? = none,
  is_closed: Bool = false,
  latest: Outcome? = none,
}

const changed = tasks.Notify.new()

pub fn Inbox.new() -> Inbox { Inbox {} }

pub fn Inbox.request(edit self, take state: Frozen<App>) uses tasks {
  @waiting = state
  changed.wake_all()
}

// Lets `run` return, once it has made the save that's waiting.
pub fn Inbox.close(edit self) uses tasks {
  @is_closed = true
  changed.wake_all()
}

// How the latest save ended. This is none until one has.
pub fn Inbox.outcome(self) -> Outcome? { @latest }

internal fn Inbox.report(edit self, take outcome: Outcome) { @latest = outcome }

internal fn Inbox.has_news(self) -> Bool { @waiting is not none or @is_closed }

internal fn Inbox.next(edit self) -> Frozen<App>? { @waiting.take() }

// Makes the saves that are requested until `close`, even after a signal. Only main's own task can
// call this.
pub fn run(folder: Path) {
  // Core 0 is the screen's. `cores.without_blocking` wouldn't do, since a rename still blocks
  // there.
  tasks.uncanceled(forever, () => cores.each(2, core => if core == 1 { save_until_closed(folder) }))
}

fn save_until_closed(folder: Path) {
  var file = RecordFile.new()
  while changed.wait_until(forever, () => Saver.has_news()) {
    state = Saver.next() else return
    if state.start is none { continue }
    path = file.save(folder, state) catch e {
      Saver.report(:failed("{e}"))
      continue
    }

    Saver.report(:saved(path.display()))
  }
}
