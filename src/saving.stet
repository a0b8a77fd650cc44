// When the record is saved, and on which thread. A save goes like this:
//
// 1. The screen's task asks for it, by `autosave` or `request_last_save`, and goes on at once.
// 2. `save_on_own_thread` takes the request from the queue. record.stet words the record, and
//    record_file.stet chooses its file and writes it.
// 3. The coach learns how it went, by `latest_failure` or `report_last_save`.
//
// Saves are made one at a time, so an older record can't replace a newer one. If the disk falls
// behind, only the latest request is kept.
import cores
import tasks
import extra/term_ui as ui
import ./app { App }
import ./record
import ./record_file { RecordFile }
import ./totals

// A kill or a power cut loses no more of the record than this, if the disk keeps up.
const save_interval = 5s

pub type NotSaved { pub readonly reason: Text }

// Call this each time that the screen is drawn. The class won't wait for a full disk, so after a
// failure it just tries again.
pub fn autosave(state: App) {
  if ui.every("save", save_interval) { SaveQueue.request(Frozen.of(state)) }
}

pub fn request_last_save(state: App) {
  SaveQueue.request(Frozen.of(state))
  SaveQueue.close()
}

// Makes the saves that are requested, up to the last, even after a signal.
//
// It gets its thread from `cores.each`, which the runtime allows only in main's own task, so no
// other task can call this.
pub fn save_on_own_thread(folder: Path) {
  // Core 0 is the screen's. `cores.without_blocking` wouldn't do, since a rename still blocks
  // there.
  tasks.uncanceled(forever, () => cores.each(2, core => if core == 1 { save_until_closed(folder) }))
}

fn save_until_closed(folder: Path) {
  var file = RecordFile.new()
  while changed.wait_until(forever, () => SaveQueue.has_news()) {
    state = SaveQueue.take_request() else return
    if state.start is none { continue }
    path = file.save(folder, state) catch e {
      SaveQueue.set_outcome(:failed("{e}"))
      continue
    }

    SaveQueue.set_outcome(:saved(path.display()))
  }
}

// Why the latest save failed, if it did.
pub fn latest_failure() -> Text? {
  if SaveQueue.outcome() is :failed(reason) { reason } else { none }
}

// Prints where the record is. If it couldn't be saved, this prints the record itself, and fails.
pub fn report_last_save(state: App) {
  if state.start is none { return }
  match SaveQueue.outcome() else panic("the last save wasn't tried") {
    :saved(path) => Console.print("{totals.summary(state.session)}\nSaved in {path}")
    :failed(reason) => {
      Console.print(record.text(state))
      fail NotSaved { reason }
    }
  }
}

pub type Outcome = saved(path: Text) | failed(reason: Text)

// This is all that the screen's task and the saving thread share.
pub locked port SaveQueue = Queue

pub port type Queue {
  waiting: Frozen<App>? = none,
  is_closed: Bool = false,
  latest: Outcome? = none,
}

const changed = tasks.Notify.new()

pub fn Queue.new() -> Queue { Queue {} }

pub fn Queue.request(edit self, take state: Frozen<App>) uses tasks {
  @waiting = state
  changed.wake_all()
}

// Lets `save_on_own_thread` return, once it has made the save that's waiting.
pub fn Queue.close(edit self) uses tasks {
  @is_closed = true
  changed.wake_all()
}

// How the latest save ended. This is none until one has.
pub fn Queue.outcome(self) -> Outcome? { @latest }

internal fn Queue.set_outcome(edit self, take outcome: Outcome) { @latest = outcome }

internal fn Queue.has_news(self) -> Bool { @waiting is not none or @is_closed }

internal fn Queue.take_request(edit self) -> Frozen<App>? { @waiting.take() }
