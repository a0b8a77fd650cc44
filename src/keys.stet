// What each key does. The help lists the keys in the order that they're tested here. While a
// question is open, the keys are those in questions.stet instead.
import extra/term_ui as ui
import ./app { App, Now }
import ./session

pub fn handle(edit state: App, now: Now) {
  if state.is_listing() { list_keys(edit state, now) }
  class_keys(edit state, now)
}

// Nobody can follow a clock that Ctrl-Z has hidden, so that time mustn't count as work.
pub fn pause_on_suspend(edit state: App, now: Now) {
  ui.intercept_keys(event => {
    if event is :key(:char('z'), :ctrl) and state.session.has_started() {
      state.set_paused(true, now)
    }

    false
  })
}

fn class_keys(edit state: App, now: Now) {
  is_running = state.session.current is not none
  if not state.session.has_started() {
    if ui.is_pressed(:char(' '), help: "start") { state.begin(now) }
  } else if is_running {
    is_paused = state.session.is_paused
    if ui.is_pressed(:char(' '), help: if is_paused { "resume" } else { "pause" }) {
      state.set_paused(not is_paused, now)
    }
  }

  if state.session.ends_on_key() and ui.is_pressed(:enter, help: "done") { state.end_early(now) }
  if not state.session.is_over() and ui.is_pressed(:char('f'), help: "finishing time") {
    state.ask_for_finish()
  }

  if ui.is_pressed(:char('q'), help: "quit") {
    if is_running { state.ask_to_quit() } else { ui.quit() }
  }

  if is_running {
    // These share the entry "+ / - 15s", since 80 columns have no room for one each.
    if ui.is_pressed(:char('+'), help: "/ - {session.seconds_per_adjustment}s") {
      state.add_time(now)
    }

    if ui.is_pressed(:char('-')) { state.take_time_off(now) }
  }

  if state.session.is_working() and ui.is_pressed(:char('s'), help: "cut") { state.cut(now) }
  can_list = not state.session.is_over() and not state.is_listing()
  if can_list and ui.is_pressed(:char('r'), help: "rounds") { state.open_list(now) }
}

fn list_keys(edit state: App, now: Now) {
  if ui.is_pressed(:up, help: "previous") { state.move_pick(-1, now) }
  if ui.is_pressed(:down, help: "next") { state.move_pick(1, now) }
  if ui.is_pressed(:char('d'), help: "drop") { state.mark_picked(:drop, now) }
  if ui.is_pressed(:char('p'), help: "prefer") { state.mark_picked(:prefer, now) }
  if ui.is_pressed(:char('u'), help: "unmark") { state.mark_picked(none, now) }
  if ui.is_pressed(:char('r'), help: "close") or ui.is_pressed(:escape, help: "close") {
    state.close_list()
  }
}
