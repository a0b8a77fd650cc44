// The parts of the screen that are always there, and what each key does.
import extra/term_ui as ui
import extra/tui { Style }
import ./app { App, Now }
import ./board
import ./clock_face
import ./seconds
import ./session { Session }

// A new second is shown at most this late.
const refresh = 50ms

pub fn show(edit state: App, now: Now) {
  if ui.every("clock", refresh) { state.catch_up(now) }
  pause_on_suspend(edit state, now)

  ui.column(height: :fill, padding: (1, 0), () => {
    heading(state, now)
    if state.session.has_started() {
      clock_face.show(state.session)
    } else {
      overview(state.session)
    }

    finish_status(state)
    totals(state.session)
    match state.prompt {
      :closed => keys(edit state, now)
      :quit => quit_prompt(edit state)
      :finish => finish_prompt(edit state, now)
    }
  })
}

// Nobody can follow a clock that Ctrl-Z has hidden, so that time mustn't count as work.
fn pause_on_suspend(edit state: App, now: Now) {
  ui.intercept_keys(event => {
    if event is :key(:char('z'), :ctrl) and state.session.has_started() {
      state.set_paused(true, now)
    }

    false
  })
}

fn heading(state: App, now: Now) {
  ui.row(gap: 2, () => {
    ui.label(state.session.plan.title, style: Style { bold: true }, width: :fill)
    ui.label("{seconds.format(state.session.time_left())} to go")
    ui.label(state.local_zone.format("%H:%M", now.wall), style: Style { dim: true })
  })
}

fn overview(class: Session) {
  ui.with_size((columns, rows) => {
    plan_list(class)
    if board.arrange(clock_face.first_stations(class), columns, max(rows * 2 / 5, 1))
        is some(groups) {
      groups.show(groups.height, ui.elapsed().seconds())
    }
  })
}

fn plan_list(class: Session) {
  ui.panel("Plan", padding: (1, 0), () => {
    ui.scroll_list("plan", class.plan.periods.size, index => {
      period = class.plan.periods[index]
      is_dropped = class.is_dropped[index]
      style = Style { color: clock_face.color_of(period.kind), dim: is_dropped, strike: is_dropped }
      ui.row(gap: 2, style: style, () => {
        ui.label(period.timing(), align: :right, width: :fixed(14))
        ui.label(if is_dropped { "{period.name} (dropped)" } else { period.name })
        ui.label(period.rounds, style: Style { dim: true }, align: :right, width: :fill)
      })
    })
  })
}

fn finish_status(state: App) {
  finish = state.finish_by else return
  spare = state.time_to_spare() else return
  if state.session.is_over() { return }

  dropped = state.session.dropped.size.with_noun("optional round", "optional rounds")
  is_empty = state.session.time_left() == 0
  outlook: Text = match spare {
    _ if is_empty => "nothing is left to run"
    _ if spare < 0 => "will end {seconds.format(-spare)} late"
    else => "{seconds.format(spare)} to spare"
  }

  ui.label(
    "Finish by {state.local_zone.format("%H:%M", finish)} · {dropped} dropped · {outlook}",
    style: Style { color: if is_empty or spare < 0 { :red } else { :yellow } },
    align: :center,
  )
}

fn totals(class: Session) {
  if class.has_started() {
    ui.label(class.summary(), style: Style { dim: true }, align: :center)
  }
}

fn keys(edit state: App, now: Now) {
  is_running = state.session.current is not none
  if not state.session.has_started() {
    if ui.is_pressed(:char(' '), help: "start") { state.begin(now) }
  } else if is_running {
    is_paused = state.session.is_paused
    if ui.is_pressed(:char(' '), help: if is_paused { "resume" } else { "pause" }) {
      state.set_paused(not is_paused, now)
    }
  }

  if state.session.ends_on_key() and ui.is_pressed(:enter, help: "done") { state.end_early(now) }
  if not state.session.is_over() and ui.is_pressed(:char('f'), help: "finishing time") {
    state.ask_for_finish()
  }

  if ui.is_pressed(:char('q'), help: "quit") {
    if is_running { state.prompt = :quit } else { ui.quit() }
  }

  ui.key_help()
}

fn quit_prompt(edit state: App) {
  ui.label("End the class now? (y/n)", style: Style { color: :yellow, bold: true })
  if ui.is_pressed(:char('y')) { ui.quit() }
  if ui.is_pressed(:char('n')) or ui.is_pressed(:escape) { state.prompt = :closed }
}

// This isn't a dialog, which would cover the digits while the class is reading them.
fn finish_prompt(edit state: App, now: Now) {
  if state.typing_problem is some(problem) { ui.label(problem.message, style: ui.theme().error) }
  ui.row(gap: 1, () => {
    ui.label("Finish by (HH:MM, or blank for no limit):", style: Style {
      color: :yellow,
      bold: true,
    })

    if ui.text_input("finish", edit state.typed_time) { state.enter_finish(now) }
  })

  ui.autofocus("finish")
  if ui.is_pressed(:escape) { state.prompt = :closed }
}
