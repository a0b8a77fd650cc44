// Puts the screen together, and says what each key does.
import extra/term_ui as ui
import extra/tui { Style }
import ./app { App, Now }
import ./board
import ./clock_face
import ./layout { Heights }
import ./round_list
import ./seconds
import ./session { Session }
import ./totals
import ./wording

// A new second is shown at most this late.
const refresh = 50ms

// This is one period, between the borders.
const min_plan_rows = 3

pub fn show(edit state: App, now: Now) {
  if ui.every("clock", refresh) { state.catch_up(now) }
  pause_on_suspend(edit state, now)

  ui.column(height: :fill, padding: (1, 0), () => {
    ui.with_size((columns, height) => show_parts(edit state, now, columns, height))
  })
}

fn show_parts(edit state: App, now: Now, columns: Size, height: Size) {
  var wanted = rows_wanted(state, columns, height)
  directions = clock_face.directions(state.session)
  groups = board.arrange(directions, columns, layout.board_limit(wanted, height))
  if groups is some(arranged) {
    wanted.moves = arranged.row_height
    wanted.more_moves = arranged.height - arranged.row_height
  }

  rows = layout.share(wanted, height)
  has_started = state.session.has_started()
  if rows.heading > 0 { heading(state, now) }
  if has_started { clock_face.show(state.session, rows) }
  if state.is_listing() {
    if rows.list_title > 0 { round_list.title() }

    // Before the start, the list takes the plan's place, and so any spare rows.
    length: ui.Length = if has_started { :fixed(rows.picked + rows.more_listed) } else { :fill }
    ui.with_size(height: length, (_, count) => round_list.show(state, columns, count))
  } else if not has_started {
    overview(state.session)
  }

  if groups is some(arranged) {
    second = if has_started { state.session.elapsed } else { ui.elapsed().seconds() }
    arranged.show(rows.moves + rows.more_moves, second)
  }

  if rows.finish > 0 { finish_status(state, columns) }
  if rows.totals > 0 { totals_line(state.session) }
  match state.prompt() {
    :closed => {
      if state.is_listing() { list_keys(edit state, now) }
      keys(edit state, now)

      // The help may only wrap into rows that are spare.
      ui.column(
        height: :at_most(rows.keys + rows.more_keys + height - rows.sum()),
        () => ui.key_help(),
      )
    }
    :quit => quit_prompt(edit state)
    :finish => finish_prompt(edit state, now, columns)
  }
}

// This is for all but the groups' board, whose size depends on what the rest leave.
fn rows_wanted(state: App, columns: Size, height: Size) -> Heights {
  class = state.session
  var wanted = if class.has_started() {
    Heights { ..clock_face.rows_wanted(class), totals: 1 }
  } else {
    Heights { main: if state.is_listing() { 0 } else { min_plan_rows } }
  }

  wanted.heading = 1
  has_status = state.finish_by is not none or not class.dropped.rounds.is_empty()
  if has_status and not class.is_over() { wanted.finish = 1 }
  if state.prompt() is :closed { wanted.keys = 1 } else { wanted.question = 1 }
  if state.prompt() is :finish and state.typing_problem is some(problem) {
    wanted.question += tui.wrap([tui.Run { text: problem.message }], columns).size
  }

  if state.is_listing() {
    wanted.picked = 1
    wanted.more_listed = round_list.rows_wanted(class, height) - 1
    wanted.list_title = 1
    wanted.more_keys = wanted.keys
  }

  wanted
}

// Nobody can follow a clock that Ctrl-Z has hidden, so that time mustn't count as work.
fn pause_on_suspend(edit state: App, now: Now) {
  ui.intercept_keys(event => {
    if event is :key(:char('z'), :ctrl) and state.session.has_started() {
      state.set_paused(true, now)
    }

    false
  })
}

fn heading(state: App, now: Now) {
  ui.row(gap: 2, () => {
    ui.label(state.session.plan.title, style: Style { bold: true }, width: :fill)
    ui.label("{seconds.format(state.session.time_left())} to go")
    ui.label(state.local_zone.format("%H:%M", now.wall), style: Style { dim: true })
  })
}

fn overview(class: Session) {
  ui.panel("Plan", padding: (1, 0), () => {
    ui.scroll_list("plan", class.plan.periods.size, index => {
      period = class.plan.periods[index]
      is_dropped = class.dropped.covers[index]
      style = Style { color: clock_face.color_of(period.kind), dim: is_dropped, strike: is_dropped }
      ui.row(gap: 2, style: style, () => {
        ui.label(period.timing(), align: :right, width: :fixed(14))
        ui.label(if is_dropped { "{period.name} (dropped)" } else { period.name })
        ui.label(period.rounds, style: Style { dim: true }, align: :right, width: :fill)
      })
    })
  })
}

// The finishing time, if there is one, what's dropped and how the class will end. If that's too
// wide, the count gives way.
fn finish_status(state: App, columns: Size) {
  count = state.session.dropped.count
  spare = state.time_to_spare()
  is_empty = state.session.time_left() == 0
  is_late = spare is some(margin) and margin < 0
  outlook: Text = match spare {
    _ if is_empty => " · nothing is left to run"
    some(left) if is_late => " · will end {seconds.format(-left)} late"
    some(left) => " · {seconds.format(left)} to spare"
    none => ""
  }

  counts: List<Text> = [
    "{count.with_noun("optional round", "optional rounds")} dropped",
    "{count} dropped",
  ]
  var wordings = counts.map(dropped => "{dropped}{outlook}")
  if state.finish_by is some(finish) {
    time = state.local_zone.format("%H:%M", finish)
    wordings = wordings.map(rest => "Finish by {time} · {rest}")
      + ["Finish by {time}{outlook}", "By {time}{outlook}"]
  }

  line = wording.first_that_fits(wordings, columns)
  ui.label(
    line,
    style: Style { color: if is_empty or is_late { :red } else { :yellow } },
    align: :center,
  )
}

fn totals_line(class: Session) {
  ui.label(totals.summary(class), style: Style { dim: true }, align: :center)
}

fn keys(edit state: App, now: Now) {
  is_running = state.session.current is not none
  if not state.session.has_started() {
    if ui.is_pressed(:char(' '), help: "start") { state.begin(now) }
  } else if is_running {
    is_paused = state.session.is_paused
    if ui.is_pressed(:char(' '), help: if is_paused { "resume" } else { "pause" }) {
      state.set_paused(not is_paused, now)
    }
  }

  if state.session.ends_on_key() and ui.is_pressed(:enter, help: "done") { state.end_early(now) }
  if not state.session.is_over() and ui.is_pressed(:char('f'), help: "finishing time") {
    state.ask_for_finish()
  }

  if ui.is_pressed(:char('q'), help: "quit") {
    if is_running { state.ask_to_quit() } else { ui.quit() }
  }

  if is_running {
    // These share the entry "+ / - 15s", since 80 columns have no room for one each.
    if ui.is_pressed(:char('+'), help: "/ - {session.seconds_per_adjustment}s") {
      state.add_time(now)
    }

    if ui.is_pressed(:char('-')) { state.take_time_off(now) }
  }

  if state.session.is_working() and ui.is_pressed(:char('s'), help: "cut") { state.cut(now) }
  can_list = not state.session.is_over() and not state.is_listing()
  if can_list and ui.is_pressed(:char('r'), help: "rounds") { state.open_list(now) }
}

fn list_keys(edit state: App, now: Now) {
  if ui.is_pressed(:up, help: "previous") { state.move_pick(-1, now) }
  if ui.is_pressed(:down, help: "next") { state.move_pick(1, now) }
  if ui.is_pressed(:char('d'), help: "drop") { state.mark_picked(:drop, now) }
  if ui.is_pressed(:char('p'), help: "prefer") { state.mark_picked(:prefer, now) }
  if ui.is_pressed(:char('u'), help: "unmark") { state.mark_picked(none, now) }
  if ui.is_pressed(:char('r'), help: "close") or ui.is_pressed(:escape, help: "close") {
    state.close_list()
  }
}

fn quit_prompt(edit state: App) {
  ui.label("End the class now? (y/n)", style: Style { color: :yellow, bold: true })
  if ui.is_pressed(:char('y')) { ui.quit() }
  if ui.is_pressed(:char('n')) or ui.is_pressed(:escape) { state.close_prompt() }
}

// This isn't a dialog, which would cover the digits while the class is reading them.
fn finish_prompt(edit state: App, now: Now, columns: Size) {
  if state.typing_problem is some(problem) { ui.text(problem.message, style: ui.theme().error) }
  ui.row(gap: 1, () => {
    ui.label(finish_question(columns), style: Style { color: :yellow, bold: true })
    if ui.text_input("finish", edit state.typed_time) { state.enter_finish(now) }
  })

  ui.autofocus("finish")
  if ui.is_pressed(:escape) { state.close_prompt() }
}

const finish_questions: List<Text> = [
  "Finish by (HH:MM, or blank for no limit):",
  "Finish by (HH:MM, or blank):",
]

// The question has to leave room for a gap, a time and the cursor.
fn finish_question(columns: Size) -> Text {
  wording.first_that_fits(finish_questions, columns - " 18:45 ".size)
}
