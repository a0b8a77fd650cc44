// Puts the screen together. Each part says how many rows it wants, layout.stet shares them out, and
// the parts are then drawn from the top down.
import extra/term_ui as ui
import extra/tui { Style }
import ./app { App, Now }
import ./board { Board }
import ./clock_face
import ./finish_line
import ./keys
import ./layout { Heights }
import ./questions
import ./round_list
import ./seconds
import ./session { Session }
import ./totals

// A new second is shown at most this late.
const refresh = 50ms

// This is one period, between the borders.
const min_plan_rows = 3

// If the latest save failed, `save_failure` says why.
pub fn show(edit state: App, now: Now, save_failure: Text? = none) {
  if ui.every("clock", refresh) { state.catch_up(now) }
  keys.pause_on_suspend(edit state, now)

  ui.column(height: :fill, padding: (1, 0), () => ui.with_size((columns, height) => {
    (rows, groups) = share_rows(state, columns, height)
    show_class(state, now, columns, rows, groups)
    match state.prompt() {
      :closed => {
        keys.handle(edit state, now)
        help(rows, height)
      }
      :quit => questions.show_quit(edit state)
      :finish => questions.show_finish(edit state, now, columns)
    }
  }))

  // This is outside the column, so it has its row before the others are shared out.
  if save_failure is some(reason) { ui.label("Not saved: {reason}", style: ui.theme().error) }
}

// The groups' board is arranged last, since its size depends on what the other parts leave.
fn share_rows(state: App, columns: Size, height: Size) -> (Heights, Board?) {
  var wanted = rows_wanted(state, columns, height)
  directions = clock_face.directions(state.session)
  groups = board.arrange(directions, columns, layout.board_limit(wanted, height))
  if groups is some(arranged) {
    wanted.moves = arranged.row_height
    wanted.more_moves = arranged.height - arranged.row_height
  }

  (layout.share(wanted, height), groups)
}

// This is for all but the groups' board.
fn rows_wanted(state: App, columns: Size, height: Size) -> Heights {
  class = state.session
  var wanted = if class.has_started() {
    Heights { ..clock_face.rows_wanted(class), totals: 1 }
  } else {
    Heights { main: if state.is_listing() { 0 } else { min_plan_rows } }
  }

  wanted.heading = 1
  wanted.finish = finish_line.rows_wanted(state)
  wanted.question = questions.rows_wanted(state, columns)
  if state.prompt() is :closed { wanted.keys = 1 }
  if state.is_listing() {
    wanted.picked = 1
    wanted.more_listed = round_list.rows_wanted(class, height) - 1
    wanted.list_title = 1
    wanted.more_keys = wanted.keys
  }

  wanted
}

// Draws all that's above the help or the question.
fn show_class(state: App, now: Now, columns: Size, rows: Heights, groups: Board?) {
  class = state.session
  has_started = class.has_started()
  if rows.heading > 0 { heading(state, now) }
  if has_started { clock_face.show(class, rows) }
  if state.is_listing() {
    if rows.list_title > 0 { round_list.title() }

    // Before the start, the list takes the plan's place, and so any spare rows.
    length: ui.Length = if has_started { :fixed(rows.picked + rows.more_listed) } else { :fill }
    ui.with_size(height: length, (_, count) => round_list.show(state, columns, count))
  } else if not has_started {
    overview(class)
  }

  if groups is some(arranged) {
    second = if has_started { class.elapsed } else { ui.elapsed().seconds() }
    arranged.show(rows.moves + rows.more_moves, second)
  }

  if rows.finish > 0 { finish_line.show(state, columns) }
  if rows.totals > 0 {
    ui.label(totals.summary(class), style: Style { dim: true }, align: :center)
  }
}

fn heading(state: App, now: Now) {
  ui.row(gap: 2, () => {
    ui.label(state.session.plan.title, style: Style { bold: true }, width: :fill)
    ui.label("{seconds.format(state.session.time_left())} to go")
    ui.label(state.local_zone.format("%H:%M", now.wall), style: Style { dim: true })
  })
}

fn overview(class: Session) {
  ui.panel("Plan", padding: (1, 0), () => {
    ui.scroll_list("plan", class.plan.periods.size, index => {
      period = class.plan.periods[index]
      is_dropped = class.dropped.covers[index]
      style = Style { color: clock_face.color_of(period.kind), dim: is_dropped, strike: is_dropped }
      ui.row(gap: 2, style: style, () => {
        ui.label(period.timing(), align: :right, width: :fixed(14))
        ui.label(if is_dropped { "{period.name} (dropped)" } else { period.name })
        ui.label(period.rounds, style: Style { dim: true }, align: :right, width: :fill)
      })
    })
  })
}

// The help may only wrap into rows that are spare.
fn help(rows: Heights, height: Size) {
  spare = height - rows.sum()
  ui.column(height: :at_most(rows.keys + rows.more_keys + spare), () => ui.key_help())
}
