// The layout of the screen, and what each key does.
import extra/term_ui as ui
import extra/tui { Style }
import ./app { App }
import ./dialogs
import ./look
import ./pages
import ./side_panel
import ./summary

const notice_time = 5s
const help = " Space play  ←→ ball  p n over  -+ pace  1-3 page  v innings  e correct  q quit"
const log_help = " Space play  ↑↓ select  e correct  i insert  x remove  v innings  q quit"

// This runs again after every key or timer, so change the state only inside a handler, such as
// `if ui.is_pressed(…)` or `if ui.every(…)`.
pub fn show(edit state: App) {
  title_bar(state)
  summary.show(state.replay.board)
  ui.row(height: :fill, () => {
    pages.show(edit state)
    side_panel.show(state.replay.board)
  })

  correction_keys(edit state)
  dialogs.show(edit state)
  status_line(edit state)
  replay_keys(edit state)
  if ui.is_pressed(:char('q')) { ui.quit() }

  // The timer is named after the position, so that each ball gets its full time on the screen.
  if state.is_playing
      and state.dialog is none
      and ui.every("after {state.replay.shown}", state.pace) {
    _ = state.next_ball()
  }
}

fn title_bar(state: App) {
  title = state.replay.board.game.title[..]
  ui.row(gap: 2, padding: (1, 0), style: Style { reverse: true }, () => {
    ui.label(if title.is_empty() { "Ball by Ball" } else { title }, look.strong, width: :fill)
    if state.saving is :failed { ui.label("Corrections not saved", look.alarm) }
    ui.label("{if state.is_playing { "Playing" } else { "Paused" }} · {state.pace} a ball")
  })
}

fn status_line(edit state: App) {
  notice = state.notice
    else return ui.label(if state.page is :balls { log_help } else { help }, look.muted)

  ui.styled_text([look.run(" {notice.text}", look.notable)], wraps: notice.wraps)
  if ui.after(notice.text, notice_time) { state.notice = none }
}

fn correction_keys(edit state: App) {
  if ui.is_pressed(:char('e')) { state.begin_correction(:correct) }
  if ui.is_pressed(:char('i')) { state.begin_correction(:insert) }
  if ui.is_pressed(:char('x')) { state.begin_correction(:remove) }
  if ui.is_pressed(:char('u')) { state.undo() }
}

fn replay_keys(edit state: App) {
  if ui.is_pressed(:char(' ')) {
    state.is_playing = not state.is_playing and state.next_ball()
  }

  if ui.is_pressed(:right) { _ = state.next_ball() }
  if ui.is_pressed(:left) { _ = state.previous_ball() }
  if ui.is_pressed(:char('n')) { state.next_over() }
  if ui.is_pressed(:char('p')) { state.previous_over() }
  if ui.is_pressed(:char('+')) or ui.is_pressed(:char('=')) { state.faster() }
  if ui.is_pressed(:char('-')) { state.slower() }
}
