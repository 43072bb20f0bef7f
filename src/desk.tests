// Runs the screen for a test, with no terminal.
import extra/term_ui as ui
import ./app { App }
import ./notes
import ./replay { Replay }
import ./view

pub const up = "\x1b[A"
pub const down = "\x1b[B"
pub const escape = "\x1b"

// Ctrl-U empties the dialog's input.
pub const clear = "\x15"
pub const left = "\x1b[D"
pub const right = "\x1b[C"

pub data Desk { state: App, session: ui.Session }

// `lines` has a semicolon between each line of notes and the next.
pub fn Desk.new(lines: Str, size: (Int, Int) = (80, 24)) -> Desk {
  replay = Replay.new(notes.parse(lines.replace(";", "\n")))
  Desk { state: App { replay, pace: 2s }, session: ui.Session.new(size) }
}

// Types the keys, and returns what's then on the screen.
pub fn Desk.press(edit self, keys: Str) -> Text {
  @session.send_keys(keys)
  frame =
    @session.render((edit provider) => with ui.View = edit provider { view.show(edit @state) })
  frame.text()
}

pub fn Desk.wait(edit self, time: Duration) -> Text {
  @session.advance(time)
  @press("")
}

// Shows all of the notes.
pub fn Desk.at_end(lines: Str, size: (Int, Int) = (80, 24)) -> Desk {
  var desk = Desk(lines, size)
  while desk.state.next_ball() {}
  desk
}

// Whether some row has these words in order, whatever the spacing.
pub fn has_row(screen: Str, row: Str) -> Bool {
  screen.lines().any(line => line.words().list().join(" ").contains(row))
}

pub fn screen_after(lines: Str) -> Text {
  var desk = Desk.at_end(lines)
  desk.press("")
}
