// Runs the screen for a test, with no terminal.
import extra/term_ui as ui
import ./app { App }
import ./correction { Correction }
import ./samples
import ./view

pub const up = "\x1b[A"
pub const down = "\x1b[B"
pub const escape = "\x1b"

// Ctrl-U empties the dialog's input.
pub const clear = "\x15"
pub const left = "\x1b[D"
pub const right = "\x1b[C"

pub data Desk { state: App, session: ui.Session }

// `lines` has a semicolon between each line of notes and the next.
pub fn Desk.new(lines: Str, size: (Int, Int) = (80, 24)) -> Desk {
  Desk { state: App { replay: samples.replay_of(lines), pace: 2s }, session: ui.Session.new(size) }
}

// Types the keys, and returns what's then on the screen.
pub fn Desk.press(edit self, keys: Str) -> Text {
  @session.send_keys(keys)
  frame =
    @session.render((edit provider) => with ui.View = edit provider { view.show(edit @state) })
  frame.text()
}

pub fn Desk.wait(edit self, time: Duration) -> Text {
  @session.advance(time)
  @press("")
}

// Shows all of the notes.
pub fn Desk.at_end(lines: Str, size: (Int, Int) = (80, 24)) -> Desk {
  var desk = Desk(lines, size)
  while desk.state.next_ball() {}
  desk
}

// It's quicker than a key for each, as it draws nothing.
pub fn Desk.show_events(edit self, count: Int) {
  for _ in 0..count { _ = @state.next_ball() }
}

// Each page of each innings.
pub fn Desk.screens(edit self) -> List<Text> {
  var screens = List<Text>()
  for key in ["1", "2", "3", "v", "2", "1", "v"] { screens.push(@press(key)) }
  screens
}

// The correction that's in the dialog, if there is one.
pub fn Desk.correction(self) -> Correction? {
  if @state.dialog is some(:correction(correction)) { correction } else { none }
}

// Whether the notes, with any corrections, are now these.
pub fn Desk.has_notes(self, lines: Str) -> Bool {
  @state.replay.whole_text() == samples.text_of(lines)
}

// The screen once all of the notes have been shown, and then these keys typed.
pub fn screen_after(lines: Str, keys: Str = "") -> Text {
  var desk = Desk.at_end(lines)
  desk.press(keys)
}

// The rows of the main panel, without its border.
pub fn main_panel(screen: Str) -> List<Str> {
  screen.lines().filter_map(line => line.strip_prefix("│")?.cut_text("│").0)
}

pub fn bottom_row(screen: Str) -> Str { screen.lines()[23].trim() }

// Whether some row has these words in order, whatever the spacing.
pub fn has_row(screen: Str, row: Str) -> Bool {
  screen.lines().any(line => line.words().list().join(" ").contains(row))
}

// The screen has each of these, with each below the one before.
pub fn expect_rows(screen: Str, rows: [Str]) {
  var rest = screen.lines()[..]
  for row in rows {
    expect has_row(rest.join("\n"), row)
    rest = rest[(rest.find_where(line => has_row(line, row)) else 0) + 1..]
  }
}
