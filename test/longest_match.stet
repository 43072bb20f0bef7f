// Plays a match that's longer than any on record through the built program, PROGRAM, on a terminal
// of its own. Then it corrects the last ball, makes a hundred more corrections and undoes those,
// and checks the screen and the file.
import exec
import io
import net
import settings
import tasks
import extra/tui

// Plays the program's output on `screen`, which is a terminal emulator, until that shows `text`.
fn wait_for(terminal: net.Conn, edit screen: tui.Pane, text: Str) {
  while not screen.frame(0).text().contains(text) {
    output = tasks.limit_waits(30s, () => terminal.next()) catch _ { none }
    _ = screen.push(output else panic("it didn't show {text}, but {screen.frame(0).text()}"))
  }
}

// The longest Test had 5,447 balls, and four of these innings have 6,000.
fn innings(team: Str, last_ball: Str) -> Text {
  over = "bowler: Khan\n0\n1\n0\n0\n2\n0\n"

  // The striker is hurt in every third over, and whichever of three batters is off comes in.
  injury = "retired hurt\nbatter: No. 1\nbatter: No. 2\nbatter: No. 3\n"
  three_overs = over.replace("2\n", "2\n{injury}") + over + over
  "innings: {team}\nabsent: No. 11\n{three_overs.repeat(83)}0\n0\n0\n0\n0\n{last_ball}\n"
}

fn match_notes(last_ball: Str) -> Text {
  earlier = innings("Town", "0") + innings("City", "0") + innings("Town", "0")
  "two innings\n{earlier}{innings("City", last_ball)}"
}

fn main() {
  program = settings.program("PROGRAM") else panic("PROGRAM isn't set")
  options = exec.Start {
    input: :terminal,
    output: :terminal,
    rows: 24,
    columns: 80,
    input_permit: exec.any_input(),
  }

  io.save("match.txt", match_notes("0"))
  :started(child) = exec.start("{program} match.txt", options) else panic("it didn't start")
  terminal = Exec.stream(child, :input) else panic("it has no terminal")
  var screen = tui.Pane.new(80, 24, 0)
  wait_for(terminal, edit screen, "Press Space")
  for team in ["Town", "City", "Town", "City"] {
    terminal.add("n".repeat(251).bytes)
    wait_for(terminal, edit screen, "{team} 747/0   250.0 overs")
  }

  wait_for(terminal, edit screen, "Need 1 run to win")
  terminal.add("e\x154\r".bytes)
  wait_for(terminal, edit screen, "City won by 10 wickets")
  terminal.add("x\r{"iwd\r".repeat(99)}".bytes)
  wait_for(terminal, edit screen, "as the innings was over: 98 balls")
  terminal.add("u".repeat(100).bytes)
  wait_for(terminal, edit screen, `Undone: "4" is back.`)
  terminal.add("q".bytes)

  // Read to the end, since it can't end while the terminal's buffer is full.
  while tasks.limit_waits(30s, () => terminal.next()) is not none {}
  if not exec.wait_for_end(child) is :exited(0) { panic("it didn't end cleanly") }
  if io.read_text("match.txt") != match_notes("4") { panic("the correction wasn't saved") }
}
