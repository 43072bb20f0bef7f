// Correcting, inserting and removing lines, as the commentator sees it.
import random
import ./board { Board }
import ./desk { Desk, clear, escape, has_row, left, right, up }
import ./generated { Ball, Match, match_of }
import ./samples { short_match, town }
import ./steps { Step }

test "e corrects the latest ball" {
  var desk = Desk(short_match)
  expect desk.press("nne").contains("Correct this line")
  expect desk.press("{clear}6\r").contains("Town 14/0   1.0")
}

test "correcting an earlier ball changes who scored the later runs" {
  var desk = Desk(short_match)
  screen = desk.press("3nn{up.repeat(5)}e{clear}2\r")
  expect screen.contains("▸ Bell 0 (0)   Ames 8 (6)") and has_row(screen, "0.5 9/0 Ames: 2 runs")
}

test "correcting the first innings during the chase moves the target" {
  var desk = Desk(short_match)
  expect desk.press("3nnnn{right}").contains("Need 15 from 11 balls")
  expect desk.press("v{up}e{clear}4\r").contains("Need 13 from 11 balls")
}

test "a ball can be inserted or removed" {
  var desk = Desk(short_match)
  expect desk.press("3ni2 nb\r").contains("Town 3/0   0.0")
  expect desk.press("{right}{right}").contains("Town 8/0   0.2")
  expect desk.press("{up}x\r").contains("Town 4/0   0.1")
  expect desk.state.replay.whole_text().contains("Khan\n2 nb\n# removed:  4\n")
}

fn Desk.line(self, at: Size) -> Text { @state.replay.whole_text().lines()[at] }

test "a correction hides the line's comment, and keeps it" {
  var desk = Desk("{town};4  # bowled next ball;bowled")
  screen = desk.press("{right}{right}e")
  expect desk.correction()?.typed == "4" and not screen.contains("next ball")
  expect desk.press("{clear}6\r").contains("Town 6/0") and desk.line(2) == "6  # bowled next ball"

  _ = desk.press("e{clear}2 # checked\r")
  expect desk.line(2) == "2 # checked  # bowled next ball"
  expect not desk.press("e").contains("#") and desk.correction()?.typed == "2"
}

test "balls that a correction leaves after the innings are marked, and can count again" {
  var desk = Desk(short_match)
  screen = desk.press("3nnn{up}e{clear}lbw\r")
  expect screen.contains("Town 8 all out") and screen.contains("as the innings was over: 1 ball.")
  expect has_row(screen, "not counted 1 run, OUT")
  expect desk.press("e{clear}6\r").contains("Town 15 all out")
}

test "a correction that's refused or canceled changes nothing" {
  var desk = Desk(short_match)
  expect desk.press("3n{up}e").contains("Only a ball or a bowler")
  _ = desk.press(escape)
  before = desk.state.replay.whole_text()
  expect desk.press("1ne{clear}four\r").contains("isn't runs")
  expect desk.press("{clear}{each("", "end", "innings: Other")}\r").contains("give a ball")
  _ = desk.press(escape) + desk.press("x")
  expect not desk.press(escape).contains("Esc cancel") and desk.state.replay.whole_text() == before
}

// The lines that no correction may touch.
fn fixed_lines(desk: Desk) -> List<Text> {
  lines = notes.parse(desk.state.replay.whole_text())
  lines
    .filter(line => line.entry is not :ball(_) | :bowler(_) | :batter(_) | :absent(_))
    .filter(line => not line.text.contains("removed"))
    .map(line => line.text)
}

fn expect_same_on_reopening(edit desk: Desk, steps: [Step]) {
  fixed = fixed_lines(desk)
  for step in steps {
    _ = desk.press("3{step.keys()}")
    _ = desk.press(escape)
    replay = desk.state.replay
    reopened = notes.parse(replay.whole_text())
    expect Frozen.of(Board.of(reopened[..replay.shown])) == replay.board
    expect fixed_lines(desk) == fixed
  }
}

test "after any corrections, the saved notes give the same board" (
  first: List<Ball>,
  second: List<Ball>,
  steps: List<Step>,
) {
  set_time_limit(120s)
  var desk = Desk(match_of(first, second))
  _ = desk.press("nn")
  expect_same_on_reopening(edit desk, steps)
}

test "after corrections to a match with every kind of line, the saved notes give the same board" (
  played: Match,
  shown: u8,
  steps: List<Step>,
) {
  set_time_limit(120s)
  var desk = Desk(played.written())
  desk.show_events(Int(shown))
  expect_same_on_reopening(edit desk, steps)
}

const every_key: List<Text> = [
  " ",
  left,
  right,
  up,
  "n",
  "p",
  "1",
  "2",
  "3",
  "v",
  "e",
  "i",
  "x",
  "u",
  "\r",
  escape,
  clear,
  "#",
]

test "no keys in any order break the screen or the notes" (played: Match, seed: u64) {
  set_time_limit(120s)
  var desk = Desk(played.written()), rng = random.new(seed)
  fixed = fixed_lines(desk)
  for _ in 0..30 {
    _ = desk.press(every_key[rng.below(every_key.size)]) + desk.wait(1s)
  }

  expect fixed_lines(desk) == fixed
}
