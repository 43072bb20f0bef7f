// Correcting, inserting and removing lines, as the commentator sees it.
import random
import ./board { Board }
import ./desk { Desk, clear, escape, left, right, up }
import ./generated { Ball, Match, match_of }
import ./steps { Step }

// The lines that no correction may touch.
fn fixed_lines(desk: Desk) -> List<Text> {
  lines = notes.parse(desk.state.replay.whole_text())
  lines
    .filter(line => line.entry is not :ball(_) | :bowler(_) | :batter(_) | :absent(_))
    .filter(line => not line.text.contains("removed"))
    .map(line => line.text)
}

fn expect_same_on_reopening(edit desk: Desk, steps: [Step]) {
  fixed = fixed_lines(desk)
  for step in steps {
    _ = desk.press("3{step.keys()}")
    _ = desk.press(escape)
    replay = desk.state.replay
    reopened = notes.parse(replay.whole_text())
    expect Frozen.of(Board.of(reopened[..replay.shown])) == replay.board
    expect fixed_lines(desk) == fixed
  }
}

test "after any corrections, the saved notes give the same board" (
  first: List<Ball>,
  second: List<Ball>,
  steps: List<Step>,
) {
  set_time_limit(120s)
  var desk = Desk(match_of(first, second))
  _ = desk.press("nn")
  expect_same_on_reopening(edit desk, steps)
}

test "so they do with every kind of line" (played: Match, shown: u8, steps: List<Step>) {
  set_time_limit(120s)
  var desk = Desk(played.written())
  desk.show_events(Int(shown))
  expect_same_on_reopening(edit desk, steps)
}

const every_key: List<Text> = [
  " ",
  left,
  right,
  up,
  "n",
  "p",
  "1",
  "2",
  "3",
  "v",
  "e",
  "i",
  "x",
  "u",
  "\r",
  escape,
  clear,
  "#",
]

test "no keys in any order break the screen or the notes" (played: Match, seed: u64) {
  set_time_limit(120s)
  var desk = Desk(played.written()), rng = random.new(seed)
  fixed = fixed_lines(desk)
  for _ in 0..30 {
    _ = desk.press(every_key[rng.below(every_key.size)]) + desk.wait(1s)
  }

  expect fixed_lines(desk) == fixed
}
