// The dialogs that e, i and x open, which take every key and hold up play.
import random
import ./app { App }
import ./desk { Desk, escape, left, right, up }
import ./generated { Match }

test "nothing that's typed after e, i or x is a command, and play waits" (seed: u64, typed: Text) {
  set_time_limit(120s)
  var rng = random.new(seed)
  size = if rng.below(4) == 0 { (rng.below(80), rng.below(24)) } else { (80, 24) }
  var desk = Desk(Match.eventful(seed).written(), size)
  desk.show_events(rng.below(20))

  // Leave a correction to undo, and go to any page, innings and line, and often to the first.
  _ = desk.press("iwd\r") + desk.press(escape)
  moves: List<Text> = [" ", left, right, up, "n", "p", "1", "2", "3", "v"]
  for _ in 0..rng.below(12) { _ = desk.press(moves[rng.below(moves.size)]) }
  _ = desk.press(["", "3{up.repeat(20)}", "p".repeat(8)][rng.below(3)])

  _ = desk.press(["e", "i", "x"][rng.below(3)])
  before = copy desk.state
  letters = typed.char_list().filter(key => not key.is_unsafe_to_print()).map(key => "{key}")
  for key in letters + moves + ["+", "-", "e", "i", "x", "u", "q", "\t", "u"] {
    _ = desk.press(key) + desk.wait(2s)
    expect App { ..desk.state, correction: before.correction, notice: before.notice } == before
    expect not desk.session.has_quit()
  }

  _ = desk.press(escape) + desk.press("q")
  expect desk.session.has_quit()
}
