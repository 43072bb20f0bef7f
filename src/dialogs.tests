// The dialogs that e, i and x open, which take every key and hold up play.
import random
import ./desk { Desk, clear, escape, left, right, up }
import ./generated { Match }
import ./samples { short_match, town }

test "play waits while a correction is being typed" {
  var desk = Desk(short_match)
  _ = desk.press("n e")
  expect desk.wait(1m).contains("Town 4/0")
  _ = desk.press(escape)
  expect desk.wait(2s).contains("Town 5/0")
}

test "play waits while a dialog says why there's nothing to correct" {
  var desk = Desk("innings: Town;4;1")
  _ = desk.press(" e")
  expect desk.wait(1m).contains("Town 0/0")
  _ = desk.press(each("\r", escape))
  expect desk.wait(2s).contains("Town 4/0")
}

test "typing after a refused e or x undoes nothing, and starts no play" {
  var desk = Desk("{town};4;1;bowled;innings: City;1")
  _ = desk.press("{right.repeat(3)}e{clear}6\r{right}{right}")
  opened = desk.press(each("e", "x"))
  expect desk.press("caught Reid") == opened and opened.contains("Only a ball or a bowler")

  screen = desk.press(each("\r", escape))
  expect not screen.contains("Only a ball") and screen.contains("Paused")
  expect screen.contains("Town 10/1") and screen.contains("City 0/0")
  expect desk.has_notes("{town};4;6;bowled;innings: City;1")
  expect desk.press("u").contains("Town 5/1")
  expect desk.has_notes("{town};4;1;bowled;innings: City;1")
}

test "e, i and x open a dialog even if nothing is shown, and u and q do nothing in it" {
  var desk = Desk.at_end("{town};4;1")
  before = desk.press("e{clear}6\rpp")
  opened = desk.press(each("e", "i", "x"))
  expect desk.press("uq") == opened and opened.contains("No line has been shown yet.")
  expect desk.has_notes("{town};4;6") and not desk.session.has_quit()
  expect desk.press(each("\r", escape)) == before
}

test "nothing that's typed after e, i or x is a command, and play waits" (seed: u64, typed: Text) {
  set_time_limit(120s)
  var rng = random.new(seed)
  size = if rng.below(4) == 0 { (rng.below(80), rng.below(24)) } else { (80, 24) }
  var desk = Desk(Match.eventful(seed).written(), size)
  desk.show_events(rng.below(20))

  // Leave a correction to undo, and go to any page, innings and line, and often to the first.
  _ = desk.press("iwd\r") + desk.press(escape)
  moves: List<Text> = [" ", left, right, up, "n", "p", "1", "2", "3", "v"]
  for _ in 0..rng.below(12) { _ = desk.press(moves[rng.below(moves.size)]) }
  _ = desk.press(["", "3{up.repeat(20)}", "p".repeat(8)][rng.below(3)])

  _ = desk.press(["e", "i", "x"][rng.below(3)])
  before = copy desk.state
  letters = typed.char_list().filter(key => not key.is_unsafe_to_print()).map(key => "{key}")
  for key in letters + moves + ["+", "-", "e", "i", "x", "u", "q", "\t", "u"] {
    _ = desk.press(key) + desk.wait(2s)
    expect App { ..desk.state, dialog: before.dialog, notice: before.notice } == before
    is_typing = before.dialog is some(:correction(_)) and desk.correction() is not none
    expect is_typing or desk.state.dialog == before.dialog
    expect not desk.session.has_quit()
  }

  _ = desk.press(escape) + desk.press("q")
  expect desk.session.has_quit()
}
