// Undoing corrections, as the commentator sees it. main.tests has what's then saved.
import random
import ./desk { Desk, bottom_row, clear, down, escape, has_row, left, right, up }
import ./generated { Match }
import ./samples { city, town }
import ./steps { Step }

test "u undoes a correction, on any page, and then there's nothing to undo" {
  var desk = Desk.at_end("{town};4;1;2")
  corrected = desk.press("3{up}e{clear}6\r")
  expect corrected.contains("Town 12/0") and bottom_row(corrected) == "Corrected. Press u to undo."

  screen = desk.press("{each("1", "2", "3")}u")
  expect has_row(screen, "Town 7/0 0.3 overs") and desk.has_notes("{town};4;1;2")
  expect screen.contains("Ames 5 (2)") and screen.contains("Bell 2 (1)")
  expect bottom_row(screen) == `Undone: "6" is "1" again.`

  desk.state.saving = :saved
  before = copy desk.state
  expect bottom_row(desk.press("u")) == "Nothing to undo."
  expect desk.state.replay == before.replay and desk.state.saving is :saved
}

test "each u undoes the correction before" {
  var desk = Desk.at_end("{town};4;1;2")
  _ = desk.press("3{up}{up}iwd\r") + desk.press("{down}{down}x\r")
  expect has_row(desk.press("{up}{up}e{clear}0\r"), "Town 2/0 0.2 overs")
  for (score, message) in [
    ("Town 6/0 0.2 overs", `Undone: "0" is "4" again.`),
    ("Town 8/0 0.3 overs", `Undone: "2" is back.`),
    ("Town 7/0 0.3 overs", `Undone: "wd" is taken out.`),
  ] {
    screen = desk.press("u")
    expect has_row(screen, score) and bottom_row(screen) == message
  }

  expect desk.has_notes("{town};4;1;2")
}

test "the replay stays where it is, and keeps playing if it was" {
  is_playing = each(false, true)
  var desk = Desk("{town};4;1;2;3")
  _ = desk.press("{right}{right}e{clear}bowled\r")
  before = desk.press(right + if is_playing { " " } else { right })
  expect has_row(before, "Town 3/1 0.3 overs") and before.contains("is out")

  screen = desk.press("u")
  expect has_row(screen, "Town 7/0 0.3 overs") and has_row(screen, "To bat: Cole")
  expect not screen.contains("is out")
  expect desk.wait(2s).contains(if is_playing { "Town 10/0" } else { "Town 7/0" })
  expect desk.press(right).contains("Town 10/0")
}

test "an undo in another innings changes the result" {
  var desk = Desk.at_end("{city};{town};4;2;1")
  expect desk.press("3v{up}e{clear}6 nb\r").contains("Need 1 run to win")
  screen = desk.press("v2u")
  expect screen.contains("Town won by 3 wickets") and has_row(screen, "1 Ames & Bell")
  expect bottom_row(screen) == `Undone: "6 nb" is "6" again.`
}

test "u undoes nothing in a dialog, and a refused or canceled correction doesn't count" {
  var desk = Desk.at_end("{town};bowled;batter: Dean;1")
  expect desk.press("3{up}x\r").contains("Cole 1 (1)")
  refused = desk.press("1eu\r")
  expect refused.contains(`"1u" isn't runs`) and refused.contains("Cole 1 (1)")
  _ = desk.press(escape)
  expect desk.press("xu").contains("Cole 1 (1)")
  _ = desk.press(escape)

  screen = desk.press("u")
  expect screen.contains("Dean 1 (1)") and bottom_row(screen) == `Undone: "batter: Dean" is back.`
  expect bottom_row(desk.press("u")) == "Nothing to undo."
}

test "the message about balls that aren't counted doesn't mention u" {
  var desk = Desk.at_end("innings: Town = Ames, Bell;4;1")
  screen = desk.press("3{up}e{clear}bowled\r")
  expect bottom_row(screen) == "Corrected. Not counted, as the innings was over: 1 ball."
  expect has_row(desk.press("u"), "Town 5/0 0.2 overs")
}

test "an undo puts a comment back as it was, and doesn't show it" {
  lines = "{town}; 4  # bowled next ball\r;bowled"
  (keys, message) = each(
    ("e{clear}6 # checked\r", `Undone: "6" is "4" again.`),
    ("e\r", `Undone: "4" is "4" again.`),
    ("iwd # checked\r", `Undone: "wd" is taken out.`),
    ("x\r", `Undone: "4" is back.`),
  )

  var desk = Desk(lines)
  expect bottom_row(desk.press("{right}{right}{keys}u")) == message and desk.has_notes(lines)
}

test "an undo's message that's too long for an injury keeps the word hurt" {
  var desk = Desk.at_end("{town};1 nb pen retired hurt")
  screen = desk.press("e{clear}1 run out non-striker crossed Sivaramakrishnan\ru")
  expect screen.words().list().join(" ").ends_with(`is "1 nb pen retired hurt" again.`)
}

test "an undo doesn't give away a line that the replay has gone back past" {
  lines = "{town};4;1;bowled;batter: Dean"
  var desk = Desk.at_end(lines), plain = Desk(lines)
  _ = desk.press("3{each("", down)}{each("e{clear}6", "iwd", "x")}\r1")
  while not has_row(desk.press(left), "Town 4/0 0.1 overs") {}

  screen = desk.press("u")
  expect bottom_row(screen) == "Undone: a correction further on in the notes."
  expect screen.lines()[..23] == plain.press(right + right).lines()[..23] and desk.has_notes(lines)
}

test "stepping back takes an undo's message away with its ball" {
  var desk = Desk.at_end("{town};4;bowled")
  expect bottom_row(desk.press("x\ru")) == `Undone: "bowled" is back.`
  expect not desk.press(each(left, "p")).contains("bowled")
}

test "a correction's message outlasts a step either way, and an undo's only a step forward" {
  var desk = Desk("{town};4;1;2;3")
  _ = desk.press("{right.repeat(4)}e{clear}6\r")
  for key in [left, right] {
    expect bottom_row(desk.press(key)) == "Corrected. Press u to undo."
  }

  undone = `Undone: "6" is "2" again.`
  expect bottom_row(desk.press("u")) == undone
  forward = desk.press(right)
  expect bottom_row(forward) == undone and forward.contains("Town 10/0")
  back = desk.press(left)
  expect bottom_row(back).starts_with("Space play") and back.contains("Town 7/0")
}

test "an undo's message that's too long keeps hurt in a name too, and is otherwise cut" {
  (fielder, ending) = each(("Hurtado", `Hurtado" again.`), ("Hartado", "…"))
  var desk = Desk.at_end("{town};caught {fielder}")
  screen = desk.press("e{clear}1 run out non-striker crossed Sivaramakrishnan\ru")
  expect screen.words().list().join(" ").ends_with(ending)
}

test "a removed ball comes back as shown if the ball before it is" {
  var desk = Desk.at_end("{town};4;1;2")
  expect has_row(desk.press("3{up}x\r{left}"), "Town 4/0 0.1 overs")
  expect has_row(desk.press("u"), "Town 5/0 0.2 overs")
  expect has_row(desk.press(right), "Town 7/0 0.3 overs")
}

test "the selection stays on its ball, or goes to the one before if that's taken out" {
  (keys, selected) = each((up, "4"), ("", "4"), (down, "1"), (down + down, "2"))
  var desk = Desk.at_end("{town};4;1;2;3")
  _ = desk.press("3{up.repeat(3)}iwd\r{keys}ue")
  expect desk.correction()?.typed == selected
}

// The model keeps a whole copy of the notes from before each correction.
test "each undo brings back the notes from before a correction" (seed: u64, steps: List<Step>) {
  set_time_limit(120s)
  var rng = random.new(seed), earlier = List<Text>()
  ending = if rng.below(2) == 0 { "\n" } else { "  # seen\r\n " }
  opened = Match.eventful(seed).written().replace(";", ending)
  var desk = Desk(opened)
  desk.show_events(rng.below(20))
  for step in steps {
    for key in step.strokes() {
      (before, was_open) = (desk.state.replay.whole_text(), desk.correction() is not none)
      _ = desk.press(key)
      if key == "\r" and was_open and desk.correction() is none {
        earlier.push(before)
      } else {
        undone = if key == "u" and step is :undo { earlier.pop() } else { none }
        expect desk.state.replay.whole_text() == (undone else before)
      }
    }
  }

  for text in reverse earlier {
    expect desk.press("u").contains("Undone: ") and desk.state.replay.whole_text() == text
    _ = desk.press([left, right, "p", "v"][rng.below(4)])
  }

  expect desk.press("u").contains("Nothing to undo.") and desk.state.replay.whole_text() == opened
}
