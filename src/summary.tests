import ./desk { Desk, clear, has_row, right, screen_after }
import ./samples { short_match, town }

test "the summary has the batters, the stand, the bowler and the over" {
  var desk = Desk(short_match)
  screen = desk.press(right.repeat(4))
  expect screen.contains("Town 6/0   0.2 of 2 overs   Run rate 18.00")
  expect screen.contains("▸ Bell 0 (0)   Ames 5 (2)   Stand 6 (2)   Khan 0.2-0-6-0")
  expect screen.contains("This over  4 1 wd    Khan to Bell: wide")
}

test "a chase has its required rate, and then its result" {
  var desk = Desk(short_match)
  expect desk.press("nnnn").contains("Need 16 from 12 balls   Required rate 8.00")
  expect desk.press(right + right).contains("Need 10 from 11 balls   Required rate 5.45")
  expect desk.press(" ").contains("Playing") and desk.wait(2s).contains("City won by 2 wickets")
  expect desk.wait(2s).contains("end of the notes") and desk.press("").contains("Paused")
  expect desk.wait(5s).contains("q quit")
}

// Town have made 24, and City are 12/0 after the first of their two overs.
const half_a_chase = """
  overs: 2;innings: Town = Ames, Bell, Cole{";2".repeat(12)}
  innings: City = Lowe, Moss, Nair{";2".repeat(6)}
  """

// It's at the top of the screen, and in the side panel.
fn has_result(screen: Str, result: Str) -> Bool {
  screen.lines()[2].trim() == result and screen.contains("│ {result}.")
}

test "a side that a revised target puts ahead wins by runs" {
  revision = each("overs: 1;target: 10", "target: 10;overs: 1", "target: 10")
  var desk = Desk.at_end("{half_a_chase};{revision}")
  expect has_result(desk.press(""), "City won by 3 runs")
  expect has_result(desk.press("e{clear}0\r"), "City won by 1 run")
}

test "a chase that rain has ended is won, tied or lost by its revised target" {
  (target, result) = each((12, "City won by 1 run"), (13, "Match tied"), (15, "Town won by 2 runs"))
  expect has_result(screen_after("{half_a_chase};overs: 1;target: {target}"), result)
}

test "a side that reaches a revised target on a later ball wins by wickets" {
  expect has_result(screen_after("{half_a_chase};target: 14;2"), "City won by 2 wickets")
}

test "a match of two innings each has a lead, and may be drawn" {
  var desk = Desk("two innings; innings: Town; 4; innings: City; 1; 6; end")
  expect desk.press(right.repeat(4)).contains("City trail by 3 runs")
  expect desk.press(right).contains("City lead by 3 runs")
  expect desk.press(right).contains("Match drawn")
}

test "level scores are called level, and leave a target of one more than the next innings" {
  pair = "innings: Town = Ames, Bell"
  level = "two innings;{pair};4;bowled;innings: City = Lowe, Moss;4"
  expect screen_after(level).lines()[2].trim() == "The scores are level"
  expect screen_after("{level};bowled").lines()[2].trim()
    == "End of the innings. The scores are level"

  chase = screen_after("{level};bowled;{pair};6;innings: City = Lowe, Moss")
  expect chase.lines()[2].trim() == "Need 7 runs to win"
  expect chase.lines()[1].ends_with("Town 6/0, City 4 all out, Town 4 all out")
}

test "4wd changes ends, and 2nb doesn't" {
  wides = screen_after("{town};4wd")
  expect has_row(wides, "Town 4/0 0.0 overs") and has_row(wides, "▸ Bell 0 (0) Ames 0 (0)")
  no_ball = screen_after("{town};2nb")
  expect has_row(no_ball, "Town 2/0 0.0 overs") and has_row(no_ball, "▸ Ames 0 (1) Bell 0 (0)")
}
