import ./desk { Desk, has_row, left }
import ./samples { short_match }

test "balls are played at the chosen pace, until the pause" {
  var desk = Desk(short_match)
  expect desk.press("").contains("Cup final") and desk.press("").contains("Paused · 2s a ball")
  expect desk.press(" ").contains("Town 0/0")
  expect desk.wait(1999ms).contains("Town 0/0") and desk.wait(1ms).contains("Town 4/0")
  expect desk.press("+").contains("Playing · 1s a ball")
  expect desk.wait(1s).contains("Town 5/0")
  expect desk.press(" ").contains("Paused") and desk.wait(1h).contains("Town 5/0")
}

test "the pace stops at each end of its range" {
  var desk = Desk(short_match)
  expect desk.press("+".repeat(20)).contains("100ms a ball")
  expect desk.press("-".repeat(20)).contains("40s a ball")
}

test "keys move by a ball or an over" {
  var desk = Desk(short_match)
  expect desk.press("nn").contains("Town 8/0   1.0") and desk.press("").contains("On course for 16")
  expect desk.press("n").contains("Town 15 all out   1.3")
  expect desk.press(left).contains("Town 14/1   1.2")
  expect desk.press("p").contains("Town 8/0   1.0")
  expect desk.press("pppp").contains("Press Space")
}

test "a screen of any size can be drawn" (columns: u8, rows: u8) {
  var desk = Desk(short_match, (Int(columns), Int(rows)))
  _ = desk.press("nnnnn") + desk.press("2v") + desk.press("3e")
}

test "v goes to an earlier innings, and back" {
  var desk = Desk(short_match)
  expect has_row(desk.press("nnnn"), "Khan not out")
  expect has_row(desk.press("v"), "Cole run out")
  expect has_row(desk.press("v"), "Khan not out")
  expect desk.press("vpppp").contains("Press Space")
}
