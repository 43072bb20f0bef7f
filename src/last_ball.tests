// A wicket or an injury on the ball that uses up the overs, as the commentator sees it.
import ./desk { Desk, clear, has_row, screen_after, up }
import ./samples { town }

const five_balls = "1;1;1;1;4"

test "nobody comes in after a wicket on the last ball, and no partnership begins" {
  var desk = Desk.at_end("overs: 1;{town};{five_balls};bowled")
  screen = desk.press("")
  for row in ["Town 8/1", "Ames b Khan 6 4", "Bell not out 2 2", "To bat: Cole, Dean"] {
    expect has_row(screen, row)
  }

  expect not screen.contains("all out") and screen.count("Cole") == 1
  expect screen.lines()[3].trim() == "▸ Bell 2 (2)   Stand 8 (6)   Khan 1.0-0-8-1"
  stands = desk.press("2")
  expect has_row(stands, "1 Ames & Bell 8 6 8/1") and stands.count(" & ") == 1
}

test "the next batter comes in if a correction leaves a ball to bowl, until that's undone" {
  var desk = Desk.at_end("overs: 1;{town};{five_balls};bowled")
  screen = desk.press("3{up}e{clear}wd\r1")
  for row in ["Town 5/1 0.5 of 1 overs", "Cole not out 0 0", "To bat: Dean"] {
    expect has_row(screen, row)
  }

  expect has_row(desk.press("u"), "To bat: Cole, Dean")
}

test "nobody comes in after an injury on the last ball" {
  var desk = Desk.at_end("overs: 1;{town};{five_balls};0 retired hurt")
  expect has_row(desk.press(""), "Town 8/0") and has_row(desk.press(""), "To bat: Cole, Dean")
  stands = desk.press("2")
  expect has_row(stands, "1 Ames & Bell 8 6 hurt") and stands.count(" & ") == 1
}

test "a chase that ends with a wicket on the last ball is lost by runs" {
  screen = screen_after("overs: 1;innings: City = Lowe, Moss;6;6;bowled;{town};{five_balls};bowled")
  expect screen.contains("City won by 4 runs") and has_row(screen, "To bat: Cole, Dean")
}

test "a side with nobody left to bat is all out on the last ball" {
  start = each("innings: Town = Ames, Bell", "{town};absent: Cole;absent: Dean")
  expect screen_after("overs: 1;{start};{five_balls};{each("bowled", "0 retired hurt")}")
    .contains("Town 8 all out")
}

test "the next batter is in if the ball left some of the over, or a later line closed the innings" {
  lines = each(
    "overs: 1;{town};{five_balls};{each("wd stumped", "retired hurt")}",
    "{town};{five_balls};bowled;{each("overs: 1", "end")}",
  )
  expect has_row(screen_after(lines), "Cole not out 0 0")
}
