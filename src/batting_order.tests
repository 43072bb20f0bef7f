// Injuries, absences and changes in the batting order, as the commentator sees them.
import ./desk { Desk, has_row, screen_after }
import ./look
import ./shorthand

const side = "innings: Town = Ames, Bell, Cole, Dean;bowler: Khan"
const city = "innings: City = Lowe, Moss;6;bowled"

// The screen has each of these, with each below the one before.
fn expect_rows(screen: Str, rows: [Str]) {
  var rest = screen.lines()[..]
  for row in rows {
    expect has_row(rest.join("\n"), row)
    rest = rest[(rest.find_where(line => has_row(line, row)) else 0) + 1..]
  }
}

fn page_after(lines: Str, page: Str) -> Text {
  var desk = Desk.at_end(lines)
  desk.press(page)
}

fn points(lines: Str) -> List<Text> {
  Desk.at_end(lines).state.replay.board.panel.points.map(point => point.fact.words)
}

test "retiring hurt costs no wicket, and ends the partnership" {
  lines = "{side};4;retired hurt;2"
  expect points(lines) == ["Ames has retired hurt on 4."]
  expect_rows(screen_after(lines), [
    "Town 6/0 0.2 overs",
    "Ames retired hurt 4 1 1 0",
    "Bell not out 0 0",
    "▸ Cole not out 2 1",
    "Total (0 wkt, 0.2 overs) 6",
    "To bat: Dean",
  ])

  expect_rows(page_after(lines, "2"), ["1 Ames & Bell 4 1 hurt", "1 Bell & Cole 2 1 unbroken"])
}

test "the non-striker can retire hurt after a ball" {
  expect_rows(screen_after("{side};4;1 retired hurt non-striker;2"), [
    "Town 7/0 0.3 overs",
    "Ames not out 5 2",
    "Bell retired hurt 0 0",
    "▸ Cole not out 2 1",
  ])
}

test "nothing marks an injury as a wicket" {
  injury = each("retired hurt", "0 retired hurt", "wd retired hurt non-striker")
  screen = page_after("{side};{injury}", "3")
  expect screen.contains("retired hurt") and not screen.contains("OUT")
  expect not screen.contains("is out") and not screen.lines()[4].contains("W")
  expect look.of_ball(shorthand.parse(injury)) != look.alarm
}

test "an injury on the winning ball doesn't count" {
  screen = screen_after("{city};{side};6;1 retired hurt")
  expect screen.contains("Town won by 3 wickets") and not screen.contains("hurt")
}

test "a side with nobody to come in is all out, however few wickets have fallen" {
  expect_rows(screen_after("{city};{side};4;retired hurt;bowled;bowled"), [
    "Town 4 all out",
    "City won by 2 runs",
    "Total (2 wkt, 0.3 overs) 4",
  ])
}

test "the margin of a win counts the injured" {
  expect screen_after("{city};{side};retired hurt;bowled;6;1").contains("Town won by 2 wickets")
}

test "a collapse counts only real wickets, and all the runs between them" {
  two_down = "innings: Town;bowler: Khan;4;bowled;2;retired hurt;2;bowled;0"
  expect not points(two_down).any(point => point.contains("three wickets"))
  expect points("{two_down};bowled;0;0;0")
    .has("Town have lost three wickets for 4 runs, from 4/0 to 8/3.")
}

test "an injury doesn't keep a collapse in the news for more than an over" {
  late = "innings: Town;lbw;lbw;lbw{";0 retired hurt".repeat(6)}"
  expect points("{late};dead").any(point => point.contains("three wickets"))
  expect not points("{late};0").any(point => point.contains("three wickets"))
}

test "two stands for the same wicket each have their milestones" {
  said = points("{side};25;26;retired hurt;26;25b")
  expect said.filter(point => point.contains("put on"))
    == ["Ames and Bell have put on 51 in 2 balls.", "Ames and Cole have put on 51 in 2 balls."]
}
