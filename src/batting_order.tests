// Injuries, absences and changes in the batting order, as the commentator sees them.
import ./desk { Desk, clear, down, escape, expect_rows, has_row, left, right, screen_after, up }
import ./look
import ./samples { city, points, town }
import ./shorthand

test "retiring hurt costs no wicket, and ends the partnership" {
  lines = "{town};4;retired hurt;2"
  expect points(lines) == ["Ames has retired hurt on 4."]
  expect_rows(screen_after(lines), [
    "Town 6/0 0.2 overs",
    "Ames retired hurt 4 1 1 0",
    "Bell not out 0 0",
    "▸ Cole not out 2 1",
    "Total (0 wkt, 0.2 overs) 6",
    "To bat: Dean",
  ])

  expect_rows(screen_after(lines, "2"), ["1 Ames & Bell 4 1 hurt", "1 Bell & Cole 2 1 unbroken"])
}

test "the non-striker can retire hurt after a ball" {
  lines = "{town};4;1 retired hurt non-striker;2"
  expect has_row(screen_after(lines, "3"), "Ames: 1 run, non-striker hurt │")
  expect_rows(screen_after(lines), [
    "Town 7/0 0.3 overs",
    "Ames not out 5 2",
    "Bell retired hurt 0 0",
    "▸ Cole not out 2 1",
  ])
}

test "nothing marks an injury as a wicket" {
  injury = each("retired hurt", "0 retired hurt", "wd retired hurt non-striker")
  screen = screen_after("{town};{injury}", "3")
  expect screen.contains("retired hurt") and not screen.contains("OUT")
  expect not screen.contains("is out") and not screen.lines()[4].contains("W")
  expect look.of_ball(shorthand.parse(injury)) != look.alarm
}

test "an injury on the winning ball doesn't count" {
  screen = screen_after("{city};{town};6;1 retired hurt")
  expect screen.contains("Town won by 3 wickets") and not screen.contains("hurt")
}

test "a side with nobody to come in is all out, however few wickets have fallen" {
  expect_rows(screen_after("{city};{town};4;retired hurt;bowled;bowled"), [
    "Town 4 all out",
    "City won by 2 runs",
    "Total (2 wkt, 0.3 overs) 4",
  ])
}

test "the margin of a win counts the injured" {
  expect screen_after("{city};{town};retired hurt;bowled;6;1").contains("Town won by 2 wickets")
}

test "a batter who resumes carries on with the same figures, on the same row" {
  lines = "{town};4;retired hurt;2;bowled;batter: Ames;6"
  expect_rows(screen_after(lines), [
    "Town 12/1 0.4 overs",
    "Khan 0.4-0-12-1",
    "▸ Ames not out 10 2 1 1",
    "Bell not out 0 0",
    "Cole b Khan 2 2",
    "To bat: Dean",
  ])

  expect screen_after(lines).lines().count(row => has_row(row, "Ames not out")) == 1
  expect_rows(screen_after(lines, "2"), [
    "1 Ames & Bell 4 1 hurt",
    "1 Bell & Cole 2 2 6/1",
    "2 Bell & Ames 6 1 unbroken",
  ])
}

test "a promotion is shown with the wicket, and whoever is passed over is next" {
  var desk = Desk("{town};bowled;batter: Dean;1;bowled")
  before = desk.press(right)
  expect has_row(before, "To bat: Cole, Dean")
  expect_rows(desk.press(right), [
    "Ames b Khan", "Bell not out", "▸ Dean not out", "To bat: Cole │",
  ])
  expect desk.press(left) == before
  expect_rows(desk.press(right + right), ["Town 1/1", "▸ Bell not out", "Dean not out 1 1"])
  expect_rows(desk.press(right), ["Bell b Khan", "Dean not out", "▸ Cole not out"])
  expect_rows(desk.press("3"), ["Ames: OUT", "│Dean comes in", "Dean: 1 run"])
}

test "a batter who's out or already batting doesn't come in" {
  name = each("Ames", "Bell")
  lines = "{town};bowled;batter: {name};1"
  expect has_row(screen_after(lines), "Cole not out 1 1")
  expect has_row(screen_after(lines, "3"), "not counted {name} comes in")
}

test "of several batter lines, the last that can apply decides" {
  hurt = "{town};4;retired hurt;bowled"
  expect screen_after("{hurt};batter: Ames;batter: Dean;batter: Cole") == screen_after(hurt)
  expect screen_after("{hurt};batter: Dean;batter: Ames") == screen_after("{hurt};batter: Ames")
  expect not screen_after("{hurt};batter: Dean;batter: Ames;batter: Ames", "3")
    .contains("not counted")
}

// The last line is marked, and the scorecard is as it would be without it.
fn expect_uncounted(before: Str, line: Str) {
  expect screen_after("{before};{line}") == screen_after(before)
  expect Desk.at_end("{before};{line}").state.replay.board.log.last()?.effect == :uncounted
}

test "a batter line needs someone to have just left, and an injury on an earlier ball" {
  expect_uncounted(town + each("", ";0", ";bowled;dead"), "batter: Dean")
  expect_uncounted("{town};retired hurt", "batter: Ames")
  expect_uncounted("{city};{town};retired hurt;bowled;bowled;{each("0", "lbw")}", "batter: Ames")
}

test "nobody comes in to an innings that its overs, its target or an end line has closed" {
  expect_uncounted("overs: 1;{town};0;0;0;0;0;bowled", "batter: Dean")
  expect_uncounted("{city};{town};6;1 run out", "batter: Dean")
  expect_uncounted("{town};bowled;end", "batter: Dean")
  expect_uncounted("{city};{town};retired hurt;bowled;bowled;end", "batter: Ames")
}

test "an injured batter who comes back keeps the match alive, for the bowler named before" {
  var desk = Desk("{city};{town};4;retired hurt;bowled;bowled;bowler: Reid;batter: Ames;4")
  screen = desk.press(right.repeat(8))
  expect_rows(screen, ["Town 4/2", "Need 3 runs", "▸ Ames 4 (1)"])
  expect not screen.contains("won")
  expect_rows(desk.press(right), ["Town won by 1 wicket", "Reid 0.1-0-4-0", "Ames not out 8 2"])
}

test "a batter line acts before the overs and target lines above it" {
  last_wicket = "overs: 9;{city};{town};4;retired hurt;0;0;0;bowled;bowled"
  (terms, top) = each(
    ("overs: 1", "City won by 2 runs"),
    ("overs: 2", "Need 3 from 6 balls"),
    ("target: 4", "Town won by 1 run"),
    ("overs: 1;# rain;target: 5", "Match tied"),
  )
  screen = screen_after("{last_wicket};{terms};batter: Ames")
  expect screen == screen_after("{last_wicket};batter: Ames;{terms}")
  expect_rows(screen, ["Town 4/2", top, "Ames not out 4 1"])
}

test "an absent player is passed over, and is last on the scorecard" {
  lines = town + each(";absent: Cole;bowled", ";bowled;absent: Cole") + ";2;lbw"
  expect_rows(screen_after(lines), [
    "Town 2 all out 0.3 overs",
    "Ames b Khan",
    "Bell not out",
    "Dean lbw b Khan 2 2",
    "│ Cole absent │",
    "Total (2 wkt, 0.3 overs) 2",
  ])

  expect not screen_after(lines).contains("To bat")
    and not screen_after(lines, "2").contains("Cole")
  expect has_row(screen_after(lines, "3"), "│Cole is absent")
}

test "the next takes the end of an absent opener" {
  expect_rows(screen_after("{town};absent: Ames"), [
    "▸ Cole 0 (0) Bell 0 (0)",
    "Bell not out",
    "▸ Cole not out",
    "│ Ames absent │",
    "To bat: Dean",
  ])

  expect has_row(screen_after("{town};absent: Bell"), "▸ Ames 0 (0) Cole 0 (0)")
  expect has_row(screen_after("{town};absent: Bell;absent: Ames"), "▸ Dean 0 (0) Cole 0 (0)")
  expect has_row(screen_after("{town};absent: Ames;absent: Cole"), "▸ Dean 0 (0) Bell 0 (0)")
}

test "an absence isn't given away before its ball" {
  var desk = Desk("{town};4;absent: Cole")
  before = desk.press(right)
  expect has_row(before, "To bat: Cole, Dean") and not before.contains("absent")
  expect has_row(desk.press(right), "To bat: Dean") and desk.press(left) == before
}

test "the last to come in may be absent, and then an injured batter may come back" {
  lines = "{city};{town};4;retired hurt;bowled;absent: Dean"
  expect_rows(screen_after(lines), ["Town 4 all out", "City won by 2 runs", "Total (1 wkt"])
  expect screen_after(lines) == screen_after("{city};{town};absent: Dean;4;retired hurt;bowled")
  expect screen_after("{lines};batter: Ames;4").contains("Town won by 2 wickets")
}

test "the next in the list replaces a promoted batter who's absent" {
  lines = "{town};bowled;batter: Dean;absent: Dean"
  expect screen_after(lines) == screen_after("{town};absent: Dean;bowled")
}

test "a side without two batters is all out before it has a partnership" {
  one = "{city};innings: Town = Ames, Bell;absent: Ames"
  expect_rows(screen_after(one), ["Town 0 all out", "City won by 6", "Bell not out", "Ames absent"])
  expect_rows(screen_after("{one};absent: Bell;4"), [
    "Town 0 all out", "Ames absent", "Bell absent",
  ])
  expect not screen_after(one, "2").contains("unbroken")
}

test "nobody is absent after batting, or twice, and nobody absent comes in" {
  expect_uncounted(
    town + each(";dead", ";bowled", ";retired hurt"),
    "absent: {each("Ames", "Bell")}",
  )
  expect_uncounted("{town};bowled;dead", "absent: Cole")
  expect_uncounted("{town};retired hurt;bowled;batter: Ames", "absent: Ames")
  expect_uncounted("{town};absent: Dean;bowled", "{each("absent", "batter")}: Dean")
  expect_uncounted("{town};absent: Ames", "batter: Dean")
}

test "nobody is absent from an innings that has closed, or one that never began" {
  expect_uncounted("overs: 1;{town};0;0;0;0;0;bowled", "absent: {each("Cole", "Dean")}")
  expect_uncounted("{city};{town};6;1", "absent: Dean")
  expect_uncounted("{town};end", "absent: {each("Ames", "Dean")}")
  expect_uncounted("{town};end;innings: City = Lowe, Dean", "absent: {each("Lowe", "Dean")}")
}

test "each innings starts afresh" {
  screen = screen_after("two innings;{town};absent: Dean;4;retired hurt;{city};{town}")
  expect_rows(screen, ["▸ Ames not out 0 0", "Bell not out", "To bat: Cole, Dean"])
}

const promotion = "{town};bowled;batter: Dean;1"

test "a batter line stops counting if its wicket is corrected away, and can count again" {
  var desk = Desk.at_end(promotion)
  expect_rows(desk.press("3{up}{up}e{clear}0\r"), [
    "Town 1/0",
    "Ames 1 (2)",
    "not counted Dean comes in",
  ])

  expect not desk.press("e{clear}bowled\r").contains("not counted")
  expect desk.press("1").lines()[..23] == screen_after(promotion).lines()[..23]
}

test "a batter line can be corrected, but not to a name that isn't in the list" {
  var desk = Desk.at_end(promotion)
  expect desk.press("3{up}e{clear}batter: Deen\r").contains(`"Deen" isn't in the list for Town`)
  expect desk.has_notes(promotion)
  expect_rows(desk.press("{clear}batter: Cole\r1"), ["Cole not out 1 1", "To bat: Dean"])
  expect desk.state.replay.whole_text().lines()[3] == "batter: Cole"
}

test "batter and absent lines can be inserted and removed" {
  var desk = Desk.at_end("{town};bowled")
  expect has_row(desk.press("3i{each("batter: Dean", "absent: Cole")}\r"), "▸ Dean 0 (0)")
  expect has_row(desk.press("{down}x\r"), "▸ Cole 0 (0)")
}

test "the dialog goes by the list of the innings that the line is in" {
  label = each("batter", "absent")
  var desk = Desk.at_end("{city};{town};4")
  expect desk.press("3i{label}: Lowe\r").contains("isn't in the list for Town")
  _ = desk.press(escape)
  expect desk.press("vi{label}: Dean\r").contains("isn't in the list for City")
  expect desk.press("{clear}{label}: Lowe\r").contains("Corrected.")

  // An innings that comes after the end is listed under the one before.
  var late = Desk.at_end("{town};end;{city}")
  expect late.press("3i{label}: Dean\r").contains("isn't in the list for City")
}
