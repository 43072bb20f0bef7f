import ./desk { Desk, down, expect_rows, has_row, left, main_panel, screen_after }
import ./samples { short_match, town }

test "the scorecard has each batter, the extras, the total and each bowler" {
  var desk = Desk(short_match)
  expect has_row(desk.press("nn"), "To bat: Cole")
  screen = desk.press("n")
  for row in [
    "Ames c Khan b Reid 5 3 1 0",
    "Bell not out 2 4 0 0",
    "Cole run out 7 2 0 1",
    "Extras (1wd) 1",
    "Total (2 wkt, 1.3 overs) 15",
    "Khan 1.0 0 8 0 8.00",
    "Reid 0.3 0 7 1 14.00",
  ] {
    expect has_row(screen, row)
  }
}

test "balls before the first bowler line have their own row of bowling figures" {
  screen = screen_after("innings: Town = Ames, Bell, Cole, Dean;4;1;bowler: Khan;2")
  expect_rows(screen, ["Not noted 0.2 0 5 0 15.00", "Khan 0.1 0 2 0 12.00"])
}

test "a retirement is no ball of the over, unless runs or extras come before it" {
  screen = screen_after("{town};4;retired")
  for row in ["Town 4/1 0.1 overs", "Ames retired 4 1 1 0", "Khan 0.1-0-4-0", "▸ Cole 0 (0)"] {
    expect has_row(screen, row)
  }

  other_end = screen_after("{town};4;retired non-striker")
  for row in ["Town 4/1 0.1 overs", "Bell retired 0 0 0 0", "▸ Ames 4 (1)"] {
    expect has_row(other_end, row)
  }

  expect has_row(screen_after("{town};4;0 retired"), "Town 4/1 0.2 overs")
  expect has_row(screen_after("{town};4;1 retired"), "Town 5/1 0.2 overs")
}

test "at 80 columns, the scorecard has the fielder and the bowler in full" {
  start = "innings: Town = Jayawardene, Sangakkara, Muralitharan"
  screen = screen_after("{start};bowler: Harbhajan;4;caught Tendulkar")
  expect has_row(screen, "c Tendulkar b Harbhajan") and has_row(screen, "│ Jayawardene 4 2 1 0")
}

type Letters = Int where 1 <= it <= 16

test "names of up to 16 letters are never cut, and what fits is on one row" (
  lengths: [Letters; 4],
) {
  set_time_limit(120s)
  (batter, partner) = ("A".repeat(lengths[0]), "P".repeat(lengths[1]))
  (fielder, bowler) = ("F".repeat(lengths[2]), "K".repeat(lengths[3]))
  for (ball, how) in [
    ("caught {fielder}", "c {fielder} b {bowler}"),
    ("stumped {fielder}", "st {fielder} b {bowler}"),
    ("caught {bowler}", "c & b {bowler}"),
    ("run out {fielder}", "run out ({fielder})"),
    ("hit wicket", "hit wicket b {bowler}"),
    ("bowled", "b {bowler}"),
  ] {
    screen = screen_after("innings: Town = {batter}, {partner};bowler: {bowler};98;4;{ball}")
    expect has_row(screen, "│ {partner} not out 0 0 0 0 │")

    // At 80 columns, there are 29 before the figures.
    if "{batter} {how}".size <= 29 {
      expect has_row(screen, "│ {batter} {how} 102 3 1 0 │")
    } else {
      expect has_row(screen, "│ {batter} 102 3 1 0 │") and has_row(screen, "│ {how} │")
    }
  }
}

test "a dismissal that's longer than a row is wrapped" {
  fielder = "sub (Warnakulasuriya Patabendige Ushantha Joseph Chaminda Vaas)"
  screen = screen_after("{town};caught {fielder}")
  expect has_row(screen, "│ c sub (Warnakulasuriya Patabendige │")
  expect has_row(screen, "│ Ushantha Joseph Chaminda Vaas) b Khan │")
}

test "everyone who's still to bat is named, on as many rows as that takes" {
  rest = "de Silva, Okafor, Whitlock, Marsh, Pryce, Haddad, Tennant, Lowe, Quigley"
  screen = screen_after("innings: Northbridge = Ames, Bellamy, {rest}")
  expect has_row(screen, "│ To bat: de Silva, Okafor, Whitlock, Marsh, │")
  expect has_row(screen, "│ Pryce, Haddad, Tennant, Lowe, Quigley │")
}

test "the last to bat is reached by scrolling" {
  names = List.filled_by(30, at => "Sivaramakrish {at + 10}")
  var desk = Desk.at_end("innings: Town = {names.join(", ")}")
  expect not desk.press("").contains(names[29]) and desk.press(down.repeat(9)).contains(names[29])
}

test "every kind of extra is given in full" {
  screen = screen_after("{town};12b;10lb;3wd;11nb;dead pen")
  expect has_row(screen, "│ Extras 41 │") and has_row(screen, "│ (12b 10lb 3wd 11nb 5pen) │")
}

// A name of this many letters, which has a space wherever `gap` says, if that's inside it.
fn name_of(initial: Str, letters: Int, gap: Int) -> Text {
  if 0 < gap < letters - 1 {
    "{initial.repeat(gap)} {"z".repeat(letters - gap - 1)}"
  } else {
    initial.repeat(letters)
  }
}

test "the scorecard cuts nothing, and has each kind of extra and each name to bat whole" (
  players: [(Letters, Letters); 11],
  extras: [u8; 5],
  spare_columns: u8,
) {
  set_time_limit(120s)
  names = List.filled_by(11, at => name_of("{Char(u8('A' + at))}", players[at].0, players[at].1))
  units: List<Text> = ["b", "lb", "wd", "nb", "pen"]
  var lines = "innings: Town = {names.join(", ")};bowler: {names[10]}", kinds = List<Text>()
  for at, unit in units {
    runs = Int(extras[at]) % 100
    if runs == 0 { continue }
    lines.add(";{runs}{unit}".repeat(2))
    kinds.push("{2 * runs}{unit}")
  }

  var desk = Desk.at_end(lines, (each(80, 80 + Int(spare_columns)), 40))
  screen = desk.press("")
  rows = main_panel(screen).map(row => row.trim())
  expect not rows.any(row => row.contains("…"))
  expect kinds.is_empty() or rows.any(row => row.contains("({kinds.join(" ")})"))

  // A row may only end after a comma.
  to_bat = rows.join("\n").cut_text("To bat: ").1?.cut_text("\n\n").0 else panic("nobody's to bat")
  expect to_bat.replace(",\n", ", ") == names[2..].join(", ")
}

test "the partnerships have the fall of each wicket" {
  var desk = Desk(short_match)
  screen = desk.press("2nnn{left}")
  expect has_row(screen, "1 Ames & Bell 8 7 8/1 ■")
  expect has_row(screen, "2 Bell & Cole 6 1 unbroken ■")
}
