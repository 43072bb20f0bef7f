import ./desk { Desk, clear, down, escape, has_row, left, main_panel, right, screen_after, up }
import ./samples { short_match, town }

test "balls are played at the chosen pace, until the pause" {
  var desk = Desk(short_match)
  expect desk.press("").contains("Cup final") and desk.press("").contains("Paused · 2s a ball")
  expect desk.press(" ").contains("Town 0/0")
  expect desk.wait(1999ms).contains("Town 0/0") and desk.wait(1ms).contains("Town 4/0")
  expect desk.press("+").contains("Playing · 1s a ball")
  expect desk.wait(1s).contains("Town 5/0")
  expect desk.press(" ").contains("Paused") and desk.wait(1h).contains("Town 5/0")
}

test "the pace stops at each end of its range" {
  var desk = Desk(short_match)
  expect desk.press("+".repeat(20)).contains("100ms a ball")
  expect desk.press("-".repeat(20)).contains("40s a ball")
}

test "the summary has the batters, the stand, the bowler and the over" {
  var desk = Desk(short_match)
  screen = desk.press(right.repeat(4))
  expect screen.contains("Town 6/0   0.2 of 2 overs   Run rate 18.00")
  expect screen.contains("▸ Bell 0 (0)   Ames 5 (2)   Stand 6 (2)   Khan 0.2-0-6-0")
  expect screen.contains("This over  4 1 wd    Khan to Bell: wide")
}

test "keys move by a ball or an over" {
  var desk = Desk(short_match)
  expect desk.press("nn").contains("Town 8/0   1.0") and desk.press("").contains("On course for 16")
  expect desk.press("n").contains("Town 15 all out   1.3")
  expect desk.press(left).contains("Town 14/1   1.2")
  expect desk.press("p").contains("Town 8/0   1.0")
  expect desk.press("pppp").contains("Press Space")
}

test "a chase has its required rate, and then its result" {
  var desk = Desk(short_match)
  expect desk.press("nnnn").contains("Need 16 from 12 balls   Required rate 8.00")
  expect desk.press(right + right).contains("Need 10 from 11 balls   Required rate 5.45")
  expect desk.press(" ").contains("Playing") and desk.wait(2s).contains("City won by 2 wickets")
  expect desk.wait(2s).contains("end of the notes") and desk.press("").contains("Paused")
  expect desk.wait(5s).contains("q quit")
}

// Town have made 24, and City are 12/0 after the first of their two overs.
const half_a_chase = """
  overs: 2;innings: Town = Ames, Bell, Cole{";2".repeat(12)}
  innings: City = Lowe, Moss, Nair{";2".repeat(6)}
  """

// It's at the top of the screen, and in the side panel.
fn has_result(screen: Str, result: Str) -> Bool {
  screen.lines()[2].trim() == result and screen.contains("│ {result}.")
}

test "a side that a revised target puts ahead wins by runs" {
  revision = each("overs: 1;target: 10", "target: 10;overs: 1", "target: 10")
  var desk = Desk.at_end("{half_a_chase};{revision}")
  expect has_result(desk.press(""), "City won by 3 runs")
  expect has_result(desk.press("e{clear}0\r"), "City won by 1 run")
}

test "a chase that rain has ended is won, tied or lost by its revised target" {
  (target, result) = each((12, "City won by 1 run"), (13, "Match tied"), (15, "Town won by 2 runs"))
  expect has_result(screen_after("{half_a_chase};overs: 1;target: {target}"), result)
}

test "a side that reaches a revised target on a later ball wins by wickets" {
  expect has_result(screen_after("{half_a_chase};target: 14;2"), "City won by 2 wickets")
}

test "a match of two innings each has a lead, and may be drawn" {
  var desk = Desk("two innings; innings: Town; 4; innings: City; 1; 6; end")
  expect desk.press(right.repeat(4)).contains("City trail by 3 runs")
  expect desk.press(right).contains("City lead by 3 runs")
  expect desk.press(right).contains("Match drawn")
}

test "a screen of any size can be drawn" (columns: u8, rows: u8) {
  var desk = Desk(short_match, (Int(columns), Int(rows)))
  _ = desk.press("nnnnn") + desk.press("2v") + desk.press("3e")
}

test "the scorecard has each batter, the extras, the total and each bowler" {
  var desk = Desk(short_match)
  expect has_row(desk.press("nn"), "To bat: Cole")
  screen = desk.press("n")
  for row in [
    "Ames c Khan b Reid 5 3 1 0",
    "Bell not out 2 4 0 0",
    "Cole run out 7 2 0 1",
    "Extras (1wd) 1",
    "Total (2 wkt, 1.3 overs) 15",
    "Khan 1.0 0 8 0 8.00",
    "Reid 0.3 0 7 1 14.00",
  ] {
    expect has_row(screen, row)
  }
}

test "a retirement is no ball of the over, unless runs or extras come before it" {
  screen = screen_after("{town};4;retired")
  for row in ["Town 4/1 0.1 overs", "Ames retired 4 1 1 0", "Khan 0.1-0-4-0", "▸ Cole 0 (0)"] {
    expect has_row(screen, row)
  }

  other_end = screen_after("{town};4;retired non-striker")
  for row in ["Town 4/1 0.1 overs", "Bell retired 0 0 0 0", "▸ Ames 4 (1)"] {
    expect has_row(other_end, row)
  }

  expect has_row(screen_after("{town};4;0 retired"), "Town 4/1 0.2 overs")
  expect has_row(screen_after("{town};4;1 retired"), "Town 5/1 0.2 overs")
}

test "at 80 columns, the scorecard has the fielder and the bowler in full" {
  side = "innings: Town = Jayawardene, Sangakkara, Muralitharan"
  screen = screen_after("{side};bowler: Harbhajan;4;caught Tendulkar")
  expect has_row(screen, "c Tendulkar b Harbhajan") and has_row(screen, "│ Jayawardene 4 2 1 0")
}

type Letters = Int where 1 <= it <= 16

test "names of up to 16 letters are never cut, and what fits is on one row" (
  lengths: [Letters; 4],
) {
  set_time_limit(120s)
  (batter, partner) = ("A".repeat(lengths[0]), "P".repeat(lengths[1]))
  (fielder, bowler) = ("F".repeat(lengths[2]), "K".repeat(lengths[3]))
  for (ball, how) in [
    ("caught {fielder}", "c {fielder} b {bowler}"),
    ("stumped {fielder}", "st {fielder} b {bowler}"),
    ("caught {bowler}", "c & b {bowler}"),
    ("run out {fielder}", "run out ({fielder})"),
    ("hit wicket", "hit wicket b {bowler}"),
    ("bowled", "b {bowler}"),
  ] {
    screen = screen_after("innings: Town = {batter}, {partner};bowler: {bowler};98;4;{ball}")
    expect has_row(screen, "│ {partner} not out 0 0 0 0 │")

    // At 80 columns, there are 29 before the figures.
    if "{batter} {how}".size <= 29 {
      expect has_row(screen, "│ {batter} {how} 102 3 1 0 │")
    } else {
      expect has_row(screen, "│ {batter} 102 3 1 0 │") and has_row(screen, "│ {how} │")
    }
  }
}

test "a dismissal that's longer than a row is wrapped" {
  fielder = "sub (Warnakulasuriya Patabendige Ushantha Joseph Chaminda Vaas)"
  screen = screen_after("{town};caught {fielder}")
  expect has_row(screen, "│ c sub (Warnakulasuriya Patabendige │")
  expect has_row(screen, "│ Ushantha Joseph Chaminda Vaas) b Khan │")
}

test "everyone who's still to bat is named, on as many rows as that takes" {
  rest = "de Silva, Okafor, Whitlock, Marsh, Pryce, Haddad, Tennant, Lowe, Quigley"
  screen = screen_after("innings: Northbridge = Ames, Bellamy, {rest}")
  expect has_row(screen, "│ To bat: de Silva, Okafor, Whitlock, Marsh, │")
  expect has_row(screen, "│ Pryce, Haddad, Tennant, Lowe, Quigley │")
}

test "the last to bat is reached by scrolling" {
  names = List.filled_by(30, at => "Sivaramakrish {at + 10}")
  var desk = Desk.at_end("innings: Town = {names.join(", ")}")
  expect not desk.press("").contains(names[29]) and desk.press(down.repeat(9)).contains(names[29])
}

test "every kind of extra is given in full" {
  screen = screen_after("{town};12b;10lb;3wd;11nb;dead pen")
  expect has_row(screen, "│ Extras 41 │") and has_row(screen, "│ (12b 10lb 3wd 11nb 5pen) │")
}

// A name of this many letters, which has a space wherever `gap` says, if that's inside it.
fn name_of(initial: Str, letters: Int, gap: Int) -> Text {
  if 0 < gap < letters - 1 {
    "{initial.repeat(gap)} {"z".repeat(letters - gap - 1)}"
  } else {
    initial.repeat(letters)
  }
}

test "the scorecard cuts nothing, and has each kind of extra and each name to bat whole" (
  players: [(Letters, Letters); 11],
  extras: [u8; 5],
  spare_columns: u8,
) {
  set_time_limit(120s)
  names = List.filled_by(11, at => name_of("{Char(u8('A' + at))}", players[at].0, players[at].1))
  units: List<Text> = ["b", "lb", "wd", "nb", "pen"]
  var lines = "innings: Town = {names.join(", ")};bowler: {names[10]}", kinds = List<Text>()
  for at, unit in units {
    runs = Int(extras[at]) % 100
    if runs == 0 { continue }
    lines.add(";{runs}{unit}".repeat(2))
    kinds.push("{2 * runs}{unit}")
  }

  var desk = Desk.at_end(lines, (each(80, 80 + Int(spare_columns)), 40))
  screen = desk.press("")
  rows = main_panel(screen).map(row => row.trim())
  expect not rows.any(row => row.contains("…"))
  expect kinds.is_empty() or rows.any(row => row.contains("({kinds.join(" ")})"))

  // A row may only end after a comma.
  to_bat = rows.join("\n").cut_text("To bat: ").1?.cut_text("\n\n").0 else panic("nobody's to bat")
  expect to_bat.replace(",\n", ", ") == names[2..].join(", ")
}

test "the partnerships have the fall of each wicket" {
  var desk = Desk(short_match)
  screen = desk.press("2nnn{left}")
  expect has_row(screen, "1 Ames & Bell 8 7 8/1 ■")
  expect has_row(screen, "2 Bell & Cole 6 1 unbroken ■")
}

test "v goes to an earlier innings, and back" {
  var desk = Desk(short_match)
  expect has_row(desk.press("nnnn"), "Khan not out")
  expect has_row(desk.press("v"), "Cole run out")
  expect has_row(desk.press("v"), "Khan not out")
  expect desk.press("vpppp").contains("Press Space")
}

test "the side panel has the point of the moment, and dates the earlier ones" {
  var desk = Desk(short_match, (200, 24))
  expect has_row(desk.press("nn{right}"), "│ Ames is out for 5 from 3 balls.")
  expect has_row(desk.press(right), "│ 1.1 Ames is out")
  expect has_row(desk.press("nn"), "│ Town innings")
  expect not desk.press("pp").contains("City")
}

test "the log lists each ball, with the score after it" {
  var desk = Desk(short_match)
  screen = desk.press("3nn")
  for row in ["Khan bowling", "0.1 4/0 Ames: FOUR", "0.3 6/0 Bell: wide", "0.6 8/0 Bell: no run"] {
    expect has_row(screen, row)
  }
}

test "the log doesn't give a batter out on the ball that wins the match" {
  var desk = Desk("innings: Town; 0; innings: City = Khan, Reid; wd stumped")
  screen = desk.press("3nnn")
  expect has_row(screen, "0.1 1/0 Khan: wide │") and not screen.contains("OUT")
}

test "e corrects the latest ball" {
  var desk = Desk(short_match)
  expect desk.press("nne").contains("Correct this line")
  expect desk.press("{clear}6\r").contains("Town 14/0   1.0")
}

test "correcting an earlier ball changes who scored the later runs" {
  var desk = Desk(short_match)
  screen = desk.press("3nn{up.repeat(5)}e{clear}2\r")
  expect screen.contains("▸ Bell 0 (0)   Ames 8 (6)") and has_row(screen, "0.5 9/0 Ames: 2 runs")
}

test "correcting the first innings during the chase moves the target" {
  var desk = Desk(short_match)
  expect desk.press("3nnnn{right}").contains("Need 15 from 11 balls")
  expect desk.press("v{up}e{clear}4\r").contains("Need 13 from 11 balls")
}

test "a ball can be inserted or removed" {
  var desk = Desk(short_match)
  expect desk.press("3ni2 nb\r").contains("Town 3/0   0.0")
  expect desk.press("{right}{right}").contains("Town 8/0   0.2")
  expect desk.press("{up}x\r").contains("Town 4/0   0.1")
  expect desk.state.replay.whole_text().contains("Khan\n2 nb\n# removed:  4\n")
}

fn Desk.line(self, at: Size) -> Text { @state.replay.whole_text().lines()[at] }

test "a correction hides the line's comment, and keeps it" {
  var desk = Desk("{town};4  # bowled next ball;bowled")
  screen = desk.press("{right}{right}e")
  expect desk.state.correction?.typed == "4" and not screen.contains("next ball")
  expect desk.press("{clear}6\r").contains("Town 6/0") and desk.line(2) == "6  # bowled next ball"

  _ = desk.press("e{clear}2 # checked\r")
  expect desk.line(2) == "2 # checked  # bowled next ball"
  expect not desk.press("e").contains("#") and desk.state.correction?.typed == "2"
}

test "balls that a correction leaves after the innings are marked, and can count again" {
  var desk = Desk(short_match)
  screen = desk.press("3nnn{up}e{clear}lbw\r")
  expect screen.contains("Town 8 all out") and screen.contains("as the innings was over: 1 ball.")
  expect has_row(screen, "not counted 1 run, OUT")
  expect desk.press("e{clear}6\r").contains("Town 15 all out")
}

test "a correction that's refused or canceled changes nothing" {
  var desk = Desk(short_match)
  expect desk.press("3n{up}e").contains("Only a ball or a bowler")
  _ = desk.press(escape)
  before = desk.state.replay.whole_text()
  expect desk.press("1ne{clear}four\r").contains("isn't runs")
  expect desk.press("{clear}{each("", "end", "innings: Other")}\r").contains("give a ball")
  _ = desk.press(escape) + desk.press("x")
  expect not desk.press(escape).contains("Esc cancel") and desk.state.replay.whole_text() == before
}

test "play waits while a correction is being typed" {
  var desk = Desk(short_match)
  _ = desk.press("n e")
  expect desk.wait(1m).contains("Town 4/0")
  _ = desk.press(escape)
  expect desk.wait(2s).contains("Town 5/0")
}

test "play waits while a dialog says why there's nothing to correct" {
  var desk = Desk("innings: Town;4;1")
  _ = desk.press(" e")
  expect desk.wait(1m).contains("Town 0/0")
  _ = desk.press(each("\r", escape))
  expect desk.wait(2s).contains("Town 4/0")
}

test "at 80 columns, a long history doesn't squeeze the newest point" {
  var desk = Desk("innings: Town{"; 2; lbw".repeat(8)}; 0; 0; 44")
  screen = desk.press("nnnnn")
  expect has_row(screen, "needs 6 more for │")
    and has_row(screen, "│ fifty. │")
    and not screen.contains("… │")
}
