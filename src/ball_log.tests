import ./desk { Desk, expect_rows, has_row, main_panel, screen_after }
import ./samples { short_match }

test "the log lists each ball, with the score after it" {
  var desk = Desk(short_match)
  screen = desk.press("3nn")
  for row in ["Khan bowling", "0.1 4/0 Ames: FOUR", "0.3 6/0 Bell: wide", "0.6 8/0 Bell: no run"] {
    expect has_row(screen, row)
  }
}

test "the log doesn't give a batter out on the ball that wins the match" {
  var desk = Desk("innings: Town; 0; innings: City = Khan, Reid; wd stumped")
  screen = desk.press("3nnn")
  expect has_row(screen, "0.1 1/0 Khan: wide │") and not screen.contains("OUT")
}

test "a ball after its innings and an innings after the end are listed as not counted" {
  screen = screen_after("innings: Town = Ames, Bell;4;bowled;6;end;innings: City", "3")
  top = screen.lines()[1..5].join("\n")
  expect_rows(top, ["Town 4 all out", "No result", "Not counted: the innings was over"])
  listed = main_panel(screen).map(row => row.trim()).filter(row => not row.is_empty())
  expect listed.last_items(2) == ["not counted  SIX", "not counted  City batting"]
}
