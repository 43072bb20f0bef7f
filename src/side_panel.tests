import ./desk { Desk, has_row, right }
import ./samples { short_match }

test "the side panel has the point of the moment, and dates the earlier ones" {
  var desk = Desk(short_match, (200, 24))
  expect has_row(desk.press("nn{right}"), "│ Ames is out for 5 from 3 balls.")
  expect has_row(desk.press(right), "│ 1.1 Ames is out")
  expect has_row(desk.press("nn"), "│ Town innings")
  expect not desk.press("pp").contains("City")
}

test "at 80 columns, a long history doesn't squeeze the newest point" {
  var desk = Desk("innings: Town{"; 2; lbw".repeat(8)}; 0; 0; 44")
  screen = desk.press("nnnnn")
  expect has_row(screen, "needs 6 more for │")
    and has_row(screen, "│ fifty. │")
    and not screen.contains("… │")
}
