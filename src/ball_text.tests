import ./desk { Desk, has_row, main_panel, screen_after }
import ./generated { Ball, Few, Play, written }

test "a row that's too long for an injury keeps the word hurt" {
  (batter, bowler) = each(("Jayawardene", "Harbhajan"), ("Sivaramakrishnan", "Venkataraghavans"))
  lines = "innings: Town = {batter}, Bell, Cole;bowler: {bowler};0;0;2;0;4;retired hurt"
  rows = screen_after(lines, "3").lines().map(row => Text(row))
  expect rows[4].ends_with(" retired hurt")
  expect has_row(rows[14], "0.6 6/0 {batter}") and has_row(rows[14], " retired hurt")
}

test "the list of balls describes each as the summary does" (balls: List<Ball>, target: Few) {
  set_time_limit(120s)
  chase = "innings: Town;innings: City;target: {target + 1}{written(balls)}"
  var desk = Desk(chase, (160, 24))
  desk.show_events(2)
  while desk.state.replay.board.game.can_bowl() and desk.state.next_ball() {
    screen = desk.press("3")
    rows = screen.lines()
    summary = rows.first_where(row => row.contains("This over")) else panic("a ball was bowled")
    listed = main_panel(screen).filter_map(row => row.cut_text(": ").1)
    expect listed.last()?.trim_suffix("┃").trim() == summary.cut_text(": ").1?.trim()
  }
}

type NameSize = Int where 1 <= it <= 40

test "an injury says hurt wherever it's described, however long the names and the over are" (
  sizes: [NameSize; 2],
  before: List<Play>,
  injury: (Play?, Bool),
  spare_columns: Few,
) {
  set_time_limit(120s)
  (batter, bowler) = ("A".repeat(sizes[0]), "K".repeat(sizes[1]))
  balls = before.map(play => Ball.with_penalty(play)) + [Ball.hurt(injury.0, injury.1)]
  start = "innings: Town = {batter}, {batter}b, Cole;bowler: {bowler}"
  said = if injury.1 { " non-striker hurt" } else { " retired hurt" }
  var desk = Desk.at_end(start + written(balls), (80 + spare_columns, 24))
  expect desk.press("").lines()[4].ends_with(said)
  expect main_panel(desk.press("1")).any(row => row.contains(" retired hurt"))

  // After an end line, the ball is only in the list, as not counted.
  if each(false, true) {
    desk = Desk.at_end("{start};end{written(balls)}", (80 + spare_columns, 24))
  }

  expect main_panel(desk.press("3")).last_where(row => not row.is_blank())?.contains(said) == true

  asked = desk.press(each("e", "i", "x")).lines().map(row => Text(row))
  title =
    asked.find_where(row => row.contains(" line") and row.contains("╭")) else panic("no dialog")
  expect asked[title + 1].contains(said)
}
