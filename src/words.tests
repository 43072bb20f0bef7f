import ./shorthand

test "overs and rates" {
  expect [overs(0), overs(6), overs(87)] == ["0.0", "1.0", "14.3"]
  expect [ball_number(1), ball_number(6), ball_number(7)] == ["0.1", "0.6", "1.1"]
  expect [rate(0, 0), rate(39, 33), rate(1, 9), rate(6, 1)] == ["-", "7.09", "0.67", "36.00"]
}

fn dismissal_text(line: Str, bowler: Text?) -> Text {
  how_out(Wicket { dismissal: shorthand.parse(line).dismissal else panic("not out"), bowler })
}

test "dismissals on the scorecard" {
  expect dismissal_text("bowled", "Khan") == "b Khan"
  expect dismissal_text("lbw", "Khan") == "lbw b Khan"
  expect dismissal_text("caught Reid", "Khan") == "c Reid b Khan"
  expect dismissal_text("caught Khan", "Khan") == "c & b Khan"
  expect dismissal_text("stumped Reid", "Khan") == "st Reid b Khan"
  expect dismissal_text("run out Reid", "Khan") == "run out (Reid)"
  expect dismissal_text("caught", none) == "caught"
}

test "a ball as a mark and in words" {
  (line, mark, said) = each(
    ("0", "·", "no run"),
    ("4 nb", "4+nb", "no-ball, FOUR"),
    ("3wd", "3wd", "3 wides"),
    ("2lb pen", "2lb+5pen", "2 leg byes, penalty of 5"),
    ("1 run out non-striker", "1+W", "1 run, non-striker OUT, run out"),
    ("retired hurt", "dead+hurt", "dead ball, retired hurt"),
    ("1 retired hurt non-striker", "1+hurt", "1 run, non-striker hurt"),
  )
  expect symbol(shorthand.parse(line)) == mark and description(shorthand.parse(line)) == said
}

test "a result is put into words" {
  expect result(:by_innings("Town", 1), 2) == "Town won by an innings and 1 run"
  expect result(:unfinished, 1) == "No result" and result(:unfinished, 2) == "Match drawn"
}
