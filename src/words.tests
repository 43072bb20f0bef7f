import ./shorthand

test "overs and rates" {
  expect [overs(0), overs(6), overs(87)] == ["0.0", "1.0", "14.3"]
  expect [ball_number(1), ball_number(6), ball_number(7)] == ["0.1", "0.6", "1.1"]
  expect [rate(0, 0), rate(39, 33), rate(1, 9), rate(6, 1)] == ["-", "7.09", "0.67", "36.00"]
}

fn dismissal_text(line: Str, bowler: Text?) -> Text {
  how_out(Wicket { dismissal: shorthand.parse(line).dismissal else panic("not out"), bowler })
}

test "dismissals on the scorecard" {
  expect dismissal_text("bowled", "Khan") == "b Khan"
  expect dismissal_text("lbw", "Khan") == "lbw b Khan"
  expect dismissal_text("caught Reid", "Khan") == "c Reid b Khan"
  expect dismissal_text("caught Khan", "Khan") == "c & b Khan"
  expect dismissal_text("stumped Reid", "Khan") == "st Reid b Khan"
  expect dismissal_text("run out Reid", "Khan") == "run out (Reid)"
  expect dismissal_text("caught", none) == "caught"
}

test "a ball as a mark and in words" {
  (line, mark, start, injury): (Str, Str, Text, Text?) = each(
    ("0", "·", "no run", none),
    ("4 nb", "4+nb", "no-ball, FOUR", none),
    ("3wd", "3wd", "3 wides", none),
    ("2lb pen", "2lb+5pen", "2 leg byes, penalty of 5", none),
    ("1 run out non-striker", "1+W", "1 run, non-striker OUT, run out", none),
    ("retired hurt", "dead+hurt", "dead ball,", "retired hurt"),
    ("1 retired hurt non-striker", "1+hurt", "1 run,", "non-striker hurt"),
    ("0 retired hurt", "hurt", "", "retired hurt"),
  )
  ball = shorthand.parse(line)
  expect symbol(ball) == mark and description(ball) == Description { start, injury }
}

test "a result is put into words" {
  expect result(:by_innings("Town", 1), 2) == "Town won by an innings and 1 run"
  expect result(:unfinished, 1) == "No result" and result(:unfinished, 2) == "Match drawn"
}
