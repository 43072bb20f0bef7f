import ./samples { board_of, city, headline, points, town }
import ./shorthand

test "the log has each ball's number, its striker and the score after it" {
  board = board_of("innings: T = A, B; # play; bowler: K; 1; wd; lbw; 4")
  expect board.log.map(row => row.line) == [0, 2, 3, 4, 5, 6]
  (single, wide, lbw) = (shorthand.parse("1"), shorthand.parse("wd"), shorthand.parse("lbw"))
  expect board.log[1..].map(row => row.effect) == [
    :noted,
    :scored(Score { number: 1, striker: 0, delivery: single, total: 1, wickets: 0 }),
    :scored(Score { number: 2, striker: 1, delivery: wide, total: 2, wickets: 0 }),
    :scored(Score { number: 2, striker: 1, delivery: lbw, total: 2, wickets: 1 }),
    :uncounted,
  ]
}

// A side with the wickets for a bowler to take five.
const seven = "innings: Town = Ames, Bell, Cole, Dean, Eden, Ford, Gray; bowler: Khan"

// An over in which the striker makes this many, and a leg bye is run off the last ball.
fn over_of(runs: Int) -> Text { "{runs};0;0;0;0;lb" }

test "a batter approaches a milestone, and then reaches it" {
  expect points("{seven}; 43") == ["43 runs have come from over 1."]
  expect headline("{seven}; 44") == "Ames needs 6 more for fifty."
  expect points("{seven}; 44; 2") == ["Ames needs 4 more for fifty."]
  expect headline("{seven}; 44; 6") == "That's fifty for Ames, who has 50 from 2 balls."
  expect headline("{seven}; 90") == "Ames needs 10 more for a century."
  expect headline("{seven}; 98; 4") == "That's a century for Ames, who has 102 from 2 balls."
}

test "a wicket is put in its context" {
  expect headline("{seven}; bowled") == "Ames is out first ball."
  expect headline("{seven}; 0; run out non-striker") == "Bell is out for a duck."
  expect headline("{seven}; 4; 1 run out") == "Ames is out for 5 from 2 balls."
  expect headline("{seven}; 48; lbw")
    == "Ames is out for 48, just 2 short of fifty. That ends a stand of 48."
}

test "a batter who survived a first ball isn't out first ball" {
  expect headline("{seven}; lb; run out non-striker") == "Ames is out for a duck."
  expect headline("{seven}; 0; wd stumped") == "Ames is out for a duck."
}

test "stands and totals have milestones too" {
  expect headline("{seven}; 25; 20; 0; 0") == "Ames and Bell are 5 away from a stand of 50."
  expect headline("{seven}; 25; 26") == "Ames and Bell have put on 51 in 2 balls."
  expect headline("{seven}; 30; lbw; 0; 0; 20") == "The 50 is up for Town, going at 60.00 an over."
  expect headline("{seven}; 30; lbw; 30; lbw; 0; 0; 32; 0; 0; 0") == "Town are 8 short of 100."
}

test "a bowler closes in on five wickets" {
  four = "{seven}{"; 10; lbw".repeat(4)}"
  expect headline("{four}; 2") == "Khan has 4 for 42, and needs one more for five."
  expect headline("{four}; 2; lbw") == "5 wickets for Khan, at a cost of 42 runs."
}

test "a chase, from its target to its result" {
  first = "overs: 2; {seven}; {over_of(20)}; 1;0;0;0;0;0"
  expect headline(first) == "Town finish on 22/0. Ames has the top score for Town, 21 from 7 balls."
  expect headline("{first}; innings: City") == "City need 23 to win."
  expect headline("{first}; innings: City; 0;0;0") == "The required rate stands at 15.33 an over."
  expect headline("{first}; innings: City; 14")
    == "City are 9 runs from victory, with 10 wickets left."
  expect headline("{first}; innings: City; {over_of(2)}; 2")
    == "It has come down to the last over: 18 from 5 balls."
  expect headline("{first}; innings: City; {over_of(2)}; 14")
    == "It has come down to the last over: 6 from 5 balls."
  expect headline("{first}; innings: City; 24")
    == "City won by 10 wickets. No. 1 has the top score for City, 24 from 1 ball."
}

test "a milestone on the last ball isn't lost, and a near miss isn't left hanging" {
  expect headline("overs: 1; {seven}; 0;0;0;0;48;2")
    == "That's fifty for Ames, who has 50 from 6 balls."
  expect not points("overs: 1; {seven}; 0;0;0;0;0;48").any(point => point.contains("needs"))
}

test "a hat-trick is three of one bowler's balls in a row" {
  on_hat_trick = "Two wickets in two balls: Khan (2 for 0) is on a hat-trick."
  expect headline("{seven}; lbw; bowled") == on_hat_trick
  expect headline("{seven}; lbw; dead; bowled; caught") == "A hat-trick for Khan (3 for 0)!"
  expect headline("{seven}; lbw; lbw; lbw; lbw") == "Khan (4 for 0) has 4 wickets in 4 balls!"
  expect headline("{seven}; lbw; bowler: Reid; 1; bowler: Khan; lbw") == on_hat_trick
  for between in ["0", "wd", "run out", "bowler: Reid"] {
    expect not points("{seven}; lbw; {between}; lbw").any(point => point.contains("hat-trick"))
  }
}

test "a hat-trick can end one innings and carry into the next" {
  expect headline("innings: T = A, B, C, D; bowler: K; lbw; lbw; lbw")
    == "A hat-trick for K (3 for 0)!"
  two = "two innings; innings: T = A, B, C; bowler: K; lbw; lbw; innings: U; 1; innings: T"
  expect headline("{two}; bowler: K; lbw") == "A hat-trick for K (1 for 0)!"
}

test "a dead ball doesn't bring back the last innings' hat-trick" {
  three = "two innings; {seven}; lbw; lbw; lbw; innings: U; 1; {seven}; dead"
  expect points(three).count(point => point.contains("hat-trick for")) == 1
  expect headline("{three}; lbw") == "Khan (1 for 0) has 4 wickets in 4 balls!"
}

test "a streak has to be longer than the last to be mentioned" {
  six_dots = "; 0".repeat(6)
  expect points("{seven}; 1; 1; 0;0;0;0;0; wd; 0").is_empty()
  expect points("{seven}; 1; 1{six_dots}; 0; 1{six_dots}") == ["7 balls in a row without a run."]
  expect headline("{seven}; 1; 1{six_dots}; 1{six_dots}{six_dots}")
    == "12 balls in a row without a run."
  expect points("{seven}; 0;0;0;0; 4;4;4; 0; 4;4;4") == ["That's 3 boundaries in a row."]
}

test "a shorter streak isn't mentioned, even if a fifty hid that length the first time" {
  said = points("{seven}; 38; 0;0;0;0;lb; 4;4;4;4; 0; 4;4;4")
  expect said.filter(point => point.contains("in a row")) == ["That's 4 boundaries in a row."]
}

test "an innings line isn't one of the three balls that a minor point waits for" {
  second = "two innings; {seven}; lbw; innings: City; 9; 9"
  expect headline(second) is none and headline("{second}; 0") == "18 runs have come from over 1."
}

test "other unusual spells" {
  expect headline("{seven}{"; 1".repeat(24)}") == "Town haven't hit a boundary for 24 balls."
  expect headline("{seven}; 6; 6; 2; 4") == "18 runs have come from over 1."
  expect headline("{seven}; wd; nb; 0; wd") == "3 balls of over 1 have been wides or no-balls."
  expect headline("{seven}{"; 2b".repeat(16)}") == "Ames has yet to score, after 10 balls."
  expect headline("{seven}; 8; lbw; 2; lbw; 1; lbw; 0")
    == "Town have lost three wickets for 3 runs, from 8/0 to 11/3."
}

test "a bowler's second chance of a hat-trick isn't put in the same words" {
  said = points("{seven}; lbw; lbw; 0; lbw; lbw")
  expect Set.of(said).size == said.size and said.count(point => point.contains("hat-trick")) == 2
}

test "a line that's shown with a ball brings no second talking point" {
  expect points("{seven}; 50; overs: 9") == ["That's fifty for Ames, who has 50 from 1 ball."]
  expect points("{seven}; innings: City; target: 30") == ["City need 30 to win."]
}

test "a talking point has the figures that are on the screen with it" {
  expect points("{seven}; 10; innings: City; 2; target: 50") == ["City need 11 to win."]
}

test "an overs line isn't one of the three balls that a minor point waits for" {
  expect headline("{seven}; wd; wd; lbw; overs: 9; wd; overs: 9") is none
}

test "no two collapses share a wicket, and three further wickets are a new one" {
  six_down = "innings: Town;4;4;caught;6;4;caught;4;4;4;4{";caught;1".repeat(4)}"
  first = "Town have lost three wickets for 2 runs, from 34/2 to 36/5."
  expect points(six_down).filter(point => point.contains("three wickets")) == [first]
  expect points("{six_down};caught;1;caught;1").filter(point => point.contains("three wickets"))
    == [first, "Town have lost three wickets for 2 runs, from 37/5 to 39/8."]
}

test "the top score is given once when play ends, with or after its innings" {
  (kind, result) = each(("", "No result."), ("two innings;", "Match drawn."))
  said = points("{kind}{each("overs: 1;", "")}{town};4;1;2;0;0;0;{each("end", "end;end")}")
  expect said.join(" ").count(result) == 1
  expect said.join(" ").count("Ames has the top score for Town, 5 from 2 balls.") == 1
}

test "the result gives the top score if a fifty took the place of the innings' end" {
  expect headline("overs: 1; {seven}; 0;0;0;0;48;2; end")
    == "No result. Ames has the top score for Town, 50 from 6 balls."
}

const need_seven = "{city};{town}"

test "a side that was said to need ten or fewer isn't then said to be near victory" {
  expect points("{need_seven};0;{each("", "target: 7;")}0;1")[1..] == ["Town need 7 to win."]
  expect points("{need_seven};target: 10;0;0;1")[1..] == ["Town need 10 to win."]
  expect points("overs: 1;{need_seven};0;overs: 5;0;1")[1..]
    == ["It has come down to the last over: 7 from 6 balls."]
}

test "a side that needed more is, and so is one with a new target" {
  near = "Town are 9 runs from victory, with 3 wickets left."
  expect headline("innings: City = Lowe, Moss;6;6;6;bowled;{town};6;4;0") == near
  expect headline("{need_seven};target: 11;2") == near
  expect headline("{need_seven};0;target: 15;6") == near
}
