// The talking points that a match brings, and their words.
import ./samples { headline, points, seven_a_side, town }

// An over in which the striker makes this many, and a leg bye is run off the last ball.
fn over_of(runs: Int) -> Text { "{runs};0;0;0;0;lb" }

test "a batter approaches a milestone, and then reaches it" {
  expect points("{seven_a_side}; 43") == ["43 runs have come from over 1."]
  expect headline("{seven_a_side}; 44") == "Ames needs 6 more for fifty."
  expect points("{seven_a_side}; 44; 2") == ["Ames needs 4 more for fifty."]
  expect headline("{seven_a_side}; 44; 6") == "That's fifty for Ames, who has 50 from 2 balls."
  expect headline("{seven_a_side}; 90") == "Ames needs 10 more for a century."
  expect headline("{seven_a_side}; 98; 4") == "That's a century for Ames, who has 102 from 2 balls."
}

test "a batter approaches a double century, and then reaches it" {
  expect headline("{town};98;98") == "Ames needs 4 more for a double century."
  expect headline("{town};98;98;4") == "That's a double century for Ames, who has 200 from 3 balls."
}

test "a wicket is put in its context" {
  expect headline("{seven_a_side}; bowled") == "Ames is out first ball."
  expect headline("{seven_a_side}; 0; run out non-striker") == "Bell is out for a duck."
  expect headline("{seven_a_side}; 4; 1 run out") == "Ames is out for 5 from 2 balls."
  expect headline("{seven_a_side}; 48; lbw")
    == "Ames is out for 48, just 2 short of fifty. That ends a stand of 48."
}

test "a batter who survived a first ball isn't out first ball" {
  expect headline("{seven_a_side}; lb; run out non-striker") == "Ames is out for a duck."
  expect headline("{seven_a_side}; 0; wd stumped") == "Ames is out for a duck."
}

test "stands and totals have milestones too" {
  expect headline("{seven_a_side}; 25; 20; 0; 0") == "Ames and Bell are 5 away from a stand of 50."
  expect headline("{seven_a_side}; 25; 26") == "Ames and Bell have put on 51 in 2 balls."
  expect headline("{seven_a_side}; 30; lbw; 0; 0; 20")
    == "The 50 is up for Town, going at 60.00 an over."
  expect headline("{seven_a_side}; 30; lbw; 30; lbw; 0; 0; 32; 0; 0; 0")
    == "Town are 8 short of 100."
}

test "a bowler closes in on five wickets" {
  four = "{seven_a_side}{"; 10; lbw".repeat(4)}"
  expect headline("{four}; 2") == "Khan has 4 for 42, and needs one more for five."
  expect headline("{four}; 2; lbw") == "5 wickets for Khan, at a cost of 42 runs."
}

test "a chase, from its target to its result" {
  first = "overs: 2; {seven_a_side}; {over_of(20)}; 1;0;0;0;0;0"
  expect headline(first) == "Town finish on 22/0. Ames has the top score for Town, 21 from 7 balls."
  expect headline("{first}; innings: City") == "City need 23 to win."
  expect headline("{first}; innings: City; 0;0;0") == "The required rate stands at 15.33 an over."
  expect headline("{first}; innings: City; 14")
    == "City are 9 runs from victory, with 10 wickets left."
  expect headline("{first}; innings: City; {over_of(2)}; 2")
    == "It has come down to the last over: 18 from 5 balls."
  expect headline("{first}; innings: City; {over_of(2)}; 14")
    == "It has come down to the last over: 6 from 5 balls."
  expect headline("{first}; innings: City; 24")
    == "City won by 10 wickets. No. 1 has the top score for City, 24 from 1 ball."
}

test "a milestone on the last ball isn't lost, and a near miss isn't left hanging" {
  expect headline("overs: 1; {seven_a_side}; 0;0;0;0;48;2")
    == "That's fifty for Ames, who has 50 from 6 balls."
  expect not points("overs: 1; {seven_a_side}; 0;0;0;0;0;48").any(point => point.contains("needs"))
}

test "a hat-trick is three of one bowler's balls in a row" {
  on_hat_trick = "Two wickets in two balls: Khan (2 for 0) is on a hat-trick."
  expect headline("{seven_a_side}; lbw; bowled") == on_hat_trick
  expect headline("{seven_a_side}; lbw; dead; bowled; caught") == "A hat-trick for Khan (3 for 0)!"
  expect headline("{seven_a_side}; lbw; lbw; lbw; lbw")
    == "Khan (4 for 0) has 4 wickets in 4 balls!"
  expect headline("{seven_a_side}; lbw; bowler: Reid; 1; bowler: Khan; lbw") == on_hat_trick
  for between in ["0", "wd", "run out", "bowler: Reid"] {
    expect not points("{seven_a_side}; lbw; {between}; lbw")
      .any(point => point.contains("hat-trick"))
  }
}

test "a hat-trick can end one innings and carry into the next" {
  expect headline("innings: T = A, B, C, D; bowler: K; lbw; lbw; lbw")
    == "A hat-trick for K (3 for 0)!"
  two = "two innings; innings: T = A, B, C; bowler: K; lbw; lbw; innings: U; 1; innings: T"
  expect headline("{two}; bowler: K; lbw") == "A hat-trick for K (1 for 0)!"
}

test "an innings line isn't one of the three balls that a minor point waits for" {
  second = "two innings; {seven_a_side}; lbw; innings: City; 9; 9"
  expect headline(second) is none and headline("{second}; 0") == "18 runs have come from over 1."
}

test "a drought, a big or wayward over, a slow start and a collapse are each raised" {
  expect headline("{seven_a_side}{"; 1".repeat(24)}") == "Town haven't hit a boundary for 24 balls."
  expect headline("{seven_a_side}; 6; 6; 2; 4") == "18 runs have come from over 1."
  expect headline("{seven_a_side}; wd; nb; 0; wd")
    == "3 balls of over 1 have been wides or no-balls."
  expect headline("{seven_a_side}{"; 2b".repeat(16)}") == "Ames has yet to score, after 10 balls."
  expect headline("{seven_a_side}; 8; lbw; 2; lbw; 1; lbw; 0")
    == "Town have lost three wickets for 3 runs, from 8/0 to 11/3."
}

test "a line that's shown with a ball brings no second talking point" {
  expect points("{seven_a_side}; 50; overs: 9")
    == ["That's fifty for Ames, who has 50 from 1 ball."]
  expect points("{seven_a_side}; innings: City; target: 30") == ["City need 30 to win."]
}

test "a talking point has the figures that are on the screen with it" {
  expect points("{seven_a_side}; 10; innings: City; 2; target: 50") == ["City need 11 to win."]
}

test "an overs line isn't one of the three balls that a minor point waits for" {
  expect headline("{seven_a_side}; wd; wd; lbw; overs: 9; wd; overs: 9") is none
}

test "a collapse counts only real wickets, and all the runs between them" {
  two_down = "innings: Town;bowler: Khan;4;bowled;2;retired hurt;2;bowled;0"
  expect not points(two_down).any(point => point.contains("three wickets"))
  expect points("{two_down};bowled;0;0;0")
    .has("Town have lost three wickets for 4 runs, from 4/0 to 8/3.")
}

test "an injury doesn't keep a collapse in the news for more than an over" {
  late = "innings: Town;lbw;lbw;lbw{";0 retired hurt".repeat(6)}"
  expect points("{late};dead").any(point => point.contains("three wickets"))
  expect not points("{late};0").any(point => point.contains("three wickets"))
}

test "two stands for the same wicket each have their milestones" {
  said = points("{town};25;26;retired hurt;26;25b")
  expect said.filter(point => point.contains("put on"))
    == ["Ames and Bell have put on 51 in 2 balls.", "Ames and Cole have put on 51 in 2 balls."]
}

test "a wicket or an injury says who is resuming" {
  hurt = "{town};4;retired hurt;2"
  expect points("{hurt};bowled;batter: Ames;6").last()
    == "Cole is out for 2 from 2 balls. Ames resumes on 4."
  expect points("{hurt};retired hurt;batter: Ames").last()
    == "Cole has retired hurt on 2. Ames resumes on 4."
  expect points("{hurt};bowled;batter: Ames;batter: Dean").last()
    == "Cole is out for 2 from 2 balls."
}

test "a fifty on the last ball of an innings is news, even if its batter is hurt" {
  expect points("innings: Town = Ames, Bell;50 retired hurt")
    == ["That's fifty for Ames, who has 50 from 1 ball."]
}

test "a fifty on the last ball is news even if its batter leaves, as when a side is all out" {
  expect points("overs: 1;{town};0;0;0;0;48;2 {each("run out", "retired hurt")}").last()
    == "That's fifty for Ames, who has 50 from 6 balls."
}
