// The side panel never makes the same point twice. points.tests tries that on generated matches.
import ./samples { city, headline, points, seven_a_side, town }
import ./desk { expect_rows, screen_after }

test "a streak has to be longer than the last to be mentioned" {
  six_dots = "; 0".repeat(6)
  expect points("{seven_a_side}; 1; 1; 0;0;0;0;0; wd; 0").is_empty()
  expect points("{seven_a_side}; 1; 1{six_dots}; 0; 1{six_dots}")
    == ["7 balls in a row without a run."]
  expect headline("{seven_a_side}; 1; 1{six_dots}; 1{six_dots}{six_dots}")
    == "12 balls in a row without a run."
  expect points("{seven_a_side}; 0;0;0;0; 4;4;4; 0; 4;4;4") == ["That's 3 boundaries in a row."]
}

test "a shorter streak isn't mentioned, even if a fifty hid that length the first time" {
  said = points("{seven_a_side}; 38; 0;0;0;0;lb; 4;4;4;4; 0; 4;4;4")
  expect said.filter(point => point.contains("in a row")) == ["That's 4 boundaries in a row."]
}

test "a dead ball doesn't bring back the last innings' hat-trick" {
  three = "two innings; {seven_a_side}; lbw; lbw; lbw; innings: U; 1; {seven_a_side}; dead"
  expect points(three).count(point => point.contains("hat-trick for")) == 1
  expect headline("{three}; lbw") == "Khan (1 for 0) has 4 wickets in 4 balls!"
}

test "a bowler's second chance of a hat-trick isn't put in the same words" {
  said = points("{seven_a_side}; lbw; lbw; 0; lbw; lbw")
  expect Set.of(said).size == said.size and said.count(point => point.contains("hat-trick")) == 2
}

test "no two collapses share a wicket, and three further wickets are a new one" {
  six_down = "innings: Town;4;4;caught;6;4;caught;4;4;4;4{";caught;1".repeat(4)}"
  first = "Town have lost three wickets for 2 runs, from 34/2 to 36/5."
  expect points(six_down).filter(point => point.contains("three wickets")) == [first]
  expect points("{six_down};caught;1;caught;1").filter(point => point.contains("three wickets"))
    == [first, "Town have lost three wickets for 2 runs, from 37/5 to 39/8."]
}

test "the top score is given once when play ends, with or after its innings" {
  (kind, result) = each(("", "No result."), ("two innings;", "Match drawn."))
  said = points("{kind}{each("overs: 1;", "")}{town};4;1;2;0;0;0;{each("end", "end;end")}")
  expect said.join(" ").count(result) == 1
  expect said.join(" ").count("Ames has the top score for Town, 5 from 2 balls.") == 1
}

test "the result gives the top score if a fifty took the place of the innings' end" {
  expect headline("overs: 1; {seven_a_side}; 0;0;0;0;48;2; end")
    == "No result. Ames has the top score for Town, 50 from 6 balls."
}

const need_seven = "{city};{town}"

test "a side that was said to need ten or fewer isn't then said to be near victory" {
  expect points("{need_seven};0;{each("", "target: 7;")}0;1")[1..] == ["Town need 7 to win."]
  expect points("{need_seven};target: 10;0;0;1")[1..] == ["Town need 10 to win."]
  expect points("overs: 1;{need_seven};0;overs: 5;0;1")[1..]
    == ["It has come down to the last over: 7 from 6 balls."]
}

test "a side that needed more than ten, or has a new target, is said to be near victory" {
  near = "Town are 9 runs from victory, with 3 wickets left."
  expect headline("innings: City = Lowe, Moss;6;6;6;bowled;{town};6;4;0") == near
  expect headline("{need_seven};target: 11;2") == near
  expect headline("{need_seven};0;target: 15;6") == near
}

test "a batter's later injuries aren't put in the same words" {
  again = ";run out;batter: Ames;retired hurt"
  said = points("innings: Town = Ames, Bell, Cole, Dean, Eden;6;retired hurt{again}{again}")
  expect said.filter(point => point.contains("hurt")) == [
    "Ames has retired hurt on 6.",
    "Ames has retired hurt on 6. That's twice in this innings.",
    "Ames has retired hurt on 6. That's 3 times in this innings.",
  ]
}

test "a fifty isn't news again because its batter has resumed" {
  lines = "{town};50;retired hurt;bowled;batter: Ames;0;0;2"
  expect points(lines).count(point => point.contains("fifty")) == 1
  expect_rows(screen_after(lines), ["Town 52/1 0.5 overs", "Ames not out 52 4"])
}

test "a fifty on the ball of an injury isn't news on resuming, but a later century is" {
  expect points("{town};50 retired hurt;bowled;batter: Ames;2;48")
      .filter(point => point.contains("Ames") and not point.contains("Bell"))
    == [
      "Ames has retired hurt on 50. That ends a stand of 50.",
      "Cole is out first ball. Ames resumes on 50.",
      "That's a century for Ames, who has 100 from 3 balls.",
    ]
}
