// `lines` has a semicolon between each line of notes and the next.
fn board_of(lines: Str) -> Board { Board.of(notes.parse(lines.replace(";", "\n"))) }

fn points(lines: Str) -> List<Text> { board_of(lines).panel.points.map(point => point.fact.words) }

// The point at the front of the panel.
fn headline(lines: Str) -> Text? {
  if board_of(lines).panel.is_current { points(lines).last() } else { none }
}

test "the log has each ball's number, its striker and the score after it" {
  board = board_of("innings: T = A, B; # play; bowler: K; 1; wd; lbw; 4")
  expect board.log.map(row => row.line) == [0, 2, 3, 4, 5, 6]
  expect board.log[1..].map(row => row.effect) == [
    :noted,
    :scored(Score { number: 1, striker: 0, total: 1, wickets: 0 }),
    :scored(Score { number: 2, striker: 1, total: 2, wickets: 0 }),
    :scored(Score { number: 2, striker: 1, total: 2, wickets: 1 }),
    :too_late,
  ]
}

const town = "innings: Town = Ames, Bell, Cole, Dean, Eden, Ford, Gray; bowler: Khan"

// An over in which the striker makes this many, and then keeps the strike with a leg bye.
fn over_of(runs: Int) -> Text { "{runs};0;0;0;0;lb" }

test "a batter approaches a milestone, and then reaches it" {
  expect points("{town}; 43").is_empty()
  expect headline("{town}; 44") == "Ames needs 6 more for fifty."
  expect points("{town}; 44; 2") == ["Ames needs 4 more for fifty."]
  expect headline("{town}; 44; 6") == "That's fifty for Ames, who has 50 from 2 balls."
  expect headline("{town}; 90") == "Ames needs 10 more for a century."
  expect headline("{town}; 98; 4") == "That's a century for Ames, who has 102 from 2 balls."
}

test "a wicket is put in its context" {
  expect headline("{town}; bowled") == "Ames is out first ball."
  expect headline("{town}; 0; run out non-striker") == "Bell is out for a duck."
  expect headline("{town}; 4; 1 run out") == "Ames is out for 5 from 2 balls."
  expect headline("{town}; 48; lbw")
    == "Ames is out for 48, just 2 short of fifty. That ends a stand of 48."
}

test "stands and totals have milestones too" {
  expect headline("{town}; 25; 20") == "Ames and Bell are 5 away from a stand of 50."
  expect headline("{town}; 25; 26") == "Ames and Bell have put on 51 in 2 balls."
  expect headline("{town}; 30; lbw; 0; 0; 20") == "The 50 is up for Town, going at 60.00 an over."
  expect headline("{town}; 30; lbw; 30; lbw; 0; 0; 32") == "Town are 8 short of 100."
}

test "a bowler closes in on five wickets" {
  four = "{town}{"; 10; lbw".repeat(4)}"
  expect headline("{four}; 2") == "Khan has 4 for 42, and needs one more for five."
  expect headline("{four}; 2; lbw") == "5 wickets for Khan, at a cost of 42 runs."
}

test "a chase, from its target to its result" {
  first = "overs: 2; {town}; {over_of(20)}; 1;0;0;0;0;0"
  expect headline(first) == "Town finish on 22/0. Ames has the top score for Town, 21 from 7 balls."
  expect headline("{first}; innings: City") == "City need 23 to win."
  expect headline("{first}; innings: City; 0;0;0") == "The required rate stands at 15.33 an over."
  expect headline("{first}; innings: City; 14")
    == "City are 9 runs from victory, with 10 wickets left."
  expect headline("{first}; innings: City; {over_of(2)}; 2")
    == "It has come down to the last over: 18 from 5 balls."
  expect headline("{first}; innings: City; 24")
    == "City won by 10 wickets. No. 1 has the top score for City, 24 from 1 ball."
}

test "a milestone on the last ball isn't lost, and a near miss isn't left hanging" {
  expect headline("overs: 1; {town}; 0;0;0;0;48;2")
    == "That's fifty for Ames, who has 50 from 6 balls."
  expect not points("overs: 1; {town}; 0;0;0;0;0;48").any(point => point.contains("needs"))
}
