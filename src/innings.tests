import ./shorthand

fn four_a_side() -> Innings {
  Innings.new(Side { team: "Town", order: ["A", "B", "C", "D"] })
}

// `balls` has the shorthand for each delivery, with commas between.
fn Innings.bowl_all(edit self, bowler: Text, balls: Str) {
  for line in balls.split(',') { @bowl(bowler, shorthand.parse(line), uses_up_overs: false) }
}

fn after(balls: Str) -> Innings {
  var innings = four_a_side()
  innings.bowl_all("Khan", balls)
  innings
}

// The striker's name, and then the non-striker's.
fn ends_after(balls: Str) -> Text {
  innings = after(balls)
  innings.batters[innings.striker].name + innings.batters[innings.non_striker].name
}

test "runs go to the batter, the extras and the bowler" {
  innings = after("4, 1, 3wd, 6 nb, 2b, lb, pen, dead")
  expect innings.total == 23 and innings.valid_balls == 5
  expect innings.batters[0] == Batter { name: "A", runs: 5, balls: 3, fours: 1, status: :batting }
  expect innings.batters[1] == Batter { name: "B", runs: 6, balls: 3, sixes: 1, status: :batting }
  expect innings.extras == Extras { wides: 3, no_balls: 1, byes: 2, leg_byes: 1, penalties: 5 }
  expect innings.bowlers == [Bowler { name: "Khan", balls: 5, runs: 15 }]
}

test "the batters swap ends on odd runs and between overs" {
  expect ends_after(each("1", "3", "lb", "2wd", "1 nb", "0,0,0,0,0,0", "0,0,0,0,0,0,wd")) == "BA"
  expect ends_after(each("2", "wd", "nb", "0,0,0,0,0,1", "0,0,0,0,0,wd")) == "AB"
}

test "the next batter takes the end of the one who's out" {
  expect ends_after("bowled") == "CB"
  expect ends_after("caught crossed") == "BC"
  expect ends_after("0,0,0,0,0,lbw") == "BC"
  expect ends_after("1 run out") == "BC"
  expect ends_after("run out non-striker") == "AC"
  expect ends_after("1 run out non-striker") == "CA"
  expect ends_after("1 run out non-striker crossed") == "AC"
}

test "a wicket ends a partnership, and the last one ends the innings" {
  innings = after("4, wd, bowled, 1, 2 run out, stumped")
  expect innings.is_all_out() and innings.bowlers[0].wickets == 2
  expect innings.partnerships == [
    Partnership { number: 1, first: 0, second: 1, runs: 5, balls: 2, ending: :wicket },
    Partnership { number: 2, first: 1, second: 2, runs: 3, balls: 2, ending: :wicket },
    Partnership { number: 3, first: 2, second: 3, runs: 0, balls: 1, ending: :wicket },
  ]
}

test "a maiden is one bowler's whole over, with nothing charged to that bowler" {
  expect after("0,4b,0,lb,0,bowled").bowlers[0].maidens == 1
  expect after("0,0,0,0,0,0,0,0,0,0,0,0,dead").bowlers[0].maidens == 2
  expect after(each("0,0,0,0,0", "wd,0,0,0,0,0,0", "0,0,0,0,0,1")).bowlers[0].maidens == 0

  var shared_over = after("0,0,0")
  shared_over.bowl_all("Reid", "0,0,0")
  expect shared_over.bowlers.map(bowler => (bowler.balls, bowler.maidens)) == [(3, 0), (3, 0)]
}

test "a retirement between overs doesn't cost the next bowler a maiden" {
  var innings = after("0,0,0,0,0,0,dead retired")
  innings.bowl_all("Reid", "0,0,0,0,0,0")
  expect innings.bowlers.map(bowler => bowler.maidens) == [1, 1]
}
