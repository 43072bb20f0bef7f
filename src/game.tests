import ./samples

// Applies each line in the order that it's written, with no board.
fn game_after(lines: Str) -> Game {
  var game = Game.new()
  for line in samples.parse(lines) { _ = game.apply(line.entry) }
  game
}

const first_innings = "overs: 1; innings: Town = A, B, C; 4; wd; 0; 0; 0; 0; 1"
const chase = "{first_innings}; innings: City = X, Y, Z"

test "the second side chases one more than the first made" {
  turn = game_after("{chase}; 2; nb").turns[1]
  expect turn.target == 7 and turn.runs_needed() == 4 and turn.balls_left() == 5
}

test "results of a match with one innings each" {
  expect game_after(each(first_innings, chase, "{chase}; 6")).outcome() is none
  expect game_after("{chase}; bowled; 6; 1").outcome() == :by_wickets("City", 1)
  expect game_after("{chase}; 2; bowled; lbw").outcome() == :by_runs("Town", 4)
  expect game_after("{chase}; 1; 1; 1; 1; 1; 1").outcome() == :tie
  expect game_after("{chase}; 1; end").outcome() == :unfinished
  expect game_after("{chase}; 6; 1; end").outcome() == :by_wickets("City", 2)
}

test "nobody is out after the winning run" {
  expect game_after("{chase}; bowled; 6; wd stumped").outcome() == :by_wickets("City", 1)
}

test "a ball after the end of the innings doesn't count" {
  before = each(
    Game.new(),
    game_after(each(first_innings, "{chase}; bowled; lbw", "{chase}; 6; 6", "{chase}; end")),
  )
  var game = copy before
  expect not game.apply(:ball(Delivery { runs: 4 }))
  expect game == Game { ..before, step: Step {} }
}

test "rain can shorten a chase and change its target" {
  game = game_after("{first_innings}; overs: 3; innings: City; 1; overs: 2; target: 3")
  expect game.turns[0].is_finished()
  expect game.turns[1].balls_left() == 11 and game.turns[1].runs_needed() == 2
}

test "a chase that rain has ended is judged by its revised target" {
  stopped = "overs: 2; innings: Town; 18; innings: City; 6; 4; 0; 0; 0; 0; overs: 1"
  expect game_after("{stopped}; target: 10").outcome() == :by_runs("City", 1)
  expect game_after("{stopped}; # rain; target: 11").outcome() == :tie
  expect game_after("{stopped}; target: 14").outcome() == :by_runs("Town", 3)

  // The result has been on the screen by the time of any later step.
  expect game_after("{stopped}; {each("0", "end")}; target: 10").outcome() == :by_runs("Town", 8)
}

test "two innings each, with a declaration and a follow-on" {
  follow_on = "two innings; innings: Town; 6; innings: City = X, Y; 1; lbw; innings: City = X, Y"
  expect game_after(follow_on).turns[2].target is none
    and game_after(follow_on).lead_of("City") == -5
  expect game_after("{follow_on}; 2; lbw").outcome() == :by_innings("Town", 3)
  expect game_after("{follow_on}; 5; lbw").outcome() is none
  expect game_after("{follow_on}; 6; 2; lbw; innings: Town").turns[3].target == 4
}

test "a side that's still behind loses by an innings, even if it wasn't all out" {
  closed = "two innings; innings: Town; 1; innings: City; 6; innings: Town"
  expect game_after("{closed}; 1; innings: City").outcome() == :by_innings("City", 4)
  expect game_after("{closed}; 4; innings: City").outcome() == :by_innings("City", 1)
  expect game_after("{closed}; 5; innings: City").outcome() is none
}
