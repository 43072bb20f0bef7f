import ./samples { replay_of }

fn Replay.play_to_end(edit self) {
  while @forward() {}
}

fn Replay.total(self) -> Int? { @board.game.turns.last()?.innings.total }

test "the replay moves one event at a time, in both directions" {
  var replay = replay_of("match: Cup; innings: T; bowler: K; 4; # drinks; bowler: R; 2;")
  expect replay.board.game.title == "Cup" and replay.total() is none and not replay.back()
  for total in [0, 4, 6] { expect replay.forward() and replay.total() == total }
  expect not replay.forward()
  for total in [4, 0] { expect replay.back() and replay.total() == total }
  expect replay.back() and replay.total() is none
}

test "a corrected run gives the later runs to the other batter" {
  var replay = replay_of("innings: T; 2; 4; 6")
  replay.play_to_end()
  replay.correct(1, Line.parse("1"))
  expect replay.board.game.turns[0].innings.batters[..2].map(batter => batter.runs) == [1, 10]
}

test "a correction to the first innings changes the result" {
  var replay = replay_of("overs: 1; innings: T; 4;0;0;0;0;0; innings: U; 6; 1")
  replay.play_to_end()
  expect replay.board.game.outcome() == :by_wickets("U", 10)
  expect replay.board.log.last()?.effect == :uncounted

  replay.insert_after(2, Line.parse("5wd"))
  expect replay.board.game.outcome() is none and replay.board.game.turns[1].runs_needed() == 3
}

test "corrections are undone from the latest to the first" {
  var replay = replay_of("innings: T; 4; 1; 2")
  replay.play_to_end()
  opened = copy replay
  replay.insert_after(1, Line.parse("wd"))
  with_wide = copy replay
  replay.correct(4, Line.parse("6"))
  expect replay.undo() == Undone { line: 4, was_inserted: false } and replay == with_wide
  expect replay.undo() == Undone { line: 2, was_inserted: true } and replay == opened
  expect replay.undo() is none and replay == opened
}

test "undoing a correction that's further on shows no more balls" {
  var replay = replay_of("innings: T; 4; 1; 2"), plain = copy replay
  replay.play_to_end()
  replay.insert_after(2, Line.parse("wd"))
  replay.correct(4, Line.parse("6"))
  while replay.total() != 4 { _ = replay.back() }
  expect replay.undo() is not none and replay.undo() is not none
  expect plain.forward() and plain.forward() and replay == plain
}

test "if an undo takes away the next ball, the lines after it join the ball before" {
  var replay = replay_of("innings: T; bowled; bowler: K; batter: No. 5; 2")
  expect replay.forward() and replay.forward()
  before = copy replay
  if each(true, false) {
    replay.insert_after(1, Line.parse("wd"))
  } else {
    replay.correct(2, Line.parse("wd"))
  }

  expect replay.back() and replay.shown == 2
  expect replay.undo() is not none and replay == before
}
