// `lines` has a semicolon between each line of notes and the next.
fn replay_of(lines: Str) -> Replay { Replay.new(notes.parse(lines.replace(";", "\n"))) }

fn Replay.play_to_end(edit self) {
  while @forward() {}
}

fn Replay.total(self) -> Int? { @board.game.turns.last()?.innings.total }

test "it moves one event at a time, in both directions" {
  var replay = replay_of("match: Cup; innings: T; bowler: K; 4; # drinks; bowler: R; 2;")
  expect replay.board.game.title == "Cup" and replay.total() is none and not replay.back()
  for total in [0, 4, 6] { expect replay.forward() and replay.total() == total }
  expect not replay.forward()
  for total in [4, 0] { expect replay.back() and replay.total() == total }
  expect replay.back() and replay.total() is none
}

test "a corrected run gives the later runs to the other batter" {
  var replay = replay_of("innings: T; 2; 4; 6")
  replay.play_to_end()
  replay.correct(1, Line.parse("1"))
  expect replay.board.game.turns[0].innings.batters[..2].map(batter => batter.runs) == [1, 10]
}

test "a correction to the first innings changes the result" {
  var replay = replay_of("overs: 1; innings: T; 4;0;0;0;0;0; innings: U; 6; 1")
  replay.play_to_end()
  expect replay.board.game.outcome() == :by_wickets("U", 10)
  expect replay.board.log.last()?.effect == :uncounted

  replay.insert_after(2, Line.parse("5wd"))
  expect replay.board.game.outcome() is none and replay.board.game.turns[1].runs_needed() == 3
}
