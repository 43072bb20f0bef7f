// All that the screen may say about the match, worked out from the lines that have been shown.
import ./entry { Entry }
import ./game { Game, Turn }
import ./notes { Line }

// A line of the notes in the ball-by-ball log. `turn` says which innings it's in.
pub data Row { line: Size, turn: Size, entry: Entry, effect: Effect }

pub type Effect =
  | noted
  | scored(Score)
  // The innings or the match was already over.
  | too_late

// `number` counts valid balls from 1, so a wide has the same number as the ball after it.
pub data Score { number: Int, striker: Size, total: Int, wickets: Int }

pub data Board { game: Game, log: List<Row> = [] }

// This starts from the first line every time, so nothing can be left over from before a
// correction, or from a ball that has been taken back.
pub fn Board.of(lines: [Line]) -> Board uses nothing {
  var board = Board { game: Game.new() }
  for at, line in lines { board.add(at, line.entry) }
  board
}

fn Board.add(edit self, line: Size, next: Entry) {
  before = @game.turns.last().map(turn => (turn.innings.valid_balls, turn.innings.striker))
  counts = @game.apply(next)
  if next is not :ball(_) | :bowler(_) | :innings(_) { return }

  turn = @game.turns.last() else return
  effect: Effect = if not counts {
    :too_late
  } else if next is :ball(_) and before is some((valid_balls, striker)) {
    :scored(score_after(turn, valid_balls + 1, striker))
  } else {
    :noted
  }

  @log.push(Row { line, turn: @game.turns.size - 1, entry: next, effect })
}

fn score_after(turn: Turn, number: Int, striker: Size) -> Score {
  Score { number, striker, total: turn.innings.total, wickets: turn.innings.wickets }
}

test "the log has each ball's number, its striker and the score after it" {
  board = Board.of(notes.parse("innings: T = A, B\n# play\nbowler: K\n1\nwd\nlbw\n4"))
  expect board.log.map(row => row.line) == [0, 2, 3, 4, 5, 6]
  expect board.log[1..].map(row => row.effect) == [
    :noted,
    :scored(Score { number: 1, striker: 0, total: 1, wickets: 0 }),
    :scored(Score { number: 2, striker: 1, total: 2, wickets: 0 }),
    :scored(Score { number: 2, striker: 1, total: 2, wickets: 1 }),
    :too_late,
  ]
}
