// What the claims about a board mean. None of this runs.
part of board

// The match and its log are what these lines say.
pub spec fn is_scored_from(game: Game, log: [Row], lines: [Line]) -> Bool {
  identical(game_after(lines), some(game)) and is_logged_from(game, log, lines)
}

spec fn is_logged_from(game: Game, log: [Row], lines: [Line]) -> Bool {
  has_each_innings(game, lines)
    and is_copied_from(log, lines)
    and (game.turns.size == 0 or has_each_ball(log, lines))
    and is_in_right_innings(log, lines)
    and adds_up(game, log)
}

// The match after each of these lines has been applied once, a step at a time. To a proof, it's
// none if that would panic.
spec fn game_after(lines: [Line]) -> Game? {
  decreases lines.size

  if lines.size == 0 { return Game.new() }
  from = lines.find_last_where(line => line.is_event()) else 0
  after_all(try game_after(lines[..from]), lines[from..])
}

// A step's lines go in order, except that its bowler, overs and target lines act last.
spec fn after_all(game: Game, step: [Line]) -> Game? {
  after_lines(try after_lines(game, step, false), step, true)
}

// Applies just the lines that act last, or just the others.
spec fn after_lines(game: Game, lines: [Line], acting_last: Bool) -> Game? {
  decreases lines.size

  line = lines.last() else return game
  before = try after_lines(game, lines[..lines.size - 1], acting_last)
  acts_last = line.entry is :bowler(_) | :overs(_) | :target(_)
  if acts_last == acting_last { after_line(before, line.entry) } else { before }
}

// No innings has changed, and a match that could never resume still can't.
spec fn has_same_innings(game: Game, before: Game) -> Bool {
  game.turns.size == before.turns.size
    and (every at, turn in game.turns { turn.innings == before.turns[at].innings })
    and if before.can_never_resume() { game.can_never_resume() }
}

spec fn innings_in(lines: [Line]) -> Int { lines.count(line => line.entry is :innings(_)) }

// Each innings line begins an innings, unless the match is over.
spec fn has_each_innings(game: Game, lines: [Line]) -> Bool {
  game.turns.size == innings_in(lines) or game.can_never_resume()
}

// The log has lines as they were written, in order and once each.
spec fn is_copied_from(log: [Row], lines: [Line]) -> Bool {
  (every row in log { row.line < lines.size and row.entry == lines[row.line].entry })
    and (every at in 1..log.size { log[at - 1].line < log[at].line })
}

spec fn has_each_ball(log: [Row], lines: [Line]) -> Bool {
  every at, line in lines {
    if line.entry is :ball(_) and innings_in(lines[..at]) > 0 {
      any row in log { row.line == at }
    }
  }
}

// A ball that counts is in the innings of the last innings line above it.
spec fn is_in_right_innings(log: [Row], lines: [Line]) -> Bool {
  every row in log {
    if row.effect is :scored(_) {
      row.line < lines.size and row.turn + 1 == innings_in(lines[..row.line])
    }
  }
}

// An innings has the runs and the valid balls of its own rows, and no others.
spec fn adds_up(game: Game, log: [Row]) -> Bool {
  (every row in log { row.turn < game.turns.size }) and every at, turn in game.turns {
    turn.innings.total == log.sum(row => runs_for(at, row))
      and turn.innings.valid_balls == log.sum(row => valid_balls_for(at, row))
  }
}

spec fn runs_for(turn: Int, row: Row) -> Int {
  if row.turn == turn and row.effect is :scored(_) and row.entry is :ball(ball) {
    ball.runs + ball.call_runs + ball.byes + ball.leg_byes + ball.penalties
  } else {
    0
  }
}

spec fn valid_balls_for(turn: Int, row: Row) -> Int {
  counts = row.turn == turn and row.effect is :scored(_)
  if counts and row.entry is :ball(ball) and ball.call is :fair { 1 } else { 0 }
}

// The board after the last step of these lines, in terms of the board before that step.
pub spec fn stepped_through(lines: [Line]) -> Board? {
  decreases lines.size

  if lines.size == 0 { return Board.new() }
  from = lines.find_last_where(line => line.is_event()) else 0
  after_step(try stepped_through(lines[..from]), lines, from)
}

// A claim can't call a method that edits, so it calls one of these two.
fn after_line(before: Game, next: Entry) -> Game? {
  var game = copy before
  _ = game.apply(next)
  game
}

fn after_step(before: Board, lines: [Line], from: Size) -> Board? {
  var board = copy before
  board.add_step(lines, from)
  board
}
