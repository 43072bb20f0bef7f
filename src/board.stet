// All that the screen may say about the match, worked out from the lines that have been shown.
import ./delivery { Delivery }
import ./entry { Entry }
import ./facts
import ./game { Game }
import ./notes { Line }
import ./streaks { Streaks }
import ./talk { Panel }

part board_rules

// A line of the notes in the ball-by-ball log. `turn` says which innings it's in.
pub data Row { line: Size, turn: Size, entry: Entry, effect: Effect }

pub type Effect =
  | noted
  | scored(Score)
  // The innings or the match was already over, or that change of batters couldn't be made.
  | uncounted

// `number` counts valid balls from 1, so a wide has the same number as the ball after it.
// `delivery` is what counted, which has no dismissal if the ball won the match.
pub data Score { number: Int, striker: Size, delivery: Delivery, total: Int, wickets: Int }

pub data Board { game: Game, streaks: Streaks, panel: Panel, log: List<Row> = [] }

fn Board.new() -> Board {
  Board { game: Game.new(), streaks: Streaks.new(), panel: Panel.new() }
}

// This starts from the first line every time, so nothing can be left over from before a
// correction, or from a ball that has been taken back.
pub fn Board.of(lines: [Line]) -> Board uses nothing {
  claim identical(stepped_through(lines), some(result))
  claim is_scored_from(result.game, result.log, lines)

  var board = Board.new(), from = 0
  while from < lines.size {
    invariant from <= lines.size and identical(stepped_through(lines[..from]), some(board))
    invariant is_scored_from(board.game, board.log, lines[..from])
    invariant from == 0 or from == lines.size or lines[from].is_event()

    to = notes.end_of_step(lines, from)
    board.add_step(lines[..to], from)
    from = to
  }

  board
}

// Adds the lines from `from` on, which are shown together. The talking point comes last, so that
// there's only one, and it allows for all of them.
fn Board.add_step(edit self, lines: [Line], from: Size) {
  require from < lines.size

  claim if is_logged_from(old @game, old @log, lines[..from]) { is_logged_from(@game, @log, lines) }
  claim identical(after_all(old @game, lines[from..]), some(@game))
  claim old @panel.points.size <= @panel.points.size <= old @panel.points.size + 1

  // Once there has been a result on the screen, no later step brings the match back to life.
  spec had_result = (old @game).has_result() and lines[from].entry is :ball(_) | :innings(_) | :end
  claim if had_result { @game.can_never_resume() }

  counts = @log_and_apply(lines[..from + 1])
  for at in from + 1..lines.size {
    invariant identical(after_lines(old @game, lines[from..at], false), some(@game))
    invariant if had_result { @game.can_never_resume() }
    invariant if is_logged_from(old @game, old @log, lines[..from]) {
      is_logged_from(@game, @log, lines[..at])
    }

    _ = @log_and_apply(lines[..at + 1])
  }

  apply_lines_that_act_last(edit @game, lines[from..])
  if counts { @find_talking_point(lines[from].entry) }
}

fn apply_lines_that_act_last(edit game: Game, step: [Line]) {
  claim identical(after_lines(old game, step, true), some(game))
  claim has_same_innings(game, old game)

  for at, line in step {
    invariant identical(after_lines(old game, step[..at], true), some(game))

    if line.acts_last() { _ = game.apply(line.entry) }
  }
}

// The line to log is the one that `lines` ends with. If it acts last, it's left for the end of the
// step to apply. Returns false if it's uncounted.
fn Board.log_and_apply(edit self, lines: [Line]) -> Bool {
  require lines.size > 0

  claim identical(after_lines(old @game, lines[lines.size - 1..], false), some(@game))
  claim if is_logged_from(old @game, old @log, lines[..lines.size - 1]) {
    is_logged_from(@game, @log, lines)
  }

  line = lines.size - 1
  next = lines[line].entry
  before = next_ball(@game)
  counts = lines[line].acts_last() or @game.apply(next)
  if next is not :ball(_) | :bowler(_) | :batter(_) | :absent(_) | :innings(_) { return counts }

  turn = @game.turns.last() else return counts
  effect: Effect = if not counts {
    :uncounted
  } else if next is :ball(_) and before is some((number, striker)) {
    innings = turn.innings
    delivery = innings.over[innings.over.size - 1].delivery
    :scored(Score { number, striker, delivery, total: innings.total, wickets: innings.wickets })
  } else {
    :noted
  }

  @log.push(Row { line, turn: @game.turns.size - 1, entry: next, effect })
  counts
}

fn Board.find_talking_point(edit self, latest: Entry) {
  turn = Size.of(@game.turns.size - 1) else return
  innings = @game.turns[turn].innings
  if latest is :innings(_) { @streaks.begin_innings() }
  if latest is :ball(_) and innings.over.last() is some(ball) {
    @streaks.follow(innings.team, ball)
  }

  found = facts.find(@game, @streaks)
  @panel.update(found, turn, innings.valid_balls, is_ball: latest is :ball(_))
}

// The next ball's number, and who will face it.
fn next_ball(game: Game) -> (Int, Size)? {
  turn = try game.turns.last()
  (turn.innings.valid_balls + 1, turn.innings.striker)
}
