// All that the screen may say about the match, worked out from the lines that have been shown.
import ./entry { Entry }
import ./facts { Findings }
import ./game { Game }
import ./notes { Line }
import ./streaks { Streaks }
import ./talk { Panel }

// A line of the notes in the ball-by-ball log. `turn` says which innings it's in.
pub data Row { line: Size, turn: Size, entry: Entry, effect: Effect }

pub type Effect =
  | noted
  | scored(Score)
  // The innings or the match was already over.
  | too_late

// `number` counts valid balls from 1, so a wide has the same number as the ball after it.
pub data Score { number: Int, striker: Size, total: Int, wickets: Int }

pub data Board { game: Game, streaks: Streaks, panel: Panel, log: List<Row> = [] }

// This starts from the first line every time, so nothing can be left over from before a
// correction, or from a ball that has been taken back.
pub fn Board.of(lines: [Line]) -> Board uses nothing {
  claim identical(stepped_through(lines), some(result))

  var board = Board.new(), from = 0
  while from < lines.size {
    invariant from <= lines.size and identical(stepped_through(lines[..from]), some(board))
    invariant from == 0 or from == lines.size or lines[from].is_event()

    to = notes.end_of_step(lines, from)
    board.add_step(lines[..to], from)
    from = to
  }

  board
}

fn Board.new() -> Board {
  Board { game: Game.new(), streaks: Streaks.new(), panel: Panel.new() }
}

// The board after the last step of these lines, in terms of the board before that step. To a proof,
// it's none if a step would panic.
pub spec fn stepped_through(lines: [Line]) -> Board? {
  decreases lines.size

  if lines.size == 0 { return Board.new() }
  from = lines.find_last_where(line => line.is_event()) else 0
  after_step(try stepped_through(lines[..from]), lines, from)
}

// This is for claims, which can't call a method that edits.
fn after_step(before: Board, lines: [Line], from: Size) -> Board? {
  var board = copy before
  board.add_step(lines, from)
  board
}

// The last step of these lines, which begins at `from`, brings at most one talking point.
pub proof fn one_point_a_step(lines: [Line], from: Size, before: Board, after: Board) {
  require lines.find_last_where(line => line.is_event()) == from
  require identical(stepped_through(lines[..from]), some(before))
  require identical(stepped_through(lines), some(after))

  claim before.panel.points.size <= after.panel.points.size <= before.panel.points.size + 1
}

// Adds the lines from `from` on, which are shown together. The talking point comes last, so that
// there's only one, and it allows for any new overs or target.
fn Board.add_step(edit self, lines: [Line], from: Size) {
  require from < lines.size

  claim old @panel.points.size <= @panel.points.size <= old @panel.points.size + 1

  counts = @add(from, lines[from].entry)
  for at in from + 1..lines.size { _ = @add(at, lines[at].entry) }
  if counts { @find_talking_point(lines[from].entry) }
}

// Returns false if the line came too late to count.
fn Board.add(edit self, line: Size, next: Entry) -> Bool {
  before = next_ball(@game)
  counts = @game.apply(next)
  if next is not :ball(_) | :bowler(_) | :innings(_) { return counts }

  turn = @game.turns.last() else return counts
  effect: Effect = if not counts {
    :too_late
  } else if next is :ball(_) and before is some((number, striker)) {
    :scored(Score { number, striker, total: turn.innings.total, wickets: turn.innings.wickets })
  } else {
    :noted
  }

  @log.push(Row { line, turn: @game.turns.size - 1, entry: next, effect })
  counts
}

fn Board.find_talking_point(edit self, latest: Entry) {
  turn = Size.of(@game.turns.size - 1) else return
  side = @game.turns[turn].innings
  if latest is :innings(_) { @streaks.begin_innings() }
  if latest is :ball(_) and side.over.last() is some(ball) { @streaks.follow(side.team, ball) }

  var findings = Findings { turn }
  findings.add_milestones(@game)
  @streaks.report(side, @game.is_in_play(), edit findings)
  @panel.update(findings.facts, side.valid_balls)
}

// The next ball's number, and who will face it.
fn next_ball(game: Game) -> (Int, Size)? {
  turn = try game.turns.last()
  (turn.innings.valid_balls + 1, turn.innings.striker)
}
