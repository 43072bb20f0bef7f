// The state of the interface, and what the commentator can do to it. It uses no ports.
import ./board { Row }
import ./correction { Action, Correction, can_change }
import ./innings { balls_per_over }
import ./notice { Notice }
import ./replay { Replay }
import ./words

// The time between balls.
pub type Pace = Duration where it > 0s, "has to be more than 0s"

// The steps that + and - go through.
const paces: List<Pace> = [100ms, 250ms, 500ms, 1s, 2s, 3s, 5s, 10s, 20s, 40s]

pub table Page | title: Str {
  scorecard    | "Scorecard"
  partnerships | "Partnerships"
  balls        | "Balls"
}

pub type Saving = saved | due | failed

// A refusal says why a correction couldn't begin.
pub type Dialog = correction(Correction) | refusal(Text)

pub data App {
  replay: Replay,
  pace: Pace,
  is_playing: Bool = false,
  page: Page = :scorecard,
  // An earlier innings that the pages show. With none, they follow the one in progress.
  earlier_turn: Size? = none,
  // The line of the notes that's selected in the log. With none, it's the latest ball.
  selected_line: Size? = none,
  // While one is open, it takes every key, and play waits.
  dialog: Dialog? = none,
  // Whether the notes are as the file has them. `due` asks main to save them.
  saving: Saving = :saved,
  notice: Notice? = none,
}

pub fn App.notify(edit self, take text: Text) { @notice = Notice { text } }

// Which innings the pages show. It's none before the first has begun.
pub fn App.viewed_turn(self) -> Size? {
  latest = try Size.of(@replay.board.game.turns.size - 1)
  if @earlier_turn is some(earlier) and earlier < latest { earlier } else { latest }
}

// Goes to the innings before, and from the first back to the one in progress.
pub fn App.view_other_innings(edit self) {
  viewed = @viewed_turn() else return
  @earlier_turn = Size.of(viewed - 1)
  @selected_line = none
}

pub fn App.faster(edit self) { @pace = paces.last_where(pace => pace < @pace) else @pace }

pub fn App.slower(edit self) { @pace = paces.first_where(pace => pace > @pace) else @pace }

// Returns false, and stops playing, when the notes have run out.
pub fn App.next_ball(edit self) -> Bool {
  if @replay.forward() { return true }
  @is_playing = false
  @notify("That's the end of the notes.")
  false
}

pub fn App.previous_ball(edit self) -> Bool {
  @is_playing = false
  if @notice?.is_about_undo == true { @notice = none }
  @replay.back()
}

pub fn App.next_over(edit self) {
  while @next_ball() and not @is_between_overs() {}
}

pub fn App.previous_over(edit self) {
  while @previous_ball() and not @is_between_overs() {}
}

// The start and the end of an innings count too.
fn App.is_between_overs(self) -> Bool {
  turn = @replay.board.game.turns.last() else return true
  latest = turn.innings.over.last() else return true
  turn.is_finished()
    or (latest.delivery.is_valid() and turn.innings.valid_balls % balls_per_over == 0)
}

// The log of the innings that the pages show.
pub fn App.log_rows(self) -> [Row] {
  turn = @viewed_turn() else return []
  log = @replay.board.log[..]
  log[log.partition_point(row => row.turn < turn)..log.partition_point(row => row.turn <= turn)]
}

// If the selected line has been removed or taken back, this is the one before it.
pub fn App.selected_row(self, rows: [Row]) -> Size {
  line = @selected_line else return latest_ball(rows)
  rows.find_last_where(row => row.line <= line) else latest_ball(rows)
}

// Selecting the latest ball goes back to following the play.
pub fn App.select(edit self, at: Size) {
  rows = @log_rows()
  if at == @selected_row(rows) { return }
  @selected_line = if at == latest_ball(rows) { none } else { rows[at].line }
}

// Before the first ball of an innings, it's the last row.
fn latest_ball(rows: [Row]) -> Size {
  rows.find_last_where(row => row.entry is :ball(_)) else max(rows.size - 1, 0)
}

// Opens the dialog for the selected line. On the other pages, that's the latest ball.
pub fn App.begin_correction(edit self, action: Action) {
  // The commentator may already be typing, and without a dialog those keys would be commands.
  claim @dialog is not none

  if @page is not :balls { @selected_line = none }
  rows = @log_rows()
  row = rows.get(@selected_row(rows)) else {
    @dialog = :refusal("No line has been shown yet.")
    return
  }

  line = @replay.shown_line(row.line)
  if action is not :insert and not can_change(line) {
    @dialog = :refusal("Only a ball or a bowler, batter or absent line can be changed.")
    return
  }

  typed = if action is :correct { line.without_comment() } else { "" }
  @dialog = :correction(Correction { action, line: row.line, typed })
}

// The dialog closes, unless what was typed is refused.
pub fn App.finish_correction(edit self) {
  // No correction is left out of the file.
  claim identical(@replay, old @replay) or @saving is :due

  some(:correction(correction)) = @dialog.take() else return
  correction.apply(edit @replay) catch mistake {
    @dialog = :correction(Correction { ..correction, mistake: mistake.message })
    return
  }

  @saving = :due
  if correction.action is :insert and @selected_line is not none {
    @selected_line = correction.line + 1
  }

  uncounted = @replay.board.log.count(row => row.entry is :ball(_) and row.effect is :uncounted)
  @notify(
    if uncounted == 0 {
      "Corrected. Press u to undo."
    } else {
      "Corrected. Not counted, as the innings was over: {words.balls(uncounted)}."
    }
  )
}

pub fn App.undo(edit self) {
  // No undo is left out of the file, and none starts or stops the play.
  claim identical(@replay, old @replay) or @saving is :due
  claim @is_playing == old @is_playing

  before = copy @replay
  undone = @replay.undo() else {
    @notify("Nothing to undo.")
    return
  }

  @saving = :due
  if undone.was_inserted and @selected_line is some(selected) and selected >= undone.line {
    @selected_line = selected - 1
  }

  @notice = notice.of_undo(undone, before.shown_lines(), @replay.shown_lines())
}
