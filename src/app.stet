// The state of the interface, and what the commentator can do to it. It uses no ports.
import ./innings { balls_per_over }
import ./replay { Replay }

// The time between balls.
pub type Pace = Duration where it > 0s, "has to be more than 0s"

// The steps that + and - go through.
const paces: List<Pace> = [100ms, 250ms, 500ms, 1s, 2s, 3s, 5s, 10s, 20s, 40s]

pub table Page | title: Str {
  scorecard    | "Scorecard"
  partnerships | "Partnerships"
}

pub data App {
  replay: Replay,
  pace: Pace,
  is_playing: Bool = false,
  page: Page = :scorecard,
  // An earlier innings that the pages show. With none, they follow the one in progress.
  earlier_turn: Size? = none,
  notice: Text = "",
}

// Which innings the pages show. It's none before the first has begun.
pub fn App.viewed_turn(self) -> Size? {
  latest = try Size.of(@replay.board.game.turns.size - 1)
  if @earlier_turn is some(earlier) and earlier < latest { earlier } else { latest }
}

// Goes to the innings before, and from the first back to the one in progress.
pub fn App.view_other_innings(edit self) {
  viewed = @viewed_turn() else return
  @earlier_turn = Size.of(viewed - 1)
}

pub fn App.faster(edit self) { @pace = paces.last_where(pace => pace < @pace) else @pace }

pub fn App.slower(edit self) { @pace = paces.first_where(pace => pace > @pace) else @pace }

// Returns false, and stops playing, when the notes have run out.
pub fn App.next_ball(edit self) -> Bool {
  if @replay.forward() { return true }
  @is_playing = false
  @notice = "That's the end of the notes."
  false
}

pub fn App.previous_ball(edit self) -> Bool {
  @is_playing = false
  @replay.back()
}

pub fn App.next_over(edit self) {
  while @next_ball() and not @is_between_overs() {}
}

pub fn App.previous_over(edit self) {
  while @previous_ball() and not @is_between_overs() {}
}

// The start and the end of an innings count too.
fn App.is_between_overs(self) -> Bool {
  turn = @replay.board.game.turns.last() else return true
  latest = turn.innings.over.last() else return true
  turn.is_complete()
    or (latest.delivery.is_valid() and turn.innings.valid_balls % balls_per_over == 0)
}
