// What a commentator can do to the replay and the notes, for tests to generate.
import ./desk { clear, escape, left, right, up }
import ./generated { Ball, Bowler, Place, batters }

pub type Step =
  | forward
  | back
  | over
  | select
  | other_innings
  | correct(Ball)
  | insert(Ball)
  | name_bowler(Bowler)
  | name_batter(Place)
  | add_absence(Place)
  | remove
  | undo

pub fn Step.keys(self) -> Text {
  match self {
    :forward => right
    :back => left
    :over => "n"
    :select => up
    :other_innings => "v"
    :correct(ball) => "e{clear}{ball.written()}\r"
    :insert(ball) => "i{ball.written()}\r"
    :name_bowler(bowler) => "e{clear}bowler: {bowler.name}\r"
    :name_batter(place) => "e{clear}batter: {batters[place]}\r"
    :add_absence(place) => "iabsent: {batters[place]}\r"
    :remove => "x\r"
    :undo => "u"
  }
}

// The step's keys one at a time, on the list of balls, and then Esc in case a dialog refused them.
pub fn Step.strokes(self) -> List<Text> {
  keys = @keys()
  strokes = if keys.starts_with(escape) { [keys] } else { keys.char_list().map(key => "{key}") }
  ["3"] + strokes + [escape]
}
