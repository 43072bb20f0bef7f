// A change to the notes that the commentator is typing.
import ./notes { Line }
import ./replay { Replay }
import ./shorthand { Mistake }

pub table Action | title: Str {
  correct        | "Correct this line"
  insert         | "Insert a line after this one"
  remove         | "Remove this line?"
}

// `line` is a position in the notes, and `mistake` says why `typed` was last refused.
pub data Correction { action: Action, line: Size, typed: Text = "", mistake: Text = "" }

// Only balls and bowlers can be changed, so the notes always keep their innings.
pub fn can_change(line: Line) -> Bool { line.entry is :ball(_) | :bowler(_) }

// Fails, and changes nothing, if what was typed isn't a ball or a bowler.
pub fn Correction.apply(self, edit replay: Replay) {
  claim if fails { identical(replay, old replay) }

  original = replay.shown_line(@line)
  if @action is :remove { return replay.correct(@line, original.commented_out()) }

  line = original.rewritten(@typed)
  if not can_change(line) {
    fail Mistake { message: "give a ball, or a bowler as in \"bowler: Khan\"" }
  }

  if @action is :insert { replay.insert_after(@line, line) } else { replay.correct(@line, line) }
}
