// A change to the notes that the commentator is typing.
import ./notes { Line }
import ./replay { Replay }
import ./shorthand { Mistake }

pub table Action | title: Str {
  correct        | "Correct this line"
  insert         | "Insert a line after this one"
  remove         | "Remove this line?"
}

// `line` is a position in the notes, and `mistake` says why `typed` was last refused.
pub data Correction { action: Action, line: Size, typed: Text = "", mistake: Text = "" }

// Only balls and the lines about players can be changed, so the notes always keep their innings.
pub fn can_change(line: Line) -> Bool {
  line.entry is :ball(_) | :bowler(_) | :batter(_) | :absent(_)
}

// Fails, and changes nothing, if what was typed isn't such a line, or names an unknown batter.
pub fn Correction.apply(self, edit replay: Replay) {
  require @line < replay.shown
  require @action is :insert or can_change(replay.shown_line(@line))

  spec before = old replay.all_lines()
  spec ending = if before[@line].text.ends_with("\r") { "\r".bytes } else { [] }
  spec text = @typed.trim()
    + if @action is :correct and before[@line].comment() is some(kept) {
      kept.bytes
    } else {
      ending
    }

  claim succeeds == (@action is :remove or is_acceptable(text, before[..@line + 1]))
  claim if fails { identical(replay, old replay) }

  // One line is changed or added, and every other stays as it was.
  spec at = if @action is :insert { @line + 1 } else { @line }
  claim if succeeds {
    replay.all_lines() == before[..at] + [replay.all_lines()[at]] + before[@line + 1..]
  }

  // It's what was typed, with a corrected line's comment and the same line ending, or else the old
  // line as a comment.
  claim if succeeds {
    if @action is :remove {
      replay.all_lines()[at].text == "# removed: {before[@line].text}"
        and replay.all_lines()[at].entry is :remark
    } else {
      replay.all_lines()[at].text == text
    }
  }

  // No comment is lost.
  spec was = before[@line].text.bytes
  claim if succeeds and was.has('#') {
    replay.all_lines()[@line].text.bytes.ends_with(was[was.find_or_end('#')..])
  }

  // It's one more correction to undo.
  claim if succeeds {
    replay.versions() == (old replay).versions() + [replay.all_lines()]
  }

  // The lines that were still to come still are.
  claim replay.all_lines()[replay.shown..] == before[old replay.shown..]

  original = replay.shown_line(@line)
  if @action is :remove { return replay.correct(@line, original.commented_out()) }

  comment = if @action is :correct { original.comment() } else { none }
  line = Line.parse(@typed.trim() + (comment else original.ending()))
  if not can_change(line) {
    fail Mistake { message: "give a ball, or a bowler, batter or absent line" }
  }

  above = replay.shown_lines()[..@line + 1]
  if notes.unknown_name(line.entry, above) is some(message) { fail Mistake { message } }

  if @action is :insert { replay.insert_after(@line, line) } else { replay.correct(@line, line) }
}

spec fn is_acceptable(text: Str, above: [Line]) -> Bool {
  not text.has('\n') and match notes.meaning_of(text) {
    some(:ball(_) | :bowler(_)) => true
    some(:batter(name) | :absent(name)) => {
      start = above.last_where(line => line.entry is :innings(_))
      if start?.entry is some(:innings(side)) { side.order.has(name) }
    }
    else => false
  }
}
