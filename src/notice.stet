// The message that takes the place of the keys on the bottom row, for a while.
import ./notes { Line }
import ./replay { Undone }

pub data Notice {
  text: Text,
  // Stepping back clears an undo's message, as it may quote the ball that's being taken back.
  is_about_undo: Bool = false,
  // Whether it takes another row sooner than be cut.
  wraps: Bool = false,
}

// It only has the lines that were shown before the undo and after it, so it gives nothing away.
pub fn of_undo(undone: Undone, before: [Line], after: [Line]) -> Notice {
  corrected =
    before.get(undone.line) else return quoting([], "a correction further on in the notes.")
  if undone.was_inserted {
    return quoting([corrected], "{quoted(corrected)} is taken out.")
  }

  original = after[undone.line]
  if corrected.entry is :remark { return quoting([original], "{quoted(original)} is back.") }
  quoting([corrected, original], "{quoted(corrected)} is {quoted(original)} again.")
}

// No line may lose its "hurt", since "retired" alone is a wicket.
fn quoting(lines: [Line], text: Str) -> Notice {
  Notice { text: "Undone: {text}", is_about_undo: true, wraps: lines.any(line => line.says_hurt()) }
}

fn quoted(line: Line) -> Text { "\"{line.without_comment()}\"" }
