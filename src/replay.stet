// The notes, and how far through them the replay is. The lines that are still to come are private
// to this module, and the rest of the program draws from `board`.
import ./board { Board }
import ./notes { Line }

// What a correction did to the line at `at`. It has no `original` if it inserted that line.
type Change { at: Size, original: Line? }

// The screen copies its state for every key, and Frozen makes that cheap.
pub type Replay {
  lines: Frozen<List<Line>>,
  // The corrections that can be undone, oldest first.
  changes: Frozen<List<Change>>,
  // How many lines have been shown.
  pub readonly shown: Size,
  pub readonly board: Frozen<Board>,
}
  claim @shown <= @lines.size
  // The board is what the shown lines make it, whatever was played or corrected on the way, and
  // whatever comes next.
  claim identical(@board, Frozen.of(Board.of(@lines[..@shown])))
  // This says the same a step at a time, so that a proof can compare one board with the next.
  claim board.stepped_through(@lines[..@shown]) is some(stepped)
    and identical(@board, Frozen.of(stepped))
  // It never stops between an event and the lines that are shown with it.
  claim @shown == @lines.size or is_event_line(@lines[@shown])
  // Nothing loses the notes as they were opened.
  claim every method { @versions()[0] == (old self).versions()[0] }

// A ball, the start of an innings or the end of play. To show one early would give the match away.
spec fn is_event_line(line: Line) -> Bool { line.entry is :ball(_) | :innings(_) | :end }

pub fn Replay.new(take lines: List<Line>) -> Replay {
  claim result.lines[..] == lines[..] and result.versions() == [lines[..]]
  claim result.lines[..result.shown].all(line => not is_event_line(line))

  first_event = lines.find_where(line => line.is_event()) else lines.size
  showing(Frozen.of(lines), Frozen.of([]), first_event)
}

fn showing(
  take lines: Frozen<List<Line>>,
  take changes: Frozen<List<Change>>,
  shown: Size,
) -> Replay {
  require shown <= lines.size
  proved require shown == lines.size or is_event_line(lines[shown])

  board = Frozen.of(Board.of(lines[..shown]))
  Replay { lines, changes, shown, board }
}

// Shows the next event. Returns false if the notes have run out.
pub fn Replay.forward(edit self) -> Bool {
  claim identical(@lines, old @lines) and @versions() == (old self).versions()
  claim result == (old @shown < @lines.size)
  claim if result { @shown > old @shown } else { @shown == old @shown }

  // It shows one ball, one innings line or one end line, and never a second.
  claim if result { @lines[old @shown..@shown].count(is_event_line) == 1 }

  // A ball brings at most one talking point, whatever lines are shown with it.
  claim old @board.panel.points.size <= @board.panel.points.size <= old @board.panel.points.size + 1

  if @shown == @lines.size { return false }
  self = showing(@lines, @changes, notes.end_of_step(@lines, @shown))
  true
}

// Takes back the latest event. Returns false if there's none.
pub fn Replay.back(edit self) -> Bool {
  claim identical(@lines, old @lines) and @versions() == (old self).versions()
  claim result == @lines[..old @shown].any(is_event_line)
  claim if result { @shown < old @shown } else { @shown == old @shown }
  claim if result { @lines[@shown..old @shown].count(is_event_line) == 1 }

  latest = @lines[..@shown].find_last_where(line => line.is_event()) else return false
  self = showing(@lines, @changes, latest)
  true
}

pub fn Replay.shown_line(self, at: Size) -> Line {
  require at < @shown

  @lines[at]
}

pub fn Replay.shown_lines(self) -> [Line] { @lines[..@shown] }

pub fn Replay.correct(edit self, at: Size, take line: Line) {
  require at < @shown

  // Only that line changes, and no more of the notes are shown.
  claim @lines[..] == (old @lines)[..at] + [line] + (old @lines)[at + 1..]
  claim @shown == old @shown
  claim @versions() == (old self).versions() + [@lines[..]]

  var lines = copy @lines[..]
  change = Change { at, original: replace(edit lines[at], line) }
  self = showing(Frozen.of(lines), Frozen.of(@changes[..] + [change]), @shown)
}

pub fn Replay.insert_after(edit self, at: Size, take line: Line) {
  require at < @shown

  // The other lines stay as they were, and the only one that's newly shown is the new one.
  claim @lines[..] == (old @lines)[..at + 1] + [line] + (old @lines)[at + 1..]
  claim @shown == old @shown + 1
  claim @versions() == (old self).versions() + [@lines[..]]

  var lines = copy @lines[..]
  lines.insert(at + 1, line)
  change = Change { at: at + 1, original: none }
  self = showing(Frozen.of(lines), Frozen.of(@changes[..] + [change]), @shown + 1)
}

pub fn Replay.has_corrections(self) -> Bool {
  claim result == (@versions().size > 1)

  not @changes.is_empty()
}

// It has no text, since the replay may have gone back past that line.
pub data Undone { line: Size, was_inserted: Bool }

// Takes back the latest correction, and returns none if there's none left.
pub fn Replay.undo(edit self) -> Undone? {
  // The notes go back to the version before, for as long as there is one.
  spec earlier = (old self).versions()[..(old self).versions().size - 1]
  claim (result is none) == (earlier.size == 0)
  claim if result is none { identical(self, old self) }
  claim if result is not none {
    @versions() == earlier and @lines[..] == earlier[earlier.size - 1]
  }

  // Only that one line changes.
  claim if result is some(undone) {
    spec restored = if undone.was_inserted { [] } else { [@lines[undone.line]] }
    @lines[..] == (old @lines)[..undone.line] + restored + (old @lines)[undone.line + 1..]
  }

  // No line that was shown is hidden, and no event that was still to come is shown.
  claim if result is some(undone) {
    spec kept = old @shown - if undone.was_inserted and undone.line < old @shown { 1 } else { 0 }
    kept <= @shown
      and @lines[kept..@shown].all(line => not is_event_line(line))
      and (@shown == kept or undone.line == old @shown)
  }

  change = try @changes.last()
  var lines = copy @lines[..], shown = @shown
  if change.original is some(original) {
    lines[change.at] = original
  } else {
    _ = lines.remove(change.at)
    if change.at < shown { shown -= 1 }
  }

  // If the next ball has gone, the lines that came with it now belong to the ball before.
  if shown < lines.size and not lines[shown].is_event() { shown = notes.end_of_step(lines, shown) }

  undone = Undone { line: change.at, was_inserted: change.original is none }
  self = showing(Frozen.of(lines), Frozen.of(copy @changes[..@changes.size - 1]), shown)
  undone
}

// This has the lines that are still to come, so it's only for saving.
pub fn Replay.whole_text(self) -> Text {
  claim if @lines.size > 0 { result.parts('\n') == notes.texts_of(@lines) }

  notes.to_text(@lines)
}

// Only a claim can call this.
pub spec fn Replay.all_lines(self) -> [Line] { @lines[..] }

// The notes as they were opened, and then after each correction that hasn't been undone.
pub spec fn Replay.versions(self) -> [[Line]] { versions_up_to(@lines[..], @changes[..]) }

spec fn versions_up_to(lines: [Line], changes: [Change]) -> [[Line]] {
  claim result.size == changes.size + 1 and result[changes.size] == lines

  change = changes.last() else return [lines]
  versions_up_to(before_change(lines, change), changes[..changes.size - 1]) + [lines]
}

spec fn before_change(lines: [Line], change: Change) -> [Line] {
  if change.at >= lines.size { return lines }
  restored = if change.original is some(original) { [original] } else { [] }
  lines[..change.at] + restored + lines[change.at + 1..]
}

// With no correction left, the text that's saved is the text that was read.
pub proof fn undoing_all_restores(text: Str, replay: Replay) {
  claim if notes.parse(text) returns opened {
    if replay.versions()[0] == opened[..] and not replay.has_corrections() {
      replay.whole_text() == text
    }
  }
}

// Two matches that have been the same so far have the same board, however they end.
pub proof fn the_future_is_hidden(one: Replay, other: Replay) {
  require identical(one.lines[..one.shown], other.lines[..other.shown])
  claim identical(one.board, other.board)
}
