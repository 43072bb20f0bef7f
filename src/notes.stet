// The notes as lines, each with its own text, so that they can be written back as they were.
import unicode
import ./entry { Entry }
import ./shorthand { Mistake }

pub type Line { pub readonly text: Text, pub readonly entry: Entry }
  // It's a single line, and it would mean the same if it were read again.
  claim not @text.has('\n')
  claim meaning_of(@text) == some(@entry)

// It's none if the text makes no sense.
pub fn meaning_of(text: Str) -> Entry? {
  entry.parse(text.trim_prefix(byte_order_mark)) catch _ { none }
}

pub fn Line.parse(text: Str) -> Line {
  claim if succeeds { result.text == text }

  if text.has('\n') { fail Mistake { message: "give just one line" } }
  Line { text, entry: entry.parse(text.trim_prefix(byte_order_mark)) }
}

pub fn Line.is_event(self) -> Bool { @entry.is_event() }

// These are about the balls to come. They act after the other lines that they're shown with, which
// settle who's batting, and so whether the innings goes on.
pub fn Line.acts_last(self) -> Bool { @entry is :bowler(_) | :overs(_) | :target(_) }

// Where the step that begins with the line at `from` ends, which is at the next event.
pub fn end_of_step(lines: [Line], from: Size) -> Size {
  require from < lines.size

  claim from < result <= lines.size
  claim every at in from + 1..result { not lines[at].is_event() }
  claim result == lines.size or lines[result].is_event()

  var end = from + 1
  while end < lines.size and not lines[end].is_event() { end += 1 }
  end
}

// This is all of a line that the screen may show, since a comment can give away a later ball.
pub fn Line.without_comment(self) -> Str { unicode.trim(@text.cut('#').0) }

// It's true of an injury, and also of a name such as Hurtado.
pub fn Line.says_hurt(self) -> Bool { @without_comment().lower_ascii().contains("hurt") }

// It has the spaces before the `#`, and any CR after the comment.
pub fn Line.comment(self) -> Str? {
  mark = try @text.find('#')
  spaces = unicode.split_suffix_where(@text[..mark], char => char.is_space()).1
  @text[mark - spaces.size..]
}

// The CR, if the line ends with CR LF.
pub fn Line.ending(self) -> Str {
  if @text.ends_with("\r") { "\r" } else { "" }
}

// A line that's removed stays in the notes as a comment, so that it can be put back.
pub fn Line.commented_out(self) -> Line {
  claim succeeds and result.text == "# removed: {@text}" and result.entry is :remark

  Line.parse("# removed: {@text}")
}

const byte_order_mark = "\u{feff}"

pub data BadLine { number: Int, message: Text }

pub fn parse(text: Str) -> List<Line> {
  // The lines are written back byte for byte.
  claim if succeeds { texts_of(result) == text.parts('\n') }
  claim if succeeds { to_text(result) == text }

  var lines = List<Line>(), teams = List<Text>(), innings_each = 1
  for written in text.split('\n') {
    number = lines.size + 1
    line = Line.parse(written) catch mistake { fail BadLine { number, message: mistake.message } }
    if (misplacement(line.entry, teams, innings_each) else unknown_name(line.entry, lines))
        is some(message) {
      fail BadLine { number, message }
    }

    if line.entry is :two_innings { innings_each = 2 }
    if line.entry is :innings(side) { teams.push(side.team) }
    lines.push(line)
  }

  if teams.is_empty() {
    fail BadLine { number: lines.size, message: "there's no innings" }
  }

  lines
}

pub fn to_text(lines: [Line]) -> Text {
  claim result == texts_of(lines).join("\n")
  claim if lines.size > 0 { result.parts('\n') == texts_of(lines) }

  lines.map(line => line.text[..]).join("\n")
}

// Notes that have been written out, and are accepted again, have just the lines that were written.
pub proof fn reads_back(lines: [Line]) {
  require lines.size > 0

  claim if to_text(lines) returns text {
    if parse(text) returns reopened { reopened == lines }
  }
}

pub spec fn texts_of(lines: [Line]) -> [[u8]] { lines.map(line => line.text.bytes) }

// Says why, if the entry names a batter who isn't in the list of the last innings line above it.
pub fn unknown_name(next: Entry, above: [Line]) -> Text? {
  (:batter(name) | :absent(name)) = next else return none
  some(:innings(side)) = above.last_where(line => line.entry is :innings(_))?.entry else return none
  if side.order.has(name) { none } else { "\"{name}\" isn't in the list for {side.team}" }
}

// Says why the entry can't come here, if it can't. `teams` has the team of each innings so far.
// This never depends on the score, so no correction to a ball can make the notes unreadable.
fn misplacement(next: Entry, teams: [Text], innings_each: Int) -> Text? {
  match next {
    :ball(_) | :bowler(_) | :batter(_) | :absent(_) | :end if teams.is_empty() =>
      "an innings line has to come first"
    :two_innings | :title(_) if not teams.is_empty() => "put this before the first innings"
    :target(_) if teams.size != 2 * innings_each => "only the last innings has a target"
    :innings(side) if teams.count(team => team == side.team) == innings_each =>
      "{side.team} have no innings left"
    :innings(side) if not teams.has(side.team) and Set.of(teams).size == 2 =>
      "{side.team} would be a third team"
    else => none
  }
}
