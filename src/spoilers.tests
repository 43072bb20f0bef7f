// Nothing on the screen gives away a line that's still to come, or a comment.
import random
import ./desk { Desk, clear, left, right }
import ./generated { Ball, Match, batters, match_of, written }
import ./notes
import ./steps { Step }

test "the screen is the same whatever is still to come" (
  first: List<Ball>,
  second: List<Ball>,
  future: List<Ball>,
) {
  set_time_limit(120s)
  so_far = if second.is_empty() {
    "innings: Town;bowler: Khan{written(first)}"
  } else {
    match_of(first, second)
  }

  events = first.size + 1 + if second.is_empty() { 0 } else { second.size + 1 }
  var ending_here = Desk(so_far), going_on = Desk("{so_far}{written(future)};end")
  expect ending_here.press(right.repeat(events)) == going_on.press(right.repeat(events))
  expect ending_here.screens() == going_on.screens()

  // A ball that's taken back leaves no trace either.
  _ = going_on.press(right + left)
  expect ending_here.screens() == going_on.screens()
}

test "the screen of a whole match is the same as if the notes ended there" (seed: u64, cut: u8) {
  set_time_limit(120s)
  played = each(Match.drawn(seed), Match.eventful(seed))
  lines = played.lines()
  first = lines.find_where(line => line.is_event()) else panic("a match has an innings")
  so_far = lines[..notes.end_of_step(lines, first + Int(cut) % (lines.size - first))]
  var ending_here = Desk(notes.to_text(so_far)), going_on = Desk(played.written())
  ending_here.show_events(so_far.count(line => line.is_event()))
  going_on.show_events(so_far.count(line => line.is_event()))
  expect ending_here.screens() == going_on.screens()

  // Nor does a correction, or its dialog, give anything away.
  for keys in ["e", "{clear}wd\r", "i", "bowled\r", "x", "\r"] {
    expect ending_here.press(keys) == going_on.press(keys)
  }
}

test "the screen after an undo is the same whatever was undone further on" (
  first: List<Ball>,
  futures: [(Ball, Ball, u8); 2],
) {
  set_time_limit(120s)
  screens = futures.map(((ball, typed, choice)) => {
    var desk =
      Desk.at_end("innings: Town = {batters.join(", ")}{written(first)};0;{ball.written()}")
    corrections: List<Step> = [:correct(typed), :insert(typed), :name_bowler(:khan), :remove]
    _ = desk.press(corrections[Int(choice) % corrections.size].keys())
    while desk.state.replay.shown > first.size + 1 { _ = desk.press(left) }
    [desk.press("1u")] + desk.screens()
  })

  expect screens[0] == screens[1]
}

const comments: List<Text> = [
  "# out next ball",
  " #",
  "  # six to come  ",
  "\t#: a # b",
  " \u{a0}# é",
]

test "comments never show, and corrections keep each on its line" (seed: u64, steps: List<Step>) {
  set_time_limit(120s)
  var rng = random.new(seed)
  ending = if rng.below(2) == 0 { "" } else { "\r" }
  lines = Match.drawn(seed).lines().map(line => line.text)
  var added = lines.map(_ => comments[rng.below(comments.size)]), earlier = List<List<Text>>()
  var bare = Desk(lines.join(";")), commented = Desk(with_comments(lines, added, ending).join(";"))
  shown = rng.below(20)
  bare.show_events(shown)
  commented.show_events(shown)

  for step in steps + [:correct(:bowled)] {
    for key in step.strokes() {
      opened = copy bare.correction()
      expect bare.press(key) == commented.press(key)

      // The dialog stays open if it refuses a name.
      if key == "\r" and opened is some(correction) and bare.correction() is none {
        earlier.push(added)
        if correction.action is :insert { added.insert(correction.line + 1, "") }
      }

      if key == "u" and step is :undo and earlier.pop() is some(restored) { added = restored }
    }

    corrected = notes.parse(bare.state.replay.whole_text()).map(line => line.text)
    expect commented.state.replay.whole_text() == with_comments(corrected, added, ending).join("\n")
  }
}

fn with_comments(lines: [Text], added: [Text], ending: Str) -> List<Text> {
  List.filled_by(lines.size, at => "{lines[at]}{added[at]}{ending}")
}
