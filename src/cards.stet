// The scorecard and the partnerships of an innings, as rows of text for a given width.
import unicode
import extra/tui { Run }
import ./innings { Batter, Innings }
import ./look { run }
import ./words

// The widths of the columns, each with the space that parts it from the next. The names take
// whatever room these leave.
const marker_width = 2         // "▸ "
const figure_width = 4         // " 123"
const overs_width = 6          // " 123.4"
const rate_width = 7           // " 123.45"
const wicket_number_width = 4  // " 10 ", under "Wkt "
const fall_width = 9           // " unbroken"

pub fn scorecard(innings: Innings, width: Int) -> List<List<Run>> {
  batting(innings, width) + [[]] + bowling(innings, width)
}

fn batting(innings: Innings, width: Int) -> List<List<Run>> {
  titles: [Str; 4] = ["R", "B", "4s", "6s"]
  label_width = width - titles.size * figure_width
  var rows: List<List<Run>> = [[run(cell("  Batter", label_width) + figures(titles), look.muted)]]
  layout = BatterLayout {
    width,
    room: label_width - marker_width,
    longest_name: longest_name(innings),
  }

  for at in listed_batters(innings) { rows.append(batter_rows(innings, at, layout)) }

  rows.append(extras(innings, label_width, width))
  total = "  Total ({innings.wickets} wkt, {words.overs(innings.valid_balls)} overs)"
  rows.push([run(cell(total, label_width) + counts([innings.total]), look.strong)])
  rows + to_bat(innings, width)
}

// Those who have come in, and then the absent. The rest are under "To bat".
fn listed_batters(innings: Innings) -> List<Size> {
  var listed = innings.batting_order()
  for at, batter in innings.batters {
    if batter.status is :absent { listed.push(at) }
  }

  listed
}

// A name and a dismissal share the `room` between the marker and the figures.
data BatterLayout { width: Int, room: Int, longest_name: Int }

// The dismissals line up after the longest name, but one starts further left if it needs to. This
// is none if it would then run into the name.
fn BatterLayout.name_width(self, name: Str, dismissal: Str) -> Int? {
  name_width = min(@longest_name + 1, @room - unicode.display_width(dismissal))
  if unicode.display_width(name) < name_width { name_width } else { none }
}

// It's one row, or more if the dismissal has to go below the name.
fn batter_rows(innings: Innings, at: Size, layout: BatterLayout) -> List<List<Run>> {
  batter = innings.batters[at]
  is_in = batter.status is :batting
  has_strike = is_in and at == innings.striker and not innings.is_all_out()
  style = if is_in { look.strong } else { look.plain }
  marker = run(if has_strike { "▸ " } else { "  " }, look.accent)
  how = run(standing(batter), if is_in { look.accent } else { look.plain })
  scored = run(batting_figures(batter), style)

  if layout.name_width(batter.name, how.text) is some(name_width) {
    beside = run(unicode.pad_end(how.text, layout.room - name_width), how.style)
    return [[marker, run(cell(batter.name, name_width), style), beside, scored]]
  }

  [[marker, run(cell(batter.name, layout.room), style), scored]] + indented(how, layout.width)
}

fn standing(batter: Batter) -> Text {
  match batter.status {
    :batting => "not out"
    :hurt => "retired hurt"
    :out(wicket) => words.how_out(wicket)
    :absent => "absent"
    :waiting => panic("a batter who hasn't come in has no row")
  }
}

fn batting_figures(batter: Batter) -> Text {
  if batter.status is :absent { return "" }
  counts([batter.runs, batter.balls, batter.fours, batter.sixes])
}

// The kinds go below if they don't fit in the `room` before the figure.
fn extras(innings: Innings, room: Int, width: Int) -> List<List<Run>> {
  detail = extras_detail(innings)
  total = counts([innings.extras.total()])
  in_full = "  Extras {detail}"
  if detail.is_empty() or in_full.size < room { return [[run(cell(in_full, room) + total)]] }
  [[run(cell("  Extras", room) + total)]] + indented(run(detail), width)
}

fn extras_detail(innings: Innings) -> Text {
  kinds: [(Str, Int); 5] = [
    ("b", innings.extras.byes),
    ("lb", innings.extras.leg_byes),
    ("wd", innings.extras.wides),
    ("nb", innings.extras.no_balls),
    ("pen", innings.extras.penalties),
  ]
  parts = kinds.filter(kind => kind.1 > 0).map(((name, runs)) => "{runs}{name}")
  if parts.is_empty() { "" } else { "({parts.join(" ")})" }
}

// A row only ends between names, since one may have a space in it.
fn to_bat(innings: Innings, width: Int) -> List<List<Run>> {
  label = "  To bat:"
  waiting = innings.batters.filter(batter => batter.status is :waiting)
  var rows = List<Text>()
  for at, batter in waiting {
    name = " {batter.name}{if at + 1 < waiting.size { "," } else { "" }}"
    if edit rows.last() is some(row) and unicode.display_width(row + name) <= width {
      row.add(name)
    } else {
      rows.push(if at == 0 { label + name } else { " ".repeat(label.size) + name })
    }
  }

  rows.map(row => [run(row, look.muted)])
}

// The last column is left for the space that a wrapped row may end with.
fn indented(text: Run, width: Int) -> List<List<Run>> {
  indent = "    "
  tui.wrap([text], max(width - indent.size - 1, 1)).map(row => [run(indent)] + row)
}

fn bowling(innings: Innings, width: Int) -> List<List<Run>> {
  if innings.bowlers.all(bowler => bowler.name is none) { return [] }
  titles: [Str; 3] = ["M", "R", "W"]
  room = width - overs_width - titles.size * figure_width - rate_width
  heading = cell("  Bowler", room)
    + "O".pad_start(overs_width)
    + figures(titles)
    + "Rate".pad_start(rate_width)
  [[run(heading, look.muted)]] + innings.bowlers.map(bowler => {
    name = cell("  {bowler.name else "Not noted"}", room)
    overs = words.overs(bowler.balls).pad_start(overs_width)
    rate = words.rate(bowler.runs, bowler.balls).pad_start(rate_width)
    is_bowling = innings.over.last() is some(ball) and ball.bowler == bowler.name
    text = "{name}{overs}{counts([bowler.maidens, bowler.runs, bowler.wickets])}{rate}"
    List.filled(1, run(text, if is_bowling { look.strong } else { look.plain }))
  })
}

// Each has a bar for its runs, and the score at which its wicket fell.
pub fn partnerships(innings: Innings, width: Int) -> List<List<Run>> {
  titles: [Str; 2] = ["R", "B"]
  gap = " "

  // The names and the bar share the room, and the bar keeps at least a quarter of it.
  room = width - wicket_number_width - titles.size * figure_width - fall_width - gap.size
  pair_width = min(2 * longest_name(innings) + " & ".size + gap.size, room * 3 / 4)
  bar_width = room - pair_width
  best = innings.partnerships.map(stand => stand.runs).max() else 0
  heading = cell("Wkt Batters", wicket_number_width + pair_width)
    + figures(titles)
    + "Fell at".pad_start(fall_width)
  var rows: List<List<Run>> = [[run(heading, look.muted)]], total = 0
  for stand in innings.partnerships {
    total += stand.runs
    number = "{stand.number} ".pad_start(wicket_number_width)
    pair =
      cell("{innings.batters[stand.first].name} & {innings.batters[stand.second].name}", pair_width)
    fall: Text = match stand.ending {
      :unbroken => "unbroken"
      :wicket => "{total}/{stand.number}"
      :hurt => "hurt"
    }

    bar = if best > 0 and bar_width > 0 { (stand.runs * bar_width).ceil_div(best) } else { 0 }
    rows.push([
      run(
        "{number}{pair}{counts([stand.runs, stand.balls])}{fall.pad_start(fall_width)}{gap}",
        if stand.ending is :unbroken { look.strong } else { look.plain },
      ),
      run("■".repeat(bar), look.accent),
    ])
  }

  rows
}

fn longest_name(innings: Innings) -> Int {
  innings.batters.map(batter => unicode.display_width(batter.name)).max() else 0
}

fn figures(texts: [Str]) -> Text {
  texts.map(text => " " + text.pad_start(figure_width - 1)).join("")
}

fn counts(numbers: [Int]) -> Text {
  texts = numbers.map(number => "{number}")
  figures(texts.map(text => text[..]))
}

// Pads or shortens the text to fill this many columns, of which the last is blank.
fn cell(text: Str, width: Int) -> Text {
  if width <= 1 { return "" }
  unicode.pad_end(unicode.truncate(text, width - 1), width)
}
