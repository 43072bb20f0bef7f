// The scorecard and the partnerships of an innings, as rows of text for a given width.
import unicode
import extra/tui { Run }
import ./innings { Batter, Innings }
import ./look { run }
import ./words

pub fn scorecard(innings: Innings, width: Int) -> List<List<Run>> {
  batting(innings, width) + [[]] + bowling(innings, width)
}

fn batting(innings: Innings, width: Int) -> List<List<Run>> {
  room = width - 2 - 4 * figure_width
  longest = longest_name(innings)
  var rows: List<List<Run>> = [
    [run(cell("  Batter", room + 2) + figures(["R", "B", "4s", "6s"]), look.muted)],
  ]

  var listed = innings.batting_order()
  for at, batter in innings.batters {
    if batter.status is :absent { listed.push(at) }
  }

  for at in listed {
    batter = innings.batters[at]
    is_in = batter.status is :batting
    has_strike = is_in and at == innings.striker and not innings.is_all_out()
    style = if is_in { look.strong } else { look.plain }
    how = run(standing(batter), if is_in { look.accent } else { look.plain })

    // The dismissals line up after the longest name, but one starts further left if it needs to.
    name_width = min(longest + 1, room - unicode.display_width(how.text))
    fits = unicode.display_width(batter.name) < name_width
    scored = counts([batter.runs, batter.balls, batter.fours, batter.sixes])
    rows.push([
      run(if has_strike { "▸ " } else { "  " }, look.accent),
      run(cell(batter.name, if fits { name_width } else { room }), style),
      run(if fits { unicode.pad_end(how.text, room - name_width) } else { "" }, how.style),
      run(if batter.status is :absent { "" } else { scored }, style),
    ])

    if not fits { rows.append(indented(how, width)) }
  }

  rows.append(extras(innings, room + 2, width))
  total = "  Total ({innings.wickets} wkt, {words.overs(innings.valid_balls)} overs)"
  rows.push([run(cell(total, room + 2) + counts([innings.total]), look.strong)])
  rows + to_bat(innings, width)
}

// The kinds go below if they don't fit in the `room` before the figure.
fn extras(innings: Innings, room: Int, width: Int) -> List<List<Run>> {
  detail = extras_detail(innings)
  total = counts([innings.extras.total()])
  in_full = "  Extras {detail}"
  if detail.is_empty() or in_full.size < room { return [[run(cell(in_full, room) + total)]] }
  [[run(cell("  Extras", room) + total)]] + indented(run(detail), width)
}

// A row only ends between names, since one may have a space in it.
fn to_bat(innings: Innings, width: Int) -> List<List<Run>> {
  label = "  To bat:"
  waiting = innings.batters.filter(batter => batter.status is :waiting)
  var rows = List<Text>()
  for at, batter in waiting {
    name = " {batter.name}{if at + 1 < waiting.size { "," } else { "" }}"
    if edit rows.last() is some(row) and unicode.display_width(row + name) <= width {
      row.add(name)
    } else {
      rows.push(if at == 0 { label + name } else { " ".repeat(label.size) + name })
    }
  }

  rows.map(row => [run(row, look.muted)])
}

// The last column is left for the space that a wrapped row may end with.
fn indented(text: Run, width: Int) -> List<List<Run>> {
  indent = "    "
  tui.wrap([text], max(width - indent.size - 1, 1)).map(row => [run(indent)] + row)
}

fn standing(batter: Batter) -> Text {
  match batter.status {
    :waiting => "to bat"
    :batting => "not out"
    :hurt => "retired hurt"
    :out(wicket) => words.how_out(wicket)
    :absent => "absent"
  }
}

fn extras_detail(innings: Innings) -> Text {
  kinds: [(Str, Int); 5] = [
    ("b", innings.extras.byes),
    ("lb", innings.extras.leg_byes),
    ("wd", innings.extras.wides),
    ("nb", innings.extras.no_balls),
    ("pen", innings.extras.penalties),
  ]
  parts = kinds.filter(kind => kind.1 > 0).map(((name, runs)) => "{runs}{name}")
  if parts.is_empty() { "" } else { "({parts.join(" ")})" }
}

fn bowling(innings: Innings, width: Int) -> List<List<Run>> {
  if innings.bowlers.all(bowler => bowler.name is none) { return [] }
  room = width - 13 - 3 * figure_width
  heading = "{cell("  Bowler", room)}     O{figures(["M", "R", "W"])}   Rate"
  [[run(heading, look.muted)]] + innings.bowlers.map(bowler => {
    name = cell("  {bowler.name else "Not noted"}", room)
    overs = words.overs(bowler.balls).pad_start(6)
    rate = words.rate(bowler.runs, bowler.balls).pad_start(7)
    is_bowling = innings.over.last() is some(ball) and ball.bowler == bowler.name
    text = "{name}{overs}{counts([bowler.maidens, bowler.runs, bowler.wickets])}{rate}"
    List.filled(1, run(text, if is_bowling { look.strong } else { look.plain }))
  })
}

// Each has a bar for its runs, and the score at which its wicket fell.
pub fn partnerships(innings: Innings, width: Int) -> List<List<Run>> {
  room = width - 4 - 2 * figure_width - 10
  pair_width = min(2 * longest_name(innings) + 4, room * 3 / 4)
  bar_width = room - pair_width
  best = innings.partnerships.map(stand => stand.runs).max() else 0
  heading = "{cell("Wkt Batters", pair_width + 4)}{figures(["R", "B"])}  Fell at"
  var rows: List<List<Run>> = [[run(heading, look.muted)]], total = 0
  for stand in innings.partnerships {
    total += stand.runs
    number = "{stand.number}".pad_start(3)
    pair =
      cell("{innings.batters[stand.first].name} & {innings.batters[stand.second].name}", pair_width)
    fall: Text = match stand.ending {
      :unbroken => "unbroken"
      :wicket => "{total}/{stand.number}"
      :hurt => "hurt"
    }

    bar = if best > 0 and bar_width > 0 { (stand.runs * bar_width).ceil_div(best) } else { 0 }
    rows.push([
      run(
        "{number} {pair}{counts([stand.runs, stand.balls])}{fall.pad_start(9)} ",
        if stand.ending is :unbroken { look.strong } else { look.plain },
      ),
      run("■".repeat(bar), look.accent),
    ])
  }

  rows
}

fn longest_name(innings: Innings) -> Int {
  innings.batters.map(batter => unicode.display_width(batter.name)).max() else 0
}

const figure_width = 4

fn figures(texts: [Str]) -> Text {
  texts.map(text => " " + text.pad_start(figure_width - 1)).join("")
}

fn counts(numbers: [Int]) -> Text {
  texts = numbers.map(number => "{number}")
  figures(texts.map(text => text[..]))
}

// Pads or shortens the text to fill this many columns, of which the last is blank.
fn cell(text: Str, width: Int) -> Text {
  if width <= 1 { return "" }
  unicode.pad_end(unicode.truncate(text, width - 1), width)
}
