// Tries the rules in NOTES.md on generated matches.
import random
import ./app { App }
import ./board { Board }
import ./delivery { Extras }
import ./desk { Desk, clear, escape, left, main_panel, right, up }
import ./game { Game }
import ./generated { Ball, Bowler, Few, Match, Note, Place, Play, batters }
import ./innings { Innings }
import ./notes { Line }
import ./replay { Replay }
import ./samples { board_of, points }
import ./scorer { Card, Scorer, acting_order, runs_in, valid_in }

fn written(balls: [Ball]) -> Text { balls.map(ball => ";{ball.written()}").join("") }

fn expect_same_innings(side: Innings, card: Card) {
  balls = card.balls[..]
  expect (side.team, side.total, side.wickets) == (card.team, card.total(), card.wickets())
  expect side.valid_balls == card.valid()
  expect side.extras == Extras {
    wides: balls.sum(ball => ball.wides),
    no_balls: balls.sum(ball => ball.no_balls),
    byes: balls.sum(ball => ball.byes),
    leg_byes: balls.sum(ball => ball.leg_byes),
    penalties: balls.sum(ball => ball.penalties),
  }

  expect side.extras.total() == balls.sum(ball => ball.runs() - ball.off_bat)
  expect side.is_all_out() == card.is_all_out() and side.batting_order() == card.order()
  if card.has_pair() {
    expect side.striker == card.striker() and side.non_striker == card.partner()
  }

  expect side.batters.size == card.players
  for at, batter in side.batters {
    faced = card.faced_by(at)
    expect batter.runs == card.score_of(at) and batter.balls == faced.size
    expect batter.fours == faced.count(ball => ball.off_bat == 4)
    expect batter.sixes == faced.count(ball => ball.off_bat == 6)
    expect match batter.status {
      :waiting => card.to_bat().has(at)
      :batting => card.ends.has(at)
      :hurt => card.is_hurt(at)
      :out(_) => card.is_out(at)
      :absent => card.absent.has(at)
    }
  }

  expect side.bowlers.map(bowler => bowler.name) == Set.of(balls.map(ball => ball.bowler)).keys()
  for bowler in side.bowlers {
    bowled = card.bowled_by(bowler.name)
    expect bowler.balls == valid_in(bowled) and bowler.runs == bowled.sum(ball => ball.conceded())
    expect bowler.wickets == bowled.count(ball => ball.is_bowlers_wicket)
    expect bowler.maidens == card.maidens_of(bowler.name)
  }

  expect side.partnerships.size == card.departures() + if card.has_pair() { 1 } else { 0 }
  for at, stand in side.partnerships {
    expect stand.runs == runs_in(card.in_stand(at)) and stand.balls == valid_in(card.in_stand(at))
    last = card.in_stand(at).last()
    expect [stand.first, stand.second] == (last?.pair else card.pair)
    expect stand.number == (last?.wickets_before else card.wickets()) + 1
    expect (stand.ending is :wicket) == (last?.out is not none)
    expect (stand.ending is :hurt) == (last?.hurt is not none)
    expect not balls.any(ball => ball.stand < at and ball.out == stand.first)
  }
}

// Compares the latest innings and the result after each line, and every innings at the end.
fn expect_same_scores(played: Match) {
  lines = played.lines()
  var plain = Scorer(played), game = Game.new()
  _ = game.apply(lines[0].entry)
  allowed = played.allowed()
  for at in acting_order(allowed) {
    plain.take_down(allowed[at])
    _ = game.apply(lines[at + 1].entry)
    expect game.outcome() == plain.outcome() and game.turns.size == plain.cards.size
    turn = game.turns.last() else continue
    card = plain.cards[plain.cards.size - 1]
    expect_same_innings(turn.innings, card)
    expect turn.runs_needed() == card.target.map(target => target - card.total())
    expect turn.balls_left() == card.overs.map(overs => max(6 * overs - card.valid(), 0))
  }

  board = Board.of(lines)
  changes = board.log.filter(row => row.entry is :batter(_) | :absent(_))
  expect board.game == game and changes.map(row => row.effect is :noted) == plain.changes
  for at, card in plain.cards { expect_same_innings(game.turns[at].innings, card) }
}

test "the scorecard agrees with a plain scorer" (balls: List<Ball>, overs: Few) {
  start: List<Note> = [:overs(u8(overs)), :innings(:town), :bowler(:khan)]
  all = start + balls.map(ball => Note.ball(ball))
  expect_same_scores(Match { has_two_innings: false, players: 11, notes: all })
}

test "the scores and the result agree with a plain scorer, for lines in any order" (played: Match) {
  expect_same_scores(played)
}

test "the scores and the result of a whole match agree with a plain scorer" (seed: u64) {
  set_time_limit(120s)
  expect_same_scores(Match.drawn(seed))
}

test "so they do when batters keep coming and going" (seed: u64) {
  expect_same_scores(Match.eventful(seed))
}

test "so they do when rain revises a chase" (balls: List<Ball>, target: Few) {
  start: List<Note> = [:innings(:town), :ball(:played(:hit(6))), :innings(:city), :target(99)]
  so_far = start + (List.filled(6, Ball.played(:hit(1))) + balls).map(ball => Note.ball(ball))

  // The chase is cut to the over that it has had, or to two.
  terms: List<Note> = [:overs(each(0, 1)), :target(u8(3 * target))]
  for rain in [terms, terms.reversed()] {
    expect_same_scores(Match { has_two_innings: false, players: 11, notes: so_far + rain })
  }
}

// It needs no scorer, so it can't share a mistake with one.
test "dead balls within overs and between them change no figure" (overs: List<(Bowler, Ball?)>) {
  // Each over is a maiden, unless it begins with some other ball.
  var lines = "innings: Town"
  for (bowler, first) in overs {
    lines.add(";bowler: {bowler.name};{first?.written() else "0"}{";0".repeat(5)}")
  }

  with_dead_balls = lines.replace(";0;", ";0;dead;").replace(";bowler", ";dead;bowler")
  one = board_of(lines).game.turns[0].innings
  other = board_of(with_dead_balls).game.turns[0].innings
  expect one.batters == other.batters and one.extras == other.extras
  expect one.partnerships == other.partnerships and one.striker == other.striker
  expect one.bowlers == other.bowlers.filter(bowler => bowler.name is not none)
}

// This needs no scorer either.
test "nobody bats while out, absent or hurt, and a result that's shown stands" (seed: u64) {
  lines = Match.eventful(seed).lines()
  var replay = Replay.new(lines)
  loop {
    (before, from) = (copy replay.board.game, replay.shown)
    if not replay.forward() { break }
    game = replay.board.game
    expect before.outcome() is none or game.outcome() == before.outcome()
    was = before.turns.last()?.innings else continue
    side = game.turns[before.turns.size - 1].innings
    expect side.wickets == side.batters.count(batter => batter.status is :out(_))
    for at, batter in was.batters {
      now = side.batters[at]
      if batter.status is :out(_) | :absent { expect now == batter }
      if batter.status is not :batting {
        expect (now.runs, now.balls) == (batter.runs, batter.balls)
      }

      if batter.status is :hurt and now.status is not :hurt {
        expect lines[from..replay.shown].any(line => line.entry == :batter(batter.name))
      }
    }
  }
}

test "whole matches end in every way" {
  outcomes = List.filled_by(100, seed => Board.of(Match.drawn(u64(seed)).lines()).game.outcome())
  expect outcomes.any(outcome => outcome is some(:by_wickets(_, _)))
  expect outcomes.any(outcome => outcome is some(:by_runs(_, _)))
  expect outcomes.any(outcome => outcome is some(:by_innings(_, _)))
  expect outcomes.has(some(:unfinished)) and outcomes.has(none)
}

fn match_of(first: [Ball], second: [Ball]) -> Text {
  "overs: 4;innings: Town;bowler: Khan{written(first)};innings: City;bowler: Ames{written(second)}"
}

test "no two talking points of an innings have the same words" (balls: List<Ball>) {
  said = points("innings: Town;bowler: Khan{written(balls)}")
  expect Set.of(said).size == said.size
}

// Each page of each innings.
fn Desk.screens(edit self) -> List<Text> {
  var screens = List<Text>()
  for key in ["1", "2", "3", "v", "2", "1", "v"] { screens.push(@press(key)) }
  screens
}

test "the screen is the same whatever is still to come" (
  first: List<Ball>,
  second: List<Ball>,
  future: List<Ball>,
) {
  set_time_limit(120s)
  so_far = if second.is_empty() {
    "innings: Town;bowler: Khan{written(first)}"
  } else {
    match_of(first, second)
  }

  events = first.size + 1 + if second.is_empty() { 0 } else { second.size + 1 }
  var ending_here = Desk(so_far), going_on = Desk("{so_far}{written(future)};end")
  expect ending_here.press(right.repeat(events)) == going_on.press(right.repeat(events))
  expect ending_here.screens() == going_on.screens()

  // A ball that's taken back leaves no trace either.
  _ = going_on.press(right + left)
  expect ending_here.screens() == going_on.screens()
}

// It's quicker than a key for each, as it draws nothing.
fn Desk.show_events(edit self, count: Int) {
  for _ in 0..count { _ = @state.next_ball() }
}

test "the screen of a whole match is the same as if the notes ended there" (seed: u64, cut: u8) {
  set_time_limit(120s)
  played = each(Match.drawn(seed), Match.eventful(seed))
  lines = played.lines()
  first = lines.find_where(line => line.is_event()) else panic("a match has an innings")
  so_far = lines[..notes.end_of_step(lines, first + Int(cut) % (lines.size - first))]
  var ending_here = Desk(notes.to_text(so_far)), going_on = Desk(played.written())
  ending_here.show_events(so_far.count(line => line.is_event()))
  going_on.show_events(so_far.count(line => line.is_event()))
  expect ending_here.screens() == going_on.screens()

  // Nor does a correction, or its dialog, give anything away.
  for keys in ["e", "{clear}wd\r", "i", "bowled\r", "x", "\r"] {
    expect ending_here.press(keys) == going_on.press(keys)
  }
}

type Step =
  | forward
  | back
  | over
  | select
  | other_innings
  | correct(Ball)
  | insert(Ball)
  | name_bowler(Bowler)
  | name_batter(Place)
  | add_absence(Place)
  | remove
  | undo

fn Step.keys(self) -> Text {
  match self {
    :forward => right
    :back => left
    :over => "n"
    :select => up
    :other_innings => "v"
    :correct(ball) => "e{clear}{ball.written()}\r"
    :insert(ball) => "i{ball.written()}\r"
    :name_bowler(bowler) => "e{clear}bowler: {bowler.name}\r"
    :name_batter(place) => "e{clear}batter: {batters[place]}\r"
    :add_absence(place) => "iabsent: {batters[place]}\r"
    :remove => "x\r"
    :undo => "u"
  }
}

// The step's keys one at a time, on the list of balls, and then Esc in case a dialog refused them.
fn Step.strokes(self) -> List<Text> {
  keys = @keys()
  strokes = if keys.starts_with(escape) { [keys] } else { keys.char_list().map(key => "{key}") }
  ["3"] + strokes + [escape]
}

// The lines that no correction may touch.
fn fixed_lines(desk: Desk) -> List<Text> {
  lines = notes.parse(desk.state.replay.whole_text())
  lines
    .filter(line => line.entry is not :ball(_) | :bowler(_) | :batter(_) | :absent(_))
    .filter(line => not line.text.contains("removed"))
    .map(line => line.text)
}

fn expect_same_on_reopening(edit desk: Desk, steps: [Step]) {
  fixed = fixed_lines(desk)
  for step in steps {
    _ = desk.press("3{step.keys()}")
    _ = desk.press(escape)
    replay = desk.state.replay
    reopened = notes.parse(replay.whole_text())
    expect Frozen.of(Board.of(reopened[..replay.shown])) == replay.board
    expect fixed_lines(desk) == fixed
  }
}

test "after any corrections, the saved notes give the same board" (
  first: List<Ball>,
  second: List<Ball>,
  steps: List<Step>,
) {
  set_time_limit(120s)
  var desk = Desk(match_of(first, second))
  _ = desk.press("nn")
  expect_same_on_reopening(edit desk, steps)
}

test "so they do with every kind of line" (played: Match, shown: u8, steps: List<Step>) {
  set_time_limit(120s)
  var desk = Desk(played.written())
  desk.show_events(Int(shown))
  expect_same_on_reopening(edit desk, steps)
}

// The model keeps a whole copy of the notes from before each correction.
test "each undo brings back the notes from before a correction" (seed: u64, steps: List<Step>) {
  set_time_limit(120s)
  var rng = random.new(seed), earlier = List<Text>()
  ending = if rng.below(2) == 0 { "\n" } else { "  # seen\r\n " }
  opened = Match.eventful(seed).written().replace(";", ending)
  var desk = Desk(opened)
  desk.show_events(rng.below(20))
  for step in steps {
    for key in step.strokes() {
      (before, was_open) = (desk.state.replay.whole_text(), desk.state.correction is not none)
      _ = desk.press(key)
      if key == "\r" and was_open and desk.state.correction is none {
        earlier.push(before)
      } else {
        undone = if key == "u" and step is :undo { earlier.pop() } else { none }
        expect desk.state.replay.whole_text() == (undone else before)
      }
    }
  }

  for text in reverse earlier {
    expect desk.press("u").contains("Undone: ") and desk.state.replay.whole_text() == text
    _ = desk.press([left, right, "p", "v"][rng.below(4)])
  }

  expect desk.press("u").contains("Nothing to undo.") and desk.state.replay.whole_text() == opened
}

test "the screen after an undo is the same whatever was undone further on" (
  first: List<Ball>,
  futures: [(Ball, Ball, u8); 2],
) {
  set_time_limit(120s)
  screens = futures.map(((ball, typed, choice)) => {
    var desk =
      Desk.at_end("innings: Town = {batters.join(", ")}{written(first)};0;{ball.written()}")
    corrections: List<Step> = [:correct(typed), :insert(typed), :name_bowler(:khan), :remove]
    _ = desk.press(corrections[Int(choice) % corrections.size].keys())
    while desk.state.replay.shown > first.size + 1 { _ = desk.press(left) }
    [desk.press("1u")] + desk.screens()
  })

  expect screens[0] == screens[1]
}

const comments: List<Text> = [
  "# out next ball",
  " #",
  "  # six to come  ",
  "\t#: a # b",
  " \u{a0}# é",
]

test "comments never show, and corrections keep each on its line" (seed: u64, steps: List<Step>) {
  set_time_limit(120s)
  var rng = random.new(seed)
  ending = if rng.below(2) == 0 { "" } else { "\r" }
  lines = Match.drawn(seed).lines().map(line => line.text)
  var added = lines.map(_ => comments[rng.below(comments.size)]), earlier = List<List<Text>>()
  var bare = Desk(lines.join(";")), commented = Desk(with_comments(lines, added, ending).join(";"))
  shown = rng.below(20)
  bare.show_events(shown)
  commented.show_events(shown)

  for step in steps + [:correct(:bowled)] {
    for key in step.strokes() {
      opened = copy bare.state.correction
      expect bare.press(key) == commented.press(key)

      // The dialog stays open if it refuses a name.
      if key == "\r" and opened is some(correction) and bare.state.correction is none {
        earlier.push(added)
        if correction.action is :insert { added.insert(correction.line + 1, "") }
      }

      if key == "u" and step is :undo and earlier.pop() is some(restored) { added = restored }
    }

    corrected = notes.parse(bare.state.replay.whole_text()).map(line => line.text)
    expect commented.state.replay.whole_text() == with_comments(corrected, added, ending).join("\n")
  }
}

fn with_comments(lines: [Text], added: [Text], ending: Str) -> List<Text> {
  List.filled_by(lines.size, at => "{lines[at]}{added[at]}{ending}")
}

const every_key: List<Text> = [
  " ",
  left,
  right,
  up,
  "n",
  "p",
  "1",
  "2",
  "3",
  "v",
  "e",
  "i",
  "x",
  "u",
  "\r",
  escape,
  clear,
  "#",
]

test "no keys in any order break the screen or the notes" (played: Match, seed: u64) {
  set_time_limit(120s)
  var desk = Desk(played.written()), rng = random.new(seed)
  fixed = fixed_lines(desk)
  for _ in 0..30 {
    _ = desk.press(every_key[rng.below(every_key.size)]) + desk.wait(1s)
  }

  expect fixed_lines(desk) == fixed
}

test "nothing that's typed after e, i or x is a command, and play waits" (seed: u64, typed: Text) {
  set_time_limit(120s)
  var rng = random.new(seed)
  size = if rng.below(4) == 0 { (rng.below(80), rng.below(24)) } else { (80, 24) }
  var desk = Desk(Match.eventful(seed).written(), size)
  desk.show_events(rng.below(20))

  // Leave a correction to undo, and go to any page, innings and line, and often to the first.
  _ = desk.press("iwd\r") + desk.press(escape)
  moves: List<Text> = [" ", left, right, up, "n", "p", "1", "2", "3", "v"]
  for _ in 0..rng.below(12) { _ = desk.press(moves[rng.below(moves.size)]) }
  _ = desk.press(["", "3{up.repeat(20)}", "p".repeat(8)][rng.below(3)])

  _ = desk.press(["e", "i", "x"][rng.below(3)])
  before = copy desk.state
  letters = typed.char_list().filter(key => not key.is_unsafe_to_print()).map(key => "{key}")
  for key in letters + moves + ["+", "-", "e", "i", "x", "u", "q", "\t", "u"] {
    _ = desk.press(key) + desk.wait(2s)
    expect App { ..desk.state, correction: before.correction, notice: before.notice } == before
    expect not desk.session.has_quit()
  }

  _ = desk.press(escape) + desk.press("q")
  expect desk.session.has_quit()
}

// The last `count` numbers on the row of the scorecard that begins with `label`.
fn figures_on(screen: Str, label: Str, count: Int) -> List<Int> {
  card = main_panel(screen)
  row = card.first_where(row => row.trim_prefix("▸").trim().starts_with(label)) else return []
  copy row.words().filter_map(word => word.to_int()).last_items(count)
}

test "the scorecard on the screen has the plain scorer's runs, which add up" (seed: u64) {
  set_time_limit(120s)
  played = Match.drawn(seed)
  var desk = Desk(played.written(), (120, 40)), plain = Scorer(played)
  plain.take_down_all(played.allowed())
  while desk.state.next_ball() {}

  for card in reverse plain.cards {
    screen = desk.press("")
    scores = batters.map(name => figures_on(screen, name, 4).first() else 0)
    expect scores == List.filled_by(batters.size, batter => card.score_of(batter))
    expect figures_on(screen, "Total", 1) == [card.total()]
    expect figures_on(screen, "Extras", 1) == [card.total() - scores.sum()]
    if card.has_pair() { expect screen.contains("│▸ {batters[card.striker()]}") }
    _ = desk.press("v")
  }
}

test "the list of balls describes each as the summary does" (balls: List<Ball>, target: Few) {
  set_time_limit(120s)
  chase = "innings: Town;innings: City;target: {target + 1}{written(balls)}"
  var desk = Desk(chase, (160, 24))
  desk.show_events(2)
  while desk.state.replay.board.game.is_in_play() and desk.state.next_ball() {
    screen = desk.press("3")
    rows = screen.lines()
    summary = rows.first_where(row => row.contains("This over")) else panic("a ball was bowled")
    listed = main_panel(screen).filter_map(row => row.cut_text(": ").1)
    expect listed.last()?.trim_suffix("┃").trim() == summary.cut_text(": ").1?.trim()
  }
}

type NameSize = Int where 1 <= it <= 40

test "an injury says hurt wherever it's described, however long the names and the over are" (
  sizes: [NameSize; 2],
  before: List<Play>,
  injury: (Play?, Bool),
  spare_columns: Few,
) {
  set_time_limit(120s)
  (batter, bowler) = ("A".repeat(sizes[0]), "K".repeat(sizes[1]))
  balls = before.map(play => Ball.with_penalty(play)) + [Ball.hurt(injury.0, injury.1)]
  side = "innings: Town = {batter}, {batter}b, Cole;bowler: {bowler}"
  said = if injury.1 { " non-striker hurt" } else { " retired hurt" }
  var desk = Desk.at_end(side + written(balls), (80 + spare_columns, 24))
  expect desk.press("").lines()[4].ends_with(said)
  expect main_panel(desk.press("1")).any(row => row.contains(" retired hurt"))

  // After an end line, the ball is only in the list, as not counted.
  if each(false, true) {
    desk = Desk.at_end("{side};end{written(balls)}", (80 + spare_columns, 24))
  }

  expect main_panel(desk.press("3")).last_where(row => not row.is_blank())?.contains(said) == true

  asked = desk.press(each("e", "i", "x")).lines().map(row => Text(row))
  title =
    asked.find_where(row => row.contains(" line") and row.contains("╭")) else panic("no dialog")
  expect asked[title + 1].contains(said)
}
