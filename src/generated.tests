// Matches for tests to generate, with every kind of line that the notes can have.
import random
import ./notes { Line }
import ./samples

pub type Few = Int where 0 <= it <= 6

// Each number is how many the batters ran.
pub type Play =
  | hit(Few)
  | wide(Few)
  | no_ball(Few)
  | no_ball_byes(Few)
  | byes(Few)
  | leg_byes(Few)
  | dead

pub type Ball =
  | played(Play)
  | with_penalty(Play)
  | bowled
  | caught(has_crossed: Bool)
  | stumped(is_wide: Bool)
  | run_out(play: Play, is_non_striker: Bool, has_crossed: Bool)
  | retired(after: Play?, is_non_striker: Bool)
  | hurt(after: Play?, is_non_striker: Bool)

pub type Team = town | city
pub type Bowler = khan | reid | shaw

// A place in the side's list.
pub type Place = Int where 0 <= it <= 10

pub type Note =
  | ball(Ball)
  | bowler(Bowler)
  | batter(Place)
  | absent(Place)
  | overs(u8)
  | target(u8)
  | innings(Team)
  | remark
  | end

pub type Players = Int where 2 <= it <= 11

// `notes` may have lines that can't come where they do, which `lines` leaves out.
pub data Match { has_two_innings: Bool, players: Players, notes: List<Note> }

// No name has a digit, so that the digits in a talking point are all figures.
pub const batters: List<Text> = [
  "Ames", "Bell", "Cole", "Dean", "Eden", "Ford", "Gray", "Hill", "Ince", "Joad", "Kemp",
]

fn Play.written(self) -> Text {
  match self {
    :hit(runs) => "{runs}"
    :wide(runs) => "{runs + 1}wd"
    :no_ball(runs) => "{runs} nb"
    :no_ball_byes(runs) => "nb {runs}b"
    :byes(runs) => "{runs}b"
    :leg_byes(runs) => "{runs}lb"
    :dead => "dead"
  }
}

fn word_if(is_so: Bool, word: Str) -> Text {
  if is_so { " {word}" } else { "" }
}

pub fn Ball.written(self) -> Text {
  match self {
    :played(play) => play.written()
    :with_penalty(play) => "{play.written()} pen"
    :bowled => "bowled"
    :caught(has_crossed) => "caught Lamb{word_if(has_crossed, "crossed")}"
    :stumped(is_wide) => "0{word_if(is_wide, "wd")} stumped"
    :run_out(play, is_non_striker, has_crossed) => {
      details = word_if(is_non_striker, "non-striker") + word_if(has_crossed, "crossed")
      "{play.written()} run out{details}"
    }
    :retired(after, is_non_striker) =>
      "{after?.written() else ""} retired{word_if(is_non_striker, "non-striker")}".trim()
    :hurt(after, is_non_striker) =>
      Ball.retired(after, is_non_striker).written().replace("retired", "retired hurt")
  }
}

// Each ball has a semicolon before it, to follow other notes.
pub fn written(balls: [Ball]) -> Text { balls.map(ball => ";{ball.written()}").join("") }

pub fn Match.write(self, note: Note) -> Text {
  match note {
    :ball(ball) => ball.written()
    :bowler(bowler) => "bowler: {bowler.name}"
    :batter(place) => "batter: {batters[place]}"
    :absent(place) => "absent: {batters[place]}"
    :overs(overs) => "overs: {Int(overs) + 1}"
    :target(runs) => "target: {Int(runs) + 1}"
    :innings(team) => "innings: {team.name} = {batters[..@players].join(", ")}"
    :remark => "# drinks"
    :end => "end"
  }
}

pub fn Match.innings_each(self) -> Int {
  if @has_two_innings { 2 } else { 1 }
}

// The notes that README.md allows, after a first line for the number of innings.
pub fn Match.allowed(self) -> List<Note> {
  var allowed = List<Note>(), teams = List<Team>()
  for note in @notes {
    if teams.is_empty() and note is not :innings(_) | :overs(_) | :remark {
      teams.push(:town)
      allowed.push(:innings(:town))
    }

    if note is :target(_) and teams.size < 2 * @innings_each() { continue }
    if note is :batter(place) | :absent(place) and place >= @players { continue }
    if note is :innings(team) {
      if teams.count(other => other == team) == @innings_each() { continue }
      teams.push(team)
    }

    allowed.push(note)
  }

  if teams.is_empty() { allowed.push(:innings(:town)) }
  allowed
}

// It has a semicolon between each line and the next.
pub fn Match.written(self) -> Text {
  first = if @has_two_innings { "two innings" } else { "match: Cup" }
  first + @allowed().map(note => ";{@write(note)}").join("")
}

pub fn Match.lines(self) -> List<Line> { samples.parse(@written()) }

// Generated lists are too short and too even for a fifty, a streak or a close finish. This has
// whole innings, made of spells in which one kind of ball is likely.
pub fn Match.drawn(seed: u64) -> Match {
  var rng = random.new(seed), drawn = List<Note>()
  has_two_innings = rng.below(2) == 0
  teams: List<Team> = if not has_two_innings {
    [:town, :city]
  } else if rng.below(2) == 0 {
    [:town, :city, :town, :city]
  } else {
    [:town, :city, :city, :town]
  }

  players = if rng.below(3) == 0 { 2 + rng.below(5) } else { 11 }
  if rng.below(3) > 0 { drawn.push(:overs(u8(rng.below(12)))) }
  for team in teams {
    drawn.push(:innings(team))
    if rng.below(4) == 0 { drawn.extend(draw_changes(edit rng, players)) }
    for _ in 0..rng.below(48 / teams.size) {
      likely = draw_ball(edit rng)
      for _ in 0..rng.below(12) {
        drawn.extend(draw_break(edit rng))
        ball = if rng.below(4) > 0 { likely } else { draw_ball(edit rng) }
        drawn.push(:ball(ball))
        if rng.below(if ball is :played(_) { 100 } else { 3 }) == 0 {
          drawn.extend(draw_changes(edit rng, players))
        }
      }
    }
  }

  drawn.extend(draw_break(edit rng))
  if rng.below(2) == 0 { drawn.push(:end) }
  Match { has_two_innings, players, notes: drawn }
}

// A short match between small sides, in which most balls send a batter off.
pub fn Match.eventful(seed: u64) -> Match {
  var rng = random.new(seed), drawn: List<Note> = [:overs(u8(rng.below(3)))]
  players = 2 + rng.below(6)
  for team in Team.all {
    drawn.push(:innings(team))
    for _ in 0..rng.below(16) {
      if rng.below(3) > 0 { drawn.extend(draw_changes(edit rng, players)) }
      drawn.push(:ball(match rng.below(4) {
        0 => :hurt(none, rng.below(2) == 0)
        1 => :hurt(draw_play(edit rng), rng.below(2) == 0)
        2 => :bowled
        else => draw_ball(edit rng)
      }))
    }
  }

  if rng.below(4) == 0 { drawn.push(:end) }
  Match { has_two_innings: false, players, notes: drawn + draw_changes(edit rng, players) }
}

// The lines between one ball and the next.
fn draw_break(edit rng: random.Rng) -> List<Note> {
  match rng.below(60) {
    0..=9 => [:bowler(Bowler.all[rng.below(3)])]
    10 => [:overs(u8(rng.below(20)))]
    11 => [:target(u8(rng.below(150)))]
    12 => [:overs(u8(rng.below(20))), :remark, :target(u8(rng.below(150)))]
    else => []
  }
}

// Batter and absent lines, among others.
fn draw_changes(edit rng: random.Rng, players: Int) -> List<Note> {
  var lines = List<Note>()
  for _ in 0..=rng.below(4) {
    lines.extend(draw_break(edit rng))
    place = rng.below(players)
    lines.push(if rng.below(4) == 0 { :absent(place) } else { :batter(place) })
  }

  lines
}

fn draw_ball(edit rng: random.Rng) -> Ball {
  is_either = rng.below(2) == 0
  match rng.below(52) {
    0..=1 => :bowled
    2 => :caught(is_either)
    3 => :stumped(is_either)
    4..=5 => :run_out(draw_play(edit rng), is_either, rng.below(2) == 0)
    6 => match rng.below(6) {
      0 => :retired(none, is_either)
      1 => :retired(some(:dead), is_either)
      2 => :retired(draw_play(edit rng), is_either)
      else => :with_penalty(draw_play(edit rng))
    }
    7..=18 => :played(:hit(0))
    19..=30 => :played(:hit(if is_either { 4 } else { 6 }))
    50 => :hurt(none, is_either)
    51 => :hurt(draw_play(edit rng), is_either)
    else => :played(draw_play(edit rng))
  }
}

fn draw_play(edit rng: random.Rng) -> Play {
  runs = rng.below(4)
  match rng.below(12) {
    0 => :wide(runs)
    1 => :no_ball(rng.below(7))
    2 => :no_ball_byes(runs)
    3 => :byes(runs)
    4 => :leg_byes(runs)
    5 => :dead
    else => :hit(runs)
  }
}

// Two innings of up to four overs.
pub fn match_of(first: [Ball], second: [Ball]) -> Text {
  "overs: 4;innings: Town;bowler: Khan{written(first)};innings: City;bowler: Ames{written(second)}"
}
