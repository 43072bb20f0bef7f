// A plain scorer, written from SPEC.md, README.md and NOTES.md. It lists the balls that counted,
// and gets each figure by counting them. It calls nothing in the program.
import ./game { Outcome }
import ./generated { Ball, Match, Note, Play }

// Batters are places in the side's list, and `over` and `stand` count from 0.
pub data Counted {
  striker: Int,
  // Both batters, in the order that they came to the crease.
  pair: List<Int>,
  bowler: Text?,
  over: Int,
  stand: Int,
  wickets_before: Int,
  off_bat: Int = 0,
  wides: Int = 0,
  no_balls: Int = 0,
  byes: Int = 0,
  leg_byes: Int = 0,
  penalties: Int = 0,
  is_dead: Bool = false,
  out: Int? = none,
  hurt: Int? = none,
  is_bowlers_wicket: Bool = false,
}

pub fn Counted.is_valid(self) -> Bool { @wides == 0 and @no_balls == 0 and not @is_dead }

pub fn Counted.leaver(self) -> Int? { @out else @hurt }

pub fn Counted.is_faced(self) -> Bool { @wides == 0 and not @is_dead }

pub fn Counted.conceded(self) -> Int { @off_bat + @wides + @no_balls }

pub fn Counted.runs(self) -> Int { @conceded() + @byes + @leg_byes + @penalties }

pub fn runs_in(balls: [Counted]) -> Int { balls.sum(ball => ball.runs()) }

pub fn valid_in(balls: [Counted]) -> Int { balls.count(ball => ball.is_valid()) }

const nobody = -1

// One innings. The batters stand at the ground's two `ends`, and it's the bowling that changes ends
// between overs.
pub data Card {
  team: Text,
  players: Int,
  overs: Int?,
  target: Int?,
  // How many of the balls came before the target was set.
  before_target: Size = 0,
  ends: List<Int> = [0, 1],
  // Those at the ends, in the order that they came there.
  pair: List<Int> = [0, 1],
  absent: List<Int> = [],
  balls: List<Counted> = [],
}

pub fn Card.total(self) -> Int { runs_in(@balls) }

pub fn Card.valid(self) -> Int { valid_in(@balls) }

pub fn Card.wickets(self) -> Int { @balls.count(ball => ball.out is not none) }

pub fn Card.in_hand(self) -> Int { @players - 1 - @wickets() }

pub fn Card.has_pair(self) -> Bool { not @ends.has(nobody) }

pub fn Card.is_all_out(self) -> Bool { not @has_pair() and @to_bat().is_empty() }

pub fn Card.departures(self) -> Int { @balls.count(ball => ball.leaver() is not none) }

fn Card.has_batted(self, batter: Int) -> Bool { @balls.any(ball => ball.pair.has(batter)) }

pub fn Card.is_out(self, batter: Int) -> Bool { @balls.any(ball => ball.out == batter) }

pub fn Card.is_hurt(self, batter: Int) -> Bool {
  @has_batted(batter) and not @is_out(batter) and not @ends.has(batter)
}

pub fn Card.to_bat(self) -> List<Int> {
  List
    .filled_by(@players, batter => batter)
    .filter(batter => not (@has_batted(batter) or @ends.has(batter) or @absent.has(batter)))
}

pub fn Card.order(self) -> List<Int> { Set.of(@balls.flat_map(ball => ball.pair) + @pair).keys() }

// Either may be nobody.
fn Card.replace(edit self, leaving: Int, arriving: Int) {
  @ends[@ends.find(leaving) else panic("that batter is at one end")] = arriving
  @pair =
    (@pair.filter(batter => batter != leaving) + [arriving]).filter(batter => batter != nobody)
}

pub fn Card.striker(self) -> Int { @ends[@valid() / 6 % 2] }

pub fn Card.partner(self) -> Int { @ends[1 - @valid() / 6 % 2] }

pub fn Card.faced_by(self, batter: Int) -> List<Counted> {
  @balls.filter(ball => ball.striker == batter and ball.is_faced())
}

pub fn Card.score_of(self, batter: Int) -> Int { @faced_by(batter).sum(ball => ball.off_bat) }

pub fn Card.bowled_by(self, name: Text?) -> List<Counted> {
  @balls.filter(ball => ball.bowler == name)
}

pub fn Card.in_over(self, over: Int) -> List<Counted> { @balls.filter(ball => ball.over == over) }

pub fn Card.in_stand(self, stand: Int) -> List<Counted> {
  @balls.filter(ball => ball.stand == stand)
}

pub fn Card.maidens_of(self, name: Text?) -> Int {
  List
    .filled_by(@valid() / 6, over => over)
    .map(over => @in_over(over).filter(ball => not ball.is_dead))
    .count(balls => balls.all(ball => ball.bowler == name and ball.conceded() == 0))
}

pub fn Card.is_over(self) -> Bool { @is_all_out() or @is_closed() }

fn Card.is_closed(self) -> Bool {
  @is_out_of_overs() or (@target is some(target) and @total() >= target)
}

fn Card.is_out_of_overs(self) -> Bool { @overs is some(overs) and @valid() >= 6 * overs }

// Notes down what was scored, and returns how many the batters ran.
fn Counted.score(edit self, play: Play) -> Int {
  match play {
    :hit(runs) => @off_bat = runs
    :wide(runs) => @wides = runs + 1
    :no_ball(runs) => (@off_bat, @no_balls) = (runs, 1)
    :no_ball_byes(runs) => (@byes, @no_balls) = (runs, 1)
    :byes(runs) => @byes = runs
    :leg_byes(runs) => @leg_byes = runs
    :dead => @is_dead = true
  }

  if play is :wide(runs) { runs } else { @off_bat + @byes + @leg_byes }
}

fn Card.play(edit self, bowler: Text?, ball: Ball) {
  var counted = Counted {
    striker: @striker(),
    pair: @pair,
    bowler,
    over: @valid() / 6,
    stand: @departures(),
    wickets_before: @wickets(),
  }

  ran = counted.score(match ball {
    :played(play) | :with_penalty(play) | :run_out(play, _, _) => play
    :stumped(true) => :wide(0)
    :retired(after, _) | :hurt(after, _) => after else :dead
    :bowled | :caught(_) | :stumped(false) => :hit(0)
  })

  if ball is :with_penalty(_) { counted.penalties = 5 }
  wins = @target is some(target) and @total() + counted.runs() >= target
  if not wins and ball is not :played(_) | :with_penalty(_) {
    is_partner = ball is :run_out(_, true, _) | :retired(_, true) | :hurt(_, true)
    named = if is_partner { @partner() } else { @striker() }
    if ball is :hurt(_, _) { counted.hurt = named } else { counted.out = named }
    counted.is_bowlers_wicket = ball is :bowled | :caught(_) | :stumped(_)
  }

  for _ in 0..ran { @ends.reverse() }
  if not wins and ball is :caught(true) | :run_out(_, _, true) { @ends.reverse() }
  @balls.push(counted)
  if counted.leaver() is some(batter) {
    @replace(batter, if @is_out_of_overs() { nobody } else { @to_bat().first() else nobody })
  }
}

// Returns whether the line could apply.
fn Card.bring_in(edit self, batter: Int) -> Bool {
  ball = @balls.last() else return false
  if ball.leaver() is none or ball.pair.has(batter) { return false }
  if @is_out(batter) or @absent.has(batter) { return false }
  @replace(@ends.first_where(other => not ball.pair.has(other)) else nobody, batter)
  true
}

fn Card.mark_absent(edit self, batter: Int) -> Bool {
  if @has_batted(batter) or @absent.has(batter) { return false }
  @absent.push(batter)
  if @ends.has(batter) { @replace(batter, @to_bat().first() else nobody) }
  true
}

pub data Scorer {
  innings_each: Int,
  players: Int,
  cards: List<Card> = [],
  bowler: Text? = none,
  overs: Int? = none,
  has_ended: Bool = false,
  // Whether the overs were cut to those already bowled, since the last ball, innings or end line.
  was_stopped: Bool = false,
  // Whether the last ball, innings or end line was a ball that counted, or began an innings.
  is_live: Bool = false,
  // Whether each batter or absent line could apply.
  changes: List<Bool> = [],
}

pub fn Scorer.new(played: Match) -> Scorer {
  Scorer { innings_each: played.innings_each(), players: played.players }
}

fn Scorer.runs_of(self, team: Str) -> Int {
  @cards.filter(card => card.team == team).sum(card => card.total())
}

fn rival_of(team: Str) -> Text {
  if team == "town" { "city" } else { "town" }
}

pub fn Scorer.outcome(self) -> Outcome? {
  if @cards.last() is some(card) and card.is_over() {
    rival = rival_of(card.team)
    if card.target is some(target) {
      lead = @runs_of(card.team) - @runs_of(rival)
      if target <= 0 { return :by_innings(card.team, lead) }
      had = runs_in(card.balls[..card.before_target])
      if had >= target { return :by_runs(card.team, had - (target - 1)) }
      if card.total() >= target { return :by_wickets(card.team, card.in_hand()) }
      if card.total() + 1 == target { return :tie }
      return :by_runs(rival, target - 1 - card.total())
    }

    behind = @runs_of(rival) - @runs_of(card.team)
    has_batted_before = @cards[..@cards.size - 1].any(other => other.team == card.team)
    if has_batted_before and behind > 0 { return :by_innings(rival, behind) }
  }

  if @has_ended { :unfinished } else { none }
}

// The positions of the notes, with each batter or absent line moved up to the event before it.
pub fn acting_order(notes: [Note]) -> List<Int> {
  var order = List<Int>(), next_change = 0
  for at, note in notes {
    is_change = note is :batter(_) | :absent(_)
    order.insert(if is_change { next_change } else { at }, at)
    if is_change { next_change += 1 }
    if note is :ball(_) | :innings(_) | :end { next_change = at + 1 }
  }

  order
}

pub fn Scorer.take_down_all(edit self, notes: [Note]) {
  for at in acting_order(notes) { @take_down(notes[at]) }
}

pub fn Scorer.take_down(edit self, note: Note) {
  if note is :ball(_) | :innings(_) | :end { (@was_stopped, @is_live) = (false, false) }
  if note is :batter(batter) | :absent(batter) {
    edit card = @cards[@cards.size - 1]
    applies = @is_live
      and not card.is_closed()
      and if note is :batter(_) { card.bring_in(batter) } else { card.mark_absent(batter) }
    @changes.push(applies)
  }

  if @outcome() is not none and not (@was_stopped and note is :target(_)) { return }
  match note {
    :remark | :batter(_) | :absent(_) => {}
    :end => @has_ended = true
    :bowler(bowler) => @bowler = bowler.name
    :innings(team) => {
      to_win = @runs_of(rival_of(team.name)) - @runs_of(team.name) + 1
      target: Int? = if @cards.size == 2 * @innings_each - 1 { to_win } else { none }
      @cards.push(Card { team: team.name, players: @players, overs: @overs, target })
      @bowler = none
      @is_live = true
    }
    :overs(overs) => {
      @overs = Int(overs) + 1
      if edit @cards.last() is some(card) and not card.is_over() {
        card.overs = @overs
        @was_stopped = card.is_over()
      }
    }
    :target(runs) => {
      edit card = @cards[@cards.size - 1]
      card.target = Int(runs) + 1
      card.before_target = card.balls.size
    }
    :ball(ball) => {
      edit card = @cards[@cards.size - 1]
      @is_live = not card.is_over()
      if @is_live { card.play(@bowler, ball) }
    }
  }
}
