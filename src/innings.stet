// One side's innings: its scorecard, and how a delivery changes that.
import ./delivery { Delivery, Dismissal, Extras }

part innings_rules

pub const balls_per_over = 6

// A team, with all its players in the order that they're due to bat.
pub data Side { team: Text, order: List<Text> } where order.size >= 2

pub data Wicket { dismissal: Dismissal, bowler: Text? }

pub type Status = waiting | batting | hurt | out(Wicket) | absent

pub data Batter {
  name: Text,
  runs: Int = 0,
  balls: Int = 0,
  fours: Int = 0,
  sixes: Int = 0,
  status: Status = :waiting,
  // The score at each time that the batter retired hurt.
  hurt_on: List<Int> = [],
}

// The score that the batter last came back on. One who's hurt hasn't come back from that injury.
pub fn Batter.resumed_on(self) -> Int? {
  @hurt_on.get(@hurt_on.size - if @status is :hurt { 2 } else { 1 })
}

// A bowler has no name if the notes don't give one.
pub data Bowler { name: Text?, balls: Int = 0, maidens: Int = 0, runs: Int = 0, wickets: Int = 0 }

pub type Ending = unbroken | wicket | hurt

// `first` and `second` are places in the side's list, and `second` is the one who joined.
pub data Partnership {
  // The wicket that it's for, from 1. An injury leaves that the same for the next.
  number: Int = 1,
  first: Size,
  second: Size,
  runs: Int = 0,
  balls: Int = 0,
  ending: Ending = :unbroken,
}

pub data Bowled { bowler: Text?, delivery: Delivery }

pub type Innings {
  pub readonly team: Text,
  // The whole side, including those who haven't come in yet.
  pub readonly batters: List<Batter>,
  // If nobody has come in, one of these two is the batter who left last, or an absent opener.
  pub readonly striker: Size = 0,
  pub readonly non_striker: Size = 1,
  // Whoever left on the latest ball.
  pub readonly just_left: Size? = none,
  pub readonly total: Int = 0,
  pub readonly wickets: Size = 0,
  pub readonly extras: Extras = Extras {},
  pub readonly valid_balls: Size = 0,
  pub readonly bowlers: List<Bowler> = [],
  // The last is the one in progress, or the one that ended the innings. There's none if so many
  // were absent that the innings never had two batters.
  pub readonly partnerships: List<Partnership> = [Partnership { first: 0, second: 1 }],
  // The deliveries of the latest over that has any.
  pub readonly over: List<Bowled> = [],
}
  // The total is the batters' runs plus the extras.
  claim @total
    == @batters.sum(batter => batter.runs)
      + @extras.wides
      + @extras.no_balls
      + @extras.byes
      + @extras.leg_byes
      + @extras.penalties
  // Every run and every valid ball belongs to one partnership.
  claim @total == @partnerships.sum(partnership => partnership.runs)
  claim @valid_balls == @partnerships.sum(partnership => partnership.balls)
  // The wickets are the batters who are out.
  claim @wickets == @batters.count(batter => batter.status is :out(_))
  // Someone is always left not out.
  claim @wickets < @batters.size
  // The two ends have different players, and nobody else is batting.
  claim @striker != @non_striker and @striker < @batters.size and @non_striker < @batters.size
  claim every at, batter in @batters {
    if batter.status is :batting { at == @striker or at == @non_striker }
  }
  // Nobody scores, faces a ball or is hurt before coming in.
  claim every batter in @batters {
    if batter.status is :waiting | :absent { is_unused(batter) }
  }
  claim every batter in @batters {
    if batter.status is :hurt { not batter.hurt_on.is_empty() }
  }
  // The last partnership is between the two who are in.
  claim if @batters[@striker].status is :batting and @batters[@non_striker].status is :batting {
    @partnerships.last() is some(stand)
      and ((stand.first, stand.second) == (@striker, @non_striker)
        or (stand.first, stand.second) == (@non_striker, @striker))
  }
  // Whoever has just left is off the field. Either a new partnership has yet to have a ball, or
  // nobody has taken that end.
  claim if @just_left is some(left) {
    left < @batters.size
      and @batters[left].status is :hurt | :out(_)
      and if left == @striker or left == @non_striker {
        @batters[@striker].status is :batting or @batters[@non_striker].status is :batting
      } else {
        @batters[@striker].status is :batting
          and @batters[@non_striker].status is :batting
          and @partnerships.last() is some(stand)
          and (stand.runs, stand.balls) == (0, 0)
          and @batters.get(stand.second) is some(newcomer)
          and (is_unused(newcomer) or not newcomer.hurt_on.is_empty())
      }
  }
  // Nothing has happened before the first ball.
  claim if @over.is_empty() {
    @just_left is none
      and (every batter in @batters { is_unused(batter) })
      and every stand in @partnerships { stand.runs == 0 and stand.balls == 0 }
  }
  // Six valid balls make an over, and it's kept until the next one has a delivery.
  claim valid_in(@over) == @valid_balls % 6 or (valid_in(@over) == 6 and @valid_balls % 6 == 0)

pub fn Innings.new(side: Side) -> Innings {
  claim result.total == 0 and result.valid_balls == 0 and result.wickets == 0

  var batters = side.order.map(name => Batter { name })
  batters[0].status = :batting
  batters[1].status = :batting
  Innings { team: side.team, batters }
}

// It counts the injured and the absent, so a side can be all out with wickets left.
pub fn Innings.wickets_left(self) -> Int { @batters.size - 1 - @wickets }

// Whether there's a batter at each end.
pub fn Innings.has_pair(self) -> Bool {
  @batters[@striker].status is :batting and @batters[@non_striker].status is :batting
}

// An end that's only empty because the overs have run out doesn't make a side all out.
pub fn Innings.is_all_out(self) -> Bool { not @has_pair() and @next_in() is none }

// Those who have come in, in the order that they first did.
pub fn Innings.batting_order(self) -> List<Size> {
  var order = Set<Size>()
  for stand in @partnerships { order.extend([stand.first, stand.second]) }

  // An opener may never have had a partner.
  order.extend([@striker, @non_striker].filter(at => @batters[at].status is :batting))
  order.into_list()
}

pub fn Innings.partnership(self) -> Partnership { @partnerships[@partnerships.size - 1] }

pub fn Innings.bowler_position(self, name: Str) -> Size {
  @bowlers.find_where(bowler => bowler.name == name) else panic("that bowler hasn't bowled")
}

pub fn Innings.bowl(edit self, bowler: Text?, delivery: Delivery, uses_up_overs: Bool) {
  require @has_pair()

  // Only a fair ball advances the over.
  claim @valid_balls == old @valid_balls + if delivery.call is :fair { 1 } else { 0 }
  claim @total
    == old @total
      + delivery.runs
      + delivery.call_runs
      + delivery.byes
      + delivery.leg_byes
      + delivery.penalties
  claim @wickets == old @wickets + if delivery.dismissal?.way is none | some(:hurt) { 0 } else { 1 }
  claim @over
    == (if valid_in(old @over) == 6 { [] } else { old @over }) + [Bowled { bowler, delivery }]

  // The runs off the bat go to the striker, and nobody else's score changes.
  claim @batters.size == old @batters.size
  claim every at, batter in @batters {
    batter.runs == (old @batters)[at].runs + if at == old @striker { delivery.runs } else { 0 }
  }

  // Only the striker faces it, whoever leaves or comes in.
  claim every at, batter in @batters {
    has_faced = at == old @striker and delivery.call is :fair | :no_ball
    batter.balls == (old @batters)[at].balls + if has_faced { 1 } else { 0 }
  }

  // An injury is recorded against its batter alone, with the score after the ball.
  claim every at, batter in @batters {
    is_hurt = at == @just_left and batter.status is :hurt
    batter.hurt_on == (old @batters)[at].hurt_on + if is_hurt { [batter.runs] } else { [] }
  }

  // Nobody bats while out, absent or hurt, or returns from any of those by a ball.
  claim every at, batter in old @batters {
    if batter.status is :out(_) | :absent | :hurt { @batters[at] == batter }
  }

  claim @just_left == delivery.dismissal.map(out => if out.is_non_striker {
    old @non_striker
  } else {
    old @striker
  })

  // The batter whom the dismissal names is out or hurt, and nobody else is. The next comes in,
  // unless the overs have run out.
  spec next = if uses_up_overs {
    none
  } else {
    (old @batters).find_where(batter => batter.status is :waiting)
  }

  claim every at, batter in @batters {
    if delivery.dismissal is some(dismissal)
        and at == (if dismissal.is_non_striker { old @non_striker } else { old @striker }) {
      batter.status
        == if dismissal.way is :hurt { :hurt } else { :out(Wicket { dismissal, bowler }) }
    } else if delivery.dismissal is not none and at == next {
      batter.status is :batting
    } else {
      batter.status == (old @batters)[at].status
    }
  }

  // The batters swap ends each time that they cross, and between overs. The next in the order
  // stands wherever the one who left would have.
  claim if (crossings(delivery) % 2 == 1) != (delivery.call is :fair and @valid_balls % 6 == 0) {
    @striker == @in_place_of(old @non_striker, next)
      and @non_striker == @in_place_of(old @striker, next)
  } else {
    @striker == @in_place_of(old @striker, next)
      and @non_striker == @in_place_of(old @non_striker, next)
  }

  counted = if delivery.is_valid() { 1 } else { 0 }
  ends_over = delivery.is_valid() and (@valid_balls + 1) % balls_per_over == 0
  add_to_over(edit @over, Bowled { bowler, delivery })
  charge(edit @bowlers, bowler, delivery, ends_over and is_maiden(@over, bowler))
  @batters[@striker].face(delivery)
  @extras.add(delivery)
  @total += delivery.total()
  @valid_balls += counted
  latest = @partnerships.size - 1
  @partnerships[latest].runs += delivery.total()
  @partnerships[latest].balls += counted

  @just_left = none
  if delivery.dismissal is some(dismissal) {
    leaving = if dismissal.is_non_striker { @non_striker } else { @striker }
    @just_left = leaving
    edit batter = @batters[leaving]
    if delivery.is_wicket() {
      batter.status = :out(Wicket { dismissal, bowler })
      @partnerships[latest].ending = :wicket
      @wickets += 1
    } else {
      batter.status = :hurt
      batter.hurt_on.push(batter.runs)
      @partnerships[latest].ending = :hurt
    }
  }

  if delivery.swaps_ends() != ends_over { (@striker, @non_striker) = (@non_striker, @striker) }
  if @just_left is not none and not uses_up_overs and @next_in() is some(arriving) {
    @send_in(arriving)
  }
}

// The named batter comes in for the one who has just left, in place of whoever else was going to.
// Returns false, and changes nothing, if that can't be.
pub fn Innings.bring_in(edit self, name: Str) -> Bool {
  // It takes someone who has yet to bat, or was hurt on an earlier ball.
  spec named = (old @batters).find_where(batter => batter.name == name)
  spec passed_over = (old self).newcomer()
  claim result
    == (old @just_left is some(left)
      and named is some(at)
      and at != left
      and (at == passed_over or (old @batters)[at].status is :waiting | :hurt))
  claim result or identical(self, old self)
  claim @has_same_figures_as(old self)

  // That batter is in, at the end that was left, and only the one who's passed over goes back.
  claim if result and named is some(arriving) {
    spec is_at_strikers_end = old @striker == passed_over or old @striker == old @just_left
    (@striker, @non_striker)
      == if is_at_strikers_end { (arriving, old @non_striker) } else { (old @striker, arriving) }
  }

  claim every at, batter in @batters {
    batter.status
      == if result and at == named {
        :batting
      } else if result and at == passed_over {
        if batter.hurt_on.is_empty() { :waiting } else { :hurt }
      } else {
        (old @batters)[at].status
      }
  }

  // Nobody comes back from being out or absent.
  claim every at, batter in old @batters {
    if batter.status is :out(_) | :absent { @batters[at] == batter }
  }

  left = @just_left else return false
  at = @position_of(name) else return false
  newcomer: Size? = if @has_pair() { @partnership().second } else { none }
  if at == newcomer { return true }
  if at == left or @batters[at].status is not :waiting | :hurt { return false }

  if newcomer is some(other) { @call_back(other) }
  @send_in(at)
  true
}

// Returns false, and changes nothing, if the player has batted or is already absent.
pub fn Innings.mark_absent(edit self, name: Str) -> Bool {
  spec named = (old @batters).find_where(batter => batter.name == name)
  spec was_new = named is some(at) and (old self).has_just_started(at)
  claim result == (named is some(at) and (was_new or (old @batters)[at].status is :waiting))
  claim result or identical(self, old self)
  claim @has_same_figures_as(old self)

  // If the player had just come in, the next takes that end. Nobody else is affected.
  spec next = if was_new {
    (old @batters).find_where(batter => batter.status is :waiting)
  } else {
    none
  }

  claim every at, batter in @batters {
    batter.status
      == if result and at == named {
        :absent
      } else if at == next {
        :batting
      } else {
        (old @batters)[at].status
      }
  }

  claim if old @striker != named {
    @striker == old @striker
  } else if next is some(at) {
    @striker == at
  }

  claim if old @non_striker != named {
    @non_striker == old @non_striker
  } else if next is some(at) {
    @non_striker == at
  }

  at = @position_of(name) else return false
  is_replaced = @is_new_to_crease(at)
  if is_replaced { @call_back(at) }
  if @batters[at].status is not :waiting { return false }

  @batters[at].status = :absent
  if is_replaced and @next_in() is some(arriving) { @send_in(arriving) }
  true
}

// Whether the batter has come in for the first time, with no ball since.
fn Innings.is_new_to_crease(self, at: Size) -> Bool {
  if @batters[at].status is not :batting { return false }
  if @over.is_empty() { return true }
  @just_left is not none
    and @has_pair()
    and at == @partnership().second
    and @batters[at].hurt_on.is_empty()
}

fn Innings.position_of(self, name: Str) -> Size? {
  @batters.find_where(batter => batter.name == name)
}

fn Innings.next_in(self) -> Size? { @batters.find_where(batter => batter.status is :waiting) }

// The batter takes whichever end is empty, and a partnership begins.
fn Innings.send_in(edit self, arriving: Size) {
  require (@batters[@striker].status is :batting) != (@batters[@non_striker].status is :batting)
  proved require arriving < @batters.size and arriving != @just_left
  proved require @batters[arriving].status is :waiting | :hurt

  takes_strike = @batters[@striker].status is not :batting
  staying = if takes_strike { @non_striker } else { @striker }
  if takes_strike { @striker = arriving } else { @non_striker = arriving }
  @batters[arriving].status = :batting
  @partnerships.push(Partnership { number: @wickets + 1, first: staying, second: arriving })
}

// Leaves things as if the batter, who has been in for no ball, hadn't come in.
fn Innings.call_back(edit self, newcomer: Size) {
  proved require newcomer == @newcomer() or @has_just_started(newcomer)

  edit batter = @batters[newcomer]
  batter.status = if batter.hurt_on.is_empty() { :waiting } else { :hurt }
  _ = @partnerships.pop()
  if @just_left is some(left) {
    if @striker == newcomer { @striker = left } else { @non_striker = left }
  }
}

fn Batter.face(edit self, delivery: Delivery) {
  @runs += delivery.runs
  if delivery.is_faced() { @balls += 1 }
  if delivery.runs == 4 { @fours += 1 }
  if delivery.runs == 6 { @sixes += 1 }
}

fn add_to_over(edit over: List<Bowled>, take ball: Bowled) {
  if over.count(earlier => earlier.delivery.is_valid()) == balls_per_over { over.clear() }
  over.push(ball)
}

// An over that two bowlers shared is a maiden for neither. A dead ball is no share of it.
fn is_maiden(over: [Bowled], bowler: Text?) -> Bool {
  over.all(ball => {
    ball.delivery.call is :dead or (ball.bowler == bowler and ball.delivery.bowlers_runs() == 0)
  })
}

fn charge(edit bowlers: List<Bowler>, name: Text?, delivery: Delivery, completes_maiden: Bool) {
  at = bowlers.find_where(known => known.name == name) else bowlers.size
  if at == bowlers.size { bowlers.push(Bowler { name }) }
  edit bowler = bowlers[at]
  bowler.runs += delivery.bowlers_runs()
  if delivery.is_valid() { bowler.balls += 1 }
  if delivery.is_bowlers_wicket() { bowler.wickets += 1 }
  if completes_maiden { bowler.maidens += 1 }
}
