// One side's innings: its scorecard, and how a delivery changes that.
import ./delivery { Delivery, Dismissal, Extras }

pub const balls_per_over = 6

// A team, with all its players in the order that they bat.
pub data Side { team: Text, order: List<Text> } where order.size >= 2

pub data Wicket { dismissal: Dismissal, bowler: Text? }

pub data Batter {
  name: Text,
  runs: Int = 0,
  balls: Int = 0,
  fours: Int = 0,
  sixes: Int = 0,
  wicket: Wicket? = none,
}

// A bowler has no name if the notes don't give one.
pub data Bowler { name: Text?, balls: Int = 0, maidens: Int = 0, runs: Int = 0, wickets: Int = 0 }

// `first` and `second` are places in the batting order.
pub data Partnership { first: Size, second: Size, runs: Int = 0, balls: Int = 0 }

pub data Bowled { bowler: Text?, delivery: Delivery }

pub type Innings {
  pub readonly team: Text,
  // The whole side, including those who haven't come in yet.
  pub readonly batters: List<Batter>,
  // Once the side is all out, one of these two is the batter who was last out.
  pub readonly striker: Size = 0,
  pub readonly non_striker: Size = 1,
  pub readonly total: Int = 0,
  pub readonly wickets: Size = 0,
  pub readonly extras: Extras = Extras {},
  pub readonly valid_balls: Size = 0,
  pub readonly bowlers: List<Bowler> = [],
  // The last is the one in progress, or the one that ended the innings.
  pub readonly partnerships: List<Partnership> = [Partnership { first: 0, second: 1 }],
  // The deliveries of the latest over that has any.
  pub readonly over: List<Bowled> = [],
}
  // The total is the batters' runs plus the extras.
  claim @total
    == @batters.sum(batter => batter.runs)
      + @extras.wides
      + @extras.no_balls
      + @extras.byes
      + @extras.leg_byes
      + @extras.penalties
  // Every run and every valid ball belongs to one partnership.
  claim @total == @partnerships.sum(partnership => partnership.runs)
  claim @valid_balls == @partnerships.sum(partnership => partnership.balls)
  claim @partnerships.size > 0 and @wickets < @batters.size
  // Two different players are at the crease, and both have come in.
  claim @striker != @non_striker and @striker < @batters.size and @non_striker < @batters.size
  claim @striker <= @wickets + 1 and @non_striker <= @wickets + 1
  // Nobody bats on after being out, or is out before coming in.
  claim every at, batter in @batters {
    if at > @wickets + 1 { batter.wicket is none and batter.runs == 0 }
  }
  claim if @wickets + 1 < @batters.size {
    @batters[@striker].wicket is none and @batters[@non_striker].wicket is none
  }
  // Nobody leaves the crease without being out.
  claim every at, batter in @batters {
    if at <= @wickets + 1 and batter.wicket is none { at == @striker or at == @non_striker }
  }
  // Six valid balls make an over, and it's kept until the next one has a delivery.
  claim valid_in(@over) == @valid_balls % 6 or (valid_in(@over) == 6 and @valid_balls % 6 == 0)

spec fn valid_in(over: [Bowled]) -> Int { over.count(ball => ball.delivery.call is :fair) }

pub fn Innings.new(side: Side) -> Innings {
  claim result.total == 0 and result.valid_balls == 0 and result.wickets == 0

  Innings { team: side.team, batters: side.order.map(name => Batter { name }) }
}

pub fn Innings.wickets_left(self) -> Int { @batters.size - 1 - @wickets }

pub fn Innings.is_all_out(self) -> Bool { @wickets_left() == 0 }

pub fn Innings.has_come_in(self, batter: Size) -> Bool { batter <= @wickets + 1 }

pub fn Innings.partnership(self) -> Partnership { @partnerships[@partnerships.size - 1] }

pub fn Innings.bowler_position(self, name: Str) -> Size {
  @bowlers.find_where(bowler => bowler.name == name) else panic("that bowler hasn't bowled")
}

pub fn Innings.bowl(edit self, bowler: Text?, delivery: Delivery) {
  require not @is_all_out()

  // Only a fair ball advances the over.
  claim @valid_balls == old @valid_balls + if delivery.call is :fair { 1 } else { 0 }
  claim @total
    == old @total
      + delivery.runs
      + delivery.call_runs
      + delivery.byes
      + delivery.leg_byes
      + delivery.penalties
  claim @wickets == old @wickets + if delivery.dismissal is none { 0 } else { 1 }
  claim @over
    == (if valid_in(old @over) == 6 { [] } else { old @over }) + [Bowled { bowler, delivery }]

  // The runs off the bat go to the striker, and nobody else's score changes.
  claim @batters.size == old @batters.size
  claim every at, batter in @batters {
    batter.runs == (old @batters)[at].runs + if at == old @striker { delivery.runs } else { 0 }
  }

  // The batter whom the dismissal names is out, and nobody else is.
  claim every at, batter in @batters {
    if delivery.dismissal is some(dismissal)
        and at == (if dismissal.is_non_striker { old @non_striker } else { old @striker }) {
      batter.wicket == Wicket { dismissal, bowler }
    } else {
      batter.wicket == (old @batters)[at].wicket
    }
  }

  // The batters swap ends each time that they cross, and between overs. The next in the order
  // stands wherever the one who's out would have.
  claim if (crossings(delivery) % 2 == 1) != (delivery.call is :fair and @valid_balls % 6 == 0) {
    @striker == @in_place_of(old @non_striker) and @non_striker == @in_place_of(old @striker)
  } else {
    @striker == @in_place_of(old @striker) and @non_striker == @in_place_of(old @non_striker)
  }

  counted = if delivery.is_valid() { 1 } else { 0 }
  ends_over = delivery.is_valid() and (@valid_balls + 1) % balls_per_over == 0
  add_to_over(edit @over, Bowled { bowler, delivery })
  charge(edit @bowlers, bowler, delivery, ends_over and is_maiden(@over, bowler))
  @batters[@striker].face(delivery)
  @extras.add(delivery)
  @total += delivery.total()
  @valid_balls += counted
  latest = @partnerships.size - 1
  @partnerships[latest].runs += delivery.total()
  @partnerships[latest].balls += counted

  // The next batter takes the place of the one who's out, at whichever end that one reached.
  if delivery.dismissal is some(dismissal) {
    (leaving, staying) = if dismissal.is_non_striker {
      (@non_striker, @striker)
    } else {
      (@striker, @non_striker)
    }

    @batters[leaving].wicket = Wicket { dismissal, bowler }
    @wickets += 1
    arriving = @wickets + 1
    if arriving < @batters.size {
      if dismissal.is_non_striker { @non_striker = arriving } else { @striker = arriving }
      @partnerships.push(Partnership { first: staying, second: arriving })
    }
  }

  if delivery.swaps_ends() != ends_over { (@striker, @non_striker) = (@non_striker, @striker) }
}

// How many times the batters passed each other.
spec fn crossings(delivery: Delivery) -> Int {
  from_wide = if delivery.call is :wide { max(delivery.call_runs - 1, 0) } else { 0 }
  unfinished = if delivery.dismissal is some(out) and out.has_crossed { 1 } else { 0 }
  delivery.runs + delivery.byes + delivery.leg_byes + from_wide + unfinished
}

// The same batter, unless that one is out and there's another to come in.
spec fn Innings.in_place_of(self, batter: Int) -> Int {
  is_out = @batters.get(batter)?.wicket is not none
  if is_out and @wickets + 1 < @batters.size { @wickets + 1 } else { batter }
}

fn Batter.face(edit self, delivery: Delivery) {
  @runs += delivery.runs
  if delivery.is_faced() { @balls += 1 }
  if delivery.runs == 4 { @fours += 1 }
  if delivery.runs == 6 { @sixes += 1 }
}

fn add_to_over(edit over: List<Bowled>, take ball: Bowled) {
  if over.count(earlier => earlier.delivery.is_valid()) == balls_per_over { over.clear() }
  over.push(ball)
}

// An over that two bowlers shared is a maiden for neither. A dead ball is no share of it.
fn is_maiden(over: [Bowled], bowler: Text?) -> Bool {
  over.all(ball => {
    ball.delivery.call is :dead or (ball.bowler == bowler and ball.delivery.bowlers_runs() == 0)
  })
}

fn charge(edit bowlers: List<Bowler>, name: Text?, delivery: Delivery, completes_maiden: Bool) {
  at = bowlers.find_where(known => known.name == name) else bowlers.size
  if at == bowlers.size { bowlers.push(Bowler { name }) }
  edit bowler = bowlers[at]
  bowler.runs += delivery.bowlers_runs()
  if delivery.is_valid() { bowler.balls += 1 }
  if delivery.is_bowlers_wicket() { bowler.wickets += 1 }
  if completes_maiden { bowler.maidens += 1 }
}
