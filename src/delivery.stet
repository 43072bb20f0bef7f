// One delivery, and what the laws of cricket make of it.

// Two digits are far more than a ball has ever cost.
pub type Runs = Int where 0 <= it <= 99

// The umpire's call. Only a fair ball is valid.
pub type Call = fair | wide | no_ball | dead

// The ways to leave the crease. The first that fits a line is read, so "retired" comes last.
pub table Way | words: Str     | is_bowlers: Bool {
  bowled      | "bowled"       | true
  caught      | "caught"       | true
  lbw         | "lbw"          | true
  stumped     | "stumped"      | true
  hit_wicket  | "hit wicket"   | true
  run_out     | "run out"      | false
  obstructing | "obstructing"  | false
  handled     | "handled"      | false
  hurt        | "retired hurt" | false
  retired     | "retired"      | false
}

pub data Dismissal {
  way: Way,
  // This goes by where the batters stood as the ball was bowled.
  is_non_striker: Bool = false,
  // Whether they had passed each other on a run that they didn't complete.
  has_crossed: Bool = false,
  fielder: Text? = none,
}

pub data Extras {
  wides: Int = 0,
  no_balls: Int = 0,
  byes: Int = 0,
  leg_byes: Int = 0,
  penalties: Int = 0,
}

pub fn Extras.total(self) -> Int { @wides + @no_balls + @byes + @leg_byes + @penalties }

pub data Delivery {
  // Runs off the bat.
  runs: Runs = 0,
  call: Call = :fair,
  // What a wide or a no-ball cost. For a wide, that includes any runs that were taken from it.
  call_runs: Runs = 0,
  byes: Runs = 0,
  leg_byes: Runs = 0,
  penalties: Runs = 0,
  dismissal: Dismissal? = none,
}

pub fn Delivery.is_valid(self) -> Bool { @call is :fair }

// A no-ball counts as a ball faced, since the batter can score from it.
pub fn Delivery.is_faced(self) -> Bool { @call is :fair | :no_ball }

pub fn Delivery.is_boundary(self) -> Bool { @runs is 4 | 6 }

pub fn Delivery.total(self) -> Int { @runs + @call_runs + @byes + @leg_byes + @penalties }

pub fn Delivery.bowlers_runs(self) -> Int { @runs + @call_runs }

// Retiring hurt is written as a dismissal, and follows the same rules, but is no wicket.
pub fn Delivery.is_wicket(self) -> Bool { @dismissal is some(out) and out.way is not :hurt }

pub fn Delivery.is_bowlers_wicket(self) -> Bool { @dismissal is some(out) and out.way.is_bowlers }

// Whether the batters finish at the opposite ends. Nobody runs for a penalty, for a no-ball's own
// runs or for the first run of a wide.
pub fn Delivery.swaps_ends(self) -> Bool {
  from_wide = if @call is :wide and @call_runs > 0 { @call_runs - 1 } else { 0 }
  is_odd = (@runs + @byes + @leg_byes + from_wide) % 2 == 1
  is_odd != (@dismissal is some(out) and out.has_crossed)
}

pub fn Extras.add(edit self, delivery: Delivery) {
  if delivery.call is :wide {
    @wides += delivery.call_runs
  } else {
    @no_balls += delivery.call_runs
  }

  @byes += delivery.byes
  @leg_byes += delivery.leg_byes
  @penalties += delivery.penalties
}

test "the batters swap ends for the runs that they ran" {
  expect Delivery { runs: 3 }.swaps_ends() and Delivery { leg_byes: 1 }.swaps_ends()
  expect Delivery { call: :wide, call_runs: 2 }.swaps_ends()
  expect Delivery { dismissal: Dismissal { way: :caught, has_crossed: true } }.swaps_ends()
  expect not Delivery { runs: 4 }.swaps_ends() and not Delivery { penalties: 5 }.swaps_ends()
  expect not Delivery { call: :wide, call_runs: 5 }.swaps_ends()
  expect not Delivery { call: :no_ball, call_runs: 1 }.swaps_ends()
}
