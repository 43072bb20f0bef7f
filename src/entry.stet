// What one line of the notes says. Each line can be read without the others.
import unicode
import ./delivery { Delivery }
import ./innings { Side }
import ./shorthand { Mistake }

// These are far above any real match's, and keep the arithmetic in range.
pub type Overs = Int where 1 <= it <= 1_000_000
pub type Target = Int where 1 <= it <= 1_000_000

pub type Entry =
  | remark  // a comment or a blank line
  | title(Text)
  | overs(Overs)
  | two_innings
  | innings(Side)
  | target(Target)
  | bowler(Text)
  | batter(Text)
  | absent(Text)
  | ball(Delivery)
  | end

// The replay moves one event at a time. Other lines, such as a change of bowler, are shown along
// with the event before them, and together they make a step.
pub fn Entry.is_event(self) -> Bool { self is :ball(_) | :innings(_) | :end }

pub fn parse(line: Str) -> Entry {
  claim if line.starts_with("#") { succeeds and result is :remark }

  text = unicode.trim(line.cut('#').0)
  if text.is_empty() { return :remark }
  if text.equals_no_case_ascii("two innings") { return :two_innings }
  if text.equals_no_case_ascii("end") { return :end }

  (label, some(rest)) = text.cut(':') else return :ball(shorthand.parse(text))
  match label.trim().lower_ascii() {
    "match" => :title(name(rest))
    "overs" => :overs(count(rest))
    "innings" => :innings(side(rest))
    "target" => :target(count(rest))
    "bowler" => :bowler(name(rest))
    "batter" => :batter(name(rest))
    "absent" => :absent(name(rest))
    else => fail Mistake {
      message: "\"{label}\" isn't match, overs, innings, target, bowler, batter or absent",
    }
  }
}

fn name(text: Str) -> Text {
  trimmed = unicode.trim(text).words().list().join(" ")
  if trimmed.is_empty() { fail Mistake { message: "a name is missing" } }
  trimmed
}

fn count(text: Str) -> Int {
  if text.trim().to_int() is some(number) and 1 <= number <= 1_000_000 { return number }
  fail Mistake { message: "\"{text.trim()}\" isn't a number from 1 to 1,000,000" }
}

// Reads "Town = Ames, Bell, Cole", or just "Town" for eleven players who go by their numbers.
fn side(text: Str) -> Side {
  (team, players) = text.cut('=')
  var order = List<Text>()
  if players is some(list) {
    for player in list.split(',') { order.push(name(player)) }
  } else {
    for number in 1..=11 { order.push("No. {number}") }
  }

  if order.size < 2 {
    fail Mistake { message: "a side needs at least two batters" }
  }

  if Set.of(order).size < order.size { fail Mistake { message: "two batters have the same name" } }
  Side { team: name(team), order }
}

test "each kind of line" {
  expect parse(each("", "  ", "# rain")) == :remark
  expect parse("Match: The final: 1987") == :title("The final: 1987")
  expect parse("overs: 20") == :overs(20) and parse("target: 99") == :target(99)
  expect parse("two innings") == :two_innings and parse("end") == :end
  expect parse("bowler:  de\tSilva ") == :bowler("de Silva")
  expect parse("Batter:  de  Silva") == :batter("de Silva")
  expect parse("absent: No. 4 # ill") == :absent("No. 4")
  expect parse("4 # through point: lovely") == :ball(Delivery { runs: 4 })
  expect parse("innings: Town = A, B") == :innings(Side { team: "Town", order: ["A", "B"] })
  expect parse("innings: Town") is :innings(town) and town.order[10] == "No. 11"
}

test "a line that makes no sense is refused" {
  expect parse(
    each("overs: 0", "target: lots", "bowler:", "batter:", "absent:", "umpire: Bird")
  ) fails Mistake { .. }
  expect parse("innings: {each("= A, B", "T = A", "T = A,, B", "T = A, A")}") fails Mistake { .. }
}
