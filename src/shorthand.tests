fn mistake_in(line: Str) -> Text {
  _ = parse(line) catch mistake { return mistake.message }
  "nothing"
}

test "runs and extras are read" {
  expect parse("0") == Delivery {}
  expect parse(" 4 ") == Delivery { runs: 4 }
  expect parse("wd") == Delivery { call: :wide, call_runs: 1 }
  expect parse("0 3WD") == Delivery { call: :wide, call_runs: 3 }
  expect parse("6 nb") == Delivery { runs: 6, call: :no_ball, call_runs: 1 }
  expect parse("4 0nb") == Delivery { runs: 4, call: :no_ball }
  expect parse("nb 2b") == Delivery { call: :no_ball, call_runs: 1, byes: 2 }
  expect parse("lb pen") == Delivery { leg_byes: 1, penalties: 5 }
  expect parse("dead") == Delivery { call: :dead }
}

test "a dismissal is read with its details" {
  expect parse("bowled") == Delivery { dismissal: Dismissal { way: :bowled } }
  expect parse("0 Caught de Silva crossed").dismissal
    == Dismissal { way: :caught, has_crossed: true, fielder: "de Silva" }
  expect parse("1 nb run out non-striker Núñez").dismissal
    == Dismissal { way: :run_out, is_non_striker: true, fielder: "Núñez" }
  expect parse("wd stumped").dismissal == Dismissal { way: :stumped }
}

fn reading_of(line: Str) -> Delivery? {
  parse(line) catch _ { none }
}

test "a line that begins with retired reads as it would after dead" (other: Text) {
  start = each("retired", " Retired", "RETIRED")
  line = "{start} {each("", "non-striker", "crossed", "crossed Non-Striker", "hurt", "1", other)}"
  expect reading_of(line) == reading_of("dead {line}")
  expect mistake_in(line) == mistake_in("dead {line}")
}

test "retired hurt can be written wherever retired can" (other: Text) {
  before = each("", "0", "1", "3wd", "4 nb", "dead", "dead pen", "1 dead")
  after = each("", "non-striker", "crossed Non-Striker", "Reid", "1", "x{other}")
  var expected = reading_of("{before} retired {after}")
  if edit expected is some(ball) and edit ball.dismissal is some(out) { out.way = :hurt }
  expect reading_of("{before} {each("retired hurt", "Retired  HURT")} {after}") == expected
}

test "any other dismissal alone is a ball, and so is a penalty" {
  way = each(Way.all)
  expect parse(way.words).is_valid() == (way is not :retired | :hurt) and parse("pen").is_valid()
}

test "a line that can't be read says why" {
  expect mistake_in("") == "give the runs, such as 0 or 4"
  expect mistake_in(each("four", "-1", "1é")).ends_with("isn't runs, an extra or a dismissal")
  expect mistake_in(each("100", "99999999999999999999wd")).ends_with("is more than 99 runs")
  expect mistake_in(each("1 2", "wd 2", "b b")).ends_with("is repeated or out of place")
  expect mistake_in("wd nb") == "give only one of wd, nb and dead"
  expect mistake_in("run away") == `"run away" isn't a way of getting out`
  expect mistake_in("stumped wd") == `put "wd" before the dismissal`
  expect mistake_in("bowled Khan") == `"Khan" isn't expected after "bowled"`
}

test "a misplaced extra or a misspelled non-striker isn't taken for a fielder" {
  expect mistake_in("stumped WD") == `put "WD" before the dismissal`
  expect mistake_in("run out non striker") == `"striker" isn't part of a fielder's name`
  expect mistake_in("run out non-striker, Reid") == `"non-striker," isn't part of a fielder's name`
}

// Words that would change the score, the over or the strike if they were understood.
const scoring_words: List<Text> = [
  "2", "wd", "3wd", "wide", "wides", "nb", "no-ball", "no ball", "dead", "dead ball", "lb", "2b",
  "leg bye", "byes", "pen", "penalty", "non-striker", "non striker", "nonstriker", "crossed",
  "not crossed",
]

test "a word that bears on the score is understood or refused, and is never part of a name" {
  word = scoring_words[each(0..scoring_words.size)]
  cased = each(word, word.upper_ascii(), word[..1].upper_ascii() + word[1..])
  written = each(cased, "{cased},", "({cased})")
  (line, fielder): (Text, Text?) = each(
    ("run out {written}", none),
    ("run out Reid {written}", "Reid"),
    ("run out {written} non-striker", none),
  )
  delivery = parse(line) catch _ { return }
  expect delivery.dismissal?.fielder == fielder
  expect word is "non-striker" | "crossed"
}

test "a name that's like one of those words is still a name" {
  name = each("WD Parnell", "NO Miller", "B. Lee", "Lee B", "Ball", "Cross", "sub (NB de Silva)")
  expect parse("caught {name} crossed").dismissal?.fielder == name
}

test "a delivery that the laws don't allow is refused" {
  expect mistake_in("1 2b") == "runs come from only one of the bat, byes and leg byes"
  expect mistake_in(each("1 wd", "wd b", "0wd")).starts_with("all the runs from a wide")
  expect mistake_in(each("1 dead", "1dead")) == "nothing is scored from a dead ball"
  expect mistake_in(each("nb bowled", "wd caught", "nb stumped", "dead lbw")).starts_with("nobody")
  expect mistake_in("lbw non-striker") == "only the striker is out that way"
  expect mistake_in("bowled crossed").starts_with("the batters don't change ends")
  expect mistake_in("2 caught") == "no runs count when a batter is out that way"
}

test "any text is either read as a ball or refused" (line: Text) { _ = mistake_in(line) }
