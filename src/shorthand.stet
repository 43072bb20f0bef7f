// Reads a delivery from the scorer's shorthand, such as "4", "1 nb" or "0 caught Reid".
import ./delivery { Call, Delivery, Dismissal, Runs, Way }

// What's wrong with a line, in words for the person who wrote it.
pub data Mistake { message: Text }

const digits = ascii_set("0123456789")

// A line has the runs off the bat, then any extras, and then any dismissal.
pub fn parse(line: Str) -> Delivery {
  words = line.words().list()
  if words.is_empty() { fail Mistake { message: "give the runs, such as 0 or 4" } }

  dismissal_at = words.find_where(starts_dismissal) else words.size
  var delivery = Delivery {}, units = List<Text>()
  for at, word in words[..dismissal_at] {
    unit = word[word.skip(0, digits)..].lower_ascii()
    if units.has(unit) or (unit.is_empty() and at > 0) {
      fail Mistake { message: "\"{word}\" is repeated or out of place" }
    }

    add_score(edit delivery, word, unit)
    units.push(unit)
  }

  if dismissal_at < words.size { delivery.dismissal = parse_dismissal(words[dismissal_at..]) }

  // A batter retires between balls, unless the line has runs or extras first.
  if dismissal_at == 0 and delivery.dismissal?.way is some(:retired | :hurt) {
    delivery.call = :dead
  }

  if impossibility(delivery) is some(message) { fail Mistake { message } }
  delivery
}

// Adds a word such as "2lb", whose unit is "lb".
fn add_score(edit delivery: Delivery, word: Str, unit: Str) {
  match unit {
    "" => delivery.runs = amount(word, 0)
    "wd" => set_call(edit delivery, :wide, amount(word, 1))
    "nb" => set_call(edit delivery, :no_ball, amount(word, 1))
    "dead" => set_call(edit delivery, :dead, amount(word, 0))
    "b" => delivery.byes = amount(word, 1)
    "lb" => delivery.leg_byes = amount(word, 1)
    "pen" => delivery.penalties = amount(word, 5)
    else => fail Mistake { message: "\"{word}\" isn't runs, an extra or a dismissal" }
  }
}

// The number that a word begins with, or `usual` if it has none.
fn amount(word: Str, usual: Runs) -> Runs {
  number = word[..word.skip(0, digits)]
  if number.is_empty() { return usual }
  if number.to_int() is some(count) and Runs.of(count) is some(runs) { return runs }
  fail Mistake { message: "\"{word}\" is more than 99 runs" }
}

fn set_call(edit delivery: Delivery, call: Call, runs: Runs) {
  if delivery.call is not :fair { fail Mistake { message: "give only one of wd, nb and dead" } }
  delivery.call = call
  delivery.call_runs = runs
}

fn starts_dismissal(word: Str) -> Bool {
  Way.all.any(way => way.words.cut(' ').0.equals_no_case_ascii(word))
}

// Reads a way of getting out, then "non-striker", "crossed" and a fielder's name in any order.
fn parse_dismissal(words: [Str]) -> Dismissal {
  phrase = words.join(" ") + " "
  way = Way.all.first_where(way => phrase.lower_ascii().starts_with("{way.words} "))
    else fail Mistake { message: "\"{phrase.trim()}\" isn't a way of getting out" }
  var dismissal = Dismissal { way }, name = List<Str>()
  for word in phrase[way.words.size..].words() {
    match word.lower_ascii() {
      "non-striker" => dismissal.is_non_striker = true
      "crossed" => dismissal.has_crossed = true
      else => name.push(word)
    }
  }

  if not name.is_empty() { dismissal.fielder = fielder_from(name) }
  dismissal
}

const punctuation = ascii_set("(),.;")

// Almost anything can be a name, so this refuses the words that were meant to change the score.
// Otherwise "stumped WD" would be a valid ball, with a fielder called WD.
fn fielder_from(name: [Str]) -> Text {
  plain = name.map(word => word.trim_chars(punctuation).lower_ascii())
  for at, word in name {
    if is_initials(word.trim_chars(punctuation), ends_name: at + 1 == name.size) { continue }
    if looks_like_score(plain[at]) or (plain[at] == "ball" and plain.has("no")) {
      fail Mistake { message: "put \"{word}\" before the dismissal" }
    }

    if plain[at].contains("striker") or plain[at] is "crossed" | "not" {
      fail Mistake { message: "\"{word}\" isn't part of a fielder's name" }
    }
  }

  name.join(" ")
}

// As in "WD Parnell" or "Lee B".
fn is_initials(word: Str, ends_name: Bool) -> Bool {
  word == "B" or (word is "WD" | "NB" | "LB" and not ends_name)
}

fn looks_like_score(word: Str) -> Bool {
  word.get(0)?.is_digit() == true
    or word is "wd" | "nb" | "dead" | "b" | "lb" | "pen"
    or word is "wide" | "wides" | "no-ball" | "bye" | "byes" | "penalty"
}

// Says why the laws don't allow this delivery, if they don't.
fn impossibility(delivery: Delivery) -> Text? {
  kinds_of_run = [delivery.runs, delivery.byes, delivery.leg_byes].count(runs => runs > 0)
  if kinds_of_run > 1 {
    return "runs come from only one of the bat, byes and leg byes"
  }

  if delivery.call is :wide and (kinds_of_run > 0 or delivery.call_runs == 0) {
    return "all the runs from a wide are wides, as in 1wd or 3wd"
  }

  if delivery.call is :dead and (kinds_of_run > 0 or delivery.call_runs > 0) {
    return "nothing is scored from a dead ball"
  }

  out = try delivery.dismissal
  if not can_be_out(out.way, delivery.call) { return "nobody is out that way from such a ball" }
  if out.way.is_bowlers and out.is_non_striker { return "only the striker is out that way" }
  if out.way.is_bowlers and delivery.swaps_ends() and out.way is not :caught {
    return "the batters don't change ends when one is out that way"
  }

  if out.way.is_bowlers and kinds_of_run > 0 {
    return "no runs count when a batter is out that way"
  }

  if out.fielder is some(name) and out.way is not :caught | :stumped | :run_out {
    return "\"{name}\" isn't expected after \"{out.way.words}\""
  }

  none
}

table can_be_out(way: Way, call: Call) -> Bool {
  _                        | :fair             => true
  :run_out                 | _                 => true
  :retired or :hurt        | _                 => true
  :obstructing or :handled | :wide or :no_ball => true
  :stumped or :hit_wicket  | :wide             => true
  _                        | _                 => false
}
