fn refusal(text: Str) -> Text {
  _ = parse(text) catch bad { return "{bad.number}: {bad.message}" }
  "none"
}

test "notes are written back exactly as they were read" {
  text = each("innings: T", "\u{feff}# old\r\n\r\ninnings: T\r\n 4  # shot\r\n", "innings: T\n\n\n")
  expect to_text(parse(text)) == text
}

test "a mistake is reported with its line" {
  expect refusal("innings: T\n\n1 wd").starts_with("3: all the runs from a wide")
  expect refusal("") == "1: there's no innings"
  expect refusal("overs: 5\n4") == "2: an innings line has to come first"
  expect refusal("innings: T\ntwo innings") == "2: put this before the first innings"
  expect refusal("innings: T\ntarget: 9") == "2: only the last innings has a target"
  expect refusal("innings: T\ninnings: T") == "2: T have no innings left"
  expect refusal("two innings\ninnings: T\ninnings: U\ninnings: V") == "4: V would be a third team"
  expect refusal("two innings\ninnings: T\ninnings: U\ninnings: U\ninnings: T\ntarget: 9") == "none"
}

test "a batter has to be in the list of that innings" {
  label = each("batter", "absent")
  two = "innings: T = A, B\n{label}: B\ninnings: U = X, Y\n{label}:"
  expect refusal("{two} Y") == "none" and refusal("innings: T\n{label}: No. 11") == "none"
  expect refusal("{two} A") == `4: "A" isn't in the list for U`
  expect refusal("{two} y") == `4: "y" isn't in the list for U`
  expect refusal("{label}: A\ninnings: T = A, B") == "1: an innings line has to come first"
}

test "any text is either read as notes or refused" (text: Text) {
  _ = refusal("innings: T\n{text}")
}
