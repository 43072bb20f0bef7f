fn about(kind: Kind, words: Text) -> Fact {
  Fact { topic: Topic { kind, turn: 0, subject: 0, mark: 0 }, words }
}

fn Panel.words(self) -> List<Text> { @points.map(point => point.fact.words) }

test "the weightiest fact comes first, and the other follows" {
  var panel = Panel.new()
  for ball in 1..=9 {
    panel.update([about(:stand_milestone, "stand"), about(:batter_milestone, "fifty")], ball)
  }

  expect panel.words() == ["fifty", "stand"]
}

test "a point keeps its figures up to date, and isn't made again once it has lapsed" {
  var panel = Panel.new()
  panel.update([about(:near_batter_milestone, "needs 4")], 1)
  panel.update([about(:near_batter_milestone, "needs 2")], 2)
  expect panel.words() == ["needs 2"] and panel.is_current

  panel.update([about(:wicket, "out")], 3)
  panel.update([about(:near_batter_milestone, "needs 1")], 4)
  expect panel.words() == ["needs 2", "out"] and not panel.is_current
}

test "a light fact waits three balls after a point" {
  var panel = Panel.new()
  panel.update([about(:wicket, "out")], 1)
  for ball in 2..=4 {
    expect panel.words() == ["out"]
    panel.update([about(:dot_streak, "dots")], ball)
  }

  expect panel.words() == ["out", "dots"]
}
