fn about(topic: Topic, words: Text) -> Fact { Fact { topic, words } }

fn Panel.words(self) -> List<Text> { @points.map(point => point.fact.words) }

test "the weightiest fact comes first, and the other follows" {
  var panel = Panel.new()
  for ball in 1..=9 {
    panel.update(
      [about(:stand_milestone(0, 50), "stand"), about(:batter_milestone(0, 50), "fifty")],
      turn: 0,
      valid_balls: ball,
    )
  }

  expect panel.words() == ["fifty", "stand"]
}

test "a point keeps its figures up to date, and isn't made again once it has lapsed" {
  var panel = Panel.new()
  panel.update([about(:near_batter_milestone(0, 50), "needs 4")], turn: 0, valid_balls: 1)
  panel.update([about(:near_batter_milestone(0, 50), "needs 2")], turn: 0, valid_balls: 2)
  expect panel.words() == ["needs 2"] and panel.is_current

  panel.update([about(:wicket(0), "out")], turn: 0, valid_balls: 3)
  panel.update([about(:near_batter_milestone(0, 50), "needs 1")], turn: 0, valid_balls: 4)
  expect panel.words() == ["needs 2", "out"] and not panel.is_current
}

test "a light fact waits three balls after a point" {
  var panel = Panel.new()
  panel.update([about(:wicket(0), "out")], turn: 0, valid_balls: 1)
  for ball in 2..=4 {
    expect panel.words() == ["out"]
    panel.update([about(:dot_streak(6), "dots")], turn: 0, valid_balls: ball)
  }

  expect panel.words() == ["out", "dots"]
}
