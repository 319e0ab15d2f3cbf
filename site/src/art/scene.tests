test "a scene shows its own cast, votes and verdict" {
  // This is the trial that court/hearing.tests works out by hand, where only Odo is against her.
  expect scene_of(Trial.numbered(92_417)) == [
    :sky(true),
    :weather(:rain),
    :judge(:elder),
    :jury(Juror.all[1..]),
    :witness(:watchman),
    :advocate(:fool),
    :girl(true),
    :sow(:sleeps),
    :border,
  ]
}

test "changing any one thing about a trial changes its picture" {
  pictures = Weather.all.map(landscape)
    + Judge.all.map(judge_figure)
    + Witness.all.map(witness_figure)
    + Advocate.all.map(advocate_figure)
    + Antic.all.map(sow)
  for picture in pictures { expect pictures.count(other => other == picture) == 1 }
}

// Placing a figure changes where its pieces go, and leaves their shapes and colors alone.
fn pieces_of(picture: Picture) -> Text {
  picture.map(piece => "{piece.color} {piece.path};").join("")
}

fn Layer.shows(self, figure: Picture) -> Bool { pieces_of(@picture()) == pieces_of(figure) }

test "each layer draws its own figure" {
  for weather in Weather.all { expect Layer.weather(weather).shows(landscape(weather)) }
  for witness in Witness.all { expect Layer.witness(witness).shows(witness_figure(witness)) }
  for advocate in Advocate.all {
    expect Layer.advocate(advocate).shows(advocate_figure(advocate))
  }

  for antic in Antic.all { expect Layer.sow(antic).shows(sow(antic)) }

  // A judge's layer has the throne and the bench too.
  for judge in Judge.all {
    drawn = pieces_of(Layer.judge(judge).picture())
    expect Judge.all.filter(other => drawn.contains(pieces_of(judge_figure(other)))) == [judge]
  }
}
