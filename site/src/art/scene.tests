test "a scene shows its own cast, votes and verdict" {
  // This is the trial that court/hearing.tests works out by hand, where only Odo is against her.
  expect scene_of(Trial.numbered(92_417)) == [
    :sky(true),
    :weather(:rain),
    :judge(:elder),
    :jury(Juror.all[1..]),
    :witness(:watchman),
    :advocate(:fool),
    :girl(true),
    :sow(:sleeps),
    :border,
  ]
}

test "changing any one thing about a trial changes its picture" {
  pictures = Weather.all.map(landscape)
    + Judge.all.map(judge_figure)
    + Witness.all.map(witness_figure)
    + Advocate.all.map(advocate_figure)
    + Antic.all.map(sow)
  for picture in pictures { expect pictures.count(other => other == picture) == 1 }
}
