const wet_nap = Trial {
  weather: :rain,
  judge: :elder,
  witness: :watchman,
  advocate: :fool,
  antic: :sleeps,
}

test "a passage's effects are the changes in the jurors' hearts" {
  expect story_of(wet_nap)[0].effects() == [
    Effect { feeling: :hunger, rose: false, jurors: Juror.all },
    Effect { feeling: :affection, rose: true, jurors: [:thibaut, :jehanne, :mahaut, :ysabeau] },
  ]
}

test "a juror with no hunger left isn't said to have lost any" {
  // The rain has already taken the only hunger that Odo, Thibaut, Berthe and Ysabeau had.
  bitter_roots = story_of(Trial { ..wet_nap, advocate: :herbwife })[3]
  expect name_jurors(bitter_roots.effects()[0].jurors)
    == "Raoul, Jehanne, Anseau, Mahaut and Guillot"
}

expect name_jurors(Juror.all) == "all nine"
expect name_jurors(Juror.all[2..]) == "all but Odo and Thibaut"
expect name_jurors([:berthe]) == "Berthe"

test "the ending names those who voted the other way" {
  expect verdict_of(hold(wet_nap)) == "She goes home, 8 votes to 1"
  expect ending_of(hold(wet_nap)).starts_with("Odo will grumble")
  expect verdict_of(Jury.at_dawn()) == "She is banished, 8 votes to 1"
  expect ending_of(Jury.at_dawn()).starts_with("Only Ysabeau would have kept her.")
}
