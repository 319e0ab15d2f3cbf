test "a trial's digits are its judge, witness, antic, weather and advocate" {
  trial = Trial.numbered(92_417)
  expect Factor.all.map(factor => trial.label(factor))
    == ["Rain", "The Elder", "The watchman", "The fool", "She falls asleep"]
  expect trial.number() == 92_417
}

test "each factor has ten choices with different names" (factor: Factor) {
  expect Set.of(List.filled_by(10, choice => factor.label_of(choice))).size == 10
}
