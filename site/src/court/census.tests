test "the census agrees with a trial that's held afresh" (trial: Trial) {
  expect every_trial.votes(trial) == hold(trial).votes_for_mercy()
}

test "the window is mostly blue" {
  expect every_trial.tallies.count(votes => votes >= 5) == 13_137
}

test "a bolting pig is saved by fog" {
  trial = Trial { weather: :sun, judge: :elder, witness: :priest, advocate: :friar, antic: :bolts }
  expect not every_trial.goes_home(trial)
  expect every_trial.rescues(trial).has(Trial { ..trial, weather: :fog })
}

test "some trials are beyond any single change" {
  trial = Trial {
    weather: :hail,
    judge: :inquisitor,
    witness: :priest,
    advocate: :knight,
    antic: :eats,
  }

  expect every_trial.rescues(trial).is_empty()
  nearest = every_trial.nearest_mercy(trial) else panic("some trials end well")
  expect hold(nearest).acquits() and trial.distance_to(nearest) > 1
}
