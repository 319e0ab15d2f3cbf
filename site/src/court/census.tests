const census = Census()

test "the census agrees with a trial that's held afresh" (trial: Trial) {
  expect census.votes(trial) == hold(trial).votes_for_mercy()
}

test "the window is mostly blue" { expect census.tallies.count(votes => votes >= 5) == 13_137 }

test "a bolting pig is saved by fog" {
  trial = Trial { weather: :sun, judge: :elder, witness: :priest, advocate: :friar, antic: :bolts }
  expect not census.goes_home(trial)
  expect census.rescues(trial).has(Trial { ..trial, weather: :fog })
}

test "some trials are beyond any single change" {
  trial = Trial {
    weather: :hail,
    judge: :inquisitor,
    witness: :priest,
    advocate: :knight,
    antic: :eats,
  }

  expect census.rescues(trial).is_empty()
  nearest = census.nearest_mercy(trial) else panic("some trials end well")
  expect hold(nearest).acquits() and trial.distance_to(nearest) > 1
}
