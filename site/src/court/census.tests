test "the census agrees with a trial that's held afresh" (trial: Trial) {
  expect every_trial.votes(trial) == hold(trial).votes_for_mercy()
}

test "the window is mostly blue" {
  expect every_trial.tallies.count(votes => votes >= 5) == 13_137
}

// This only changes when an event's effects do, or the trials in which it happens. Rewording a
// sentence should leave it alone.
test "a link that was sent to a friend still leads to the same vote" {
  var fingerprint = 0
  for votes in every_trial.tallies { fingerprint = (fingerprint * 31 + votes) % 1_000_000_007 }
  expect fingerprint == 355_740_291
}

test "a bolting pig is saved by fog" {
  trial = Trial { weather: :sun, judge: :elder, witness: :priest, advocate: :friar, antic: :bolts }
  expect not every_trial.goes_home(trial)
  expect every_trial.rescues(trial).has(Trial { ..trial, weather: :fog })
}

test "some trials are beyond any single change" {
  trial = Trial {
    weather: :hail,
    judge: :inquisitor,
    witness: :priest,
    advocate: :knight,
    antic: :eats,
  }

  expect every_trial.rescues(trial).is_empty()
  nearest = every_trial.nearest_mercy(trial) else panic("some trials end well")
  expect hold(nearest).acquits() and trial.distance_to(nearest) > 1
}

// The claims would let a rescue be listed twice, and the page says how many there are.
test "each trial has as many rescues as there are winning changes to one digit" {
  set_time_limit(120s)
  var hopeless = 0
  for number in 0..trial_count {
    if every_trial.tallies[number] >= 5 { continue }
    var winning = 0
    for place in [1, 10, 100, 1000, 10_000] {
      for digit in 0..10 {
        changed = number + (digit - number / place % 10) * place
        if every_trial.tallies[changed] >= 5 { winning += 1 }
      }
    }

    expect every_trial.rescues(Trial.numbered(number)).size == winning
    if winning == 0 { hopeless += 1 }
  }

  expect hopeless == 21_473
}

test "no what-if of a hopeless trial has more than one vote" {
  what_ifs = Factor.all.flat_map(factor => every_trial.what_ifs(Trial.numbered(63_568), factor))
  expect what_ifs.map(what_if => what_if.votes).max() == 1
}
