import ./jury { Heart, Juror }

// Rain takes 1 from every hunger and gives the parents 1 affection. The Elder takes 1 from the
// traders' grudge, the watchman adds 1 to everyone's, the fool takes that back and gives the merry
// 1 affection, and her sleep gives everyone 2.
test "a trial that was worked out by hand" {
  jury = hold(Trial {
    weather: :rain,
    judge: :elder,
    witness: :watchman,
    advocate: :fool,
    antic: :sleeps,
  })

  expect jury.heart(:odo) == Heart { hunger: 0, grudge: 5, affection: 3 }
  expect jury.heart(:jehanne) == Heart { hunger: 1, grudge: 2, affection: 7 }
  expect jury.heart(:mahaut) == Heart { hunger: 4, grudge: 1, affection: 7 }
  expect Juror.all.filter(juror => not jury.heart(juror).is_merciful()) == [:odo]
}

test "the same antic can save her or damn her" {
  trial = Trial { weather: :fog, judge: :elder, witness: :priest, advocate: :friar, antic: :bolts }
  expect hold(trial).acquits()
  expect not hold(Trial { ..trial, weather: :sun }).acquits()
}
