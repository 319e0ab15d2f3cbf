import ./cast { Advocate, Judge, Witness }
import ./census { every_trial }
import ./hearing { hold }

const rain = Pick { factor: :weather, choice: 1 }
const snow = Pick { factor: :weather, choice: 8 }
const asleep = Pick { factor: :antic, choice: 4 }

test "picks are alternatives within a factor, and combine across factors" (trial: Trial) {
  expect Filter {}.allows(trial)
  expect Filter { picks: [rain, asleep, snow] }.allows(trial)
    == (trial.weather is :rain | :snow and trial.antic is :sleeps)
}

test "tallies agree with holding the trials one by one" {
  var expected = List.filled(10, Tally { trials: 100 })
  for judge in Judge.all {
    for witness in Witness.all {
      for advocate in Advocate.all {
        trial = Trial { weather: :rain, antic: :sleeps, judge, witness, advocate }
        if hold(trial).acquits() { expected[Int(judge)].acquittals += 1 }
      }
    }
  }

  filter = Filter { picks: [rain, asleep] }
  expect filter.tally_by(:judge, every_trial) == expected
  expect filter.tally(every_trial)
    == Tally { trials: 1000, acquittals: expected.sum(tally => tally.acquittals) }
}

test "a factor's own picks don't hide its other choices" {
  expect Filter { picks: [rain] }.tally_by(:weather, every_trial)
    == Filter {}.tally_by(:weather, every_trial)
}

expect Tally { trials: 1000, acquittals: 0 }.percent() == "0%"
expect Tally { trials: 1000, acquittals: 4 }.percent() == "<1%"
expect Tally { trials: 1000, acquittals: 135 }.percent() == "14%"
expect Tally { trials: 1000, acquittals: 996 }.percent() == ">99%"
expect Tally { trials: 1000, acquittals: 1000 }.percent() == "100%"
