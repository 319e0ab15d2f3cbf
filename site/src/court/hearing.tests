import ./jury { Heart, Juror }
import ./story { Passage, story_of }

// Rain takes 1 from every hunger and gives the parents 1 affection. The Elder takes 1 from the
// traders' grudge, the watchman adds 1 to everyone's, the fool takes that back and gives the merry
// 1 affection, and her sleep gives everyone 2.
test "a trial that was worked out by hand" {
  jury = hold(Trial {
    weather: :rain,
    judge: :elder,
    witness: :watchman,
    advocate: :fool,
    antic: :sleeps,
  })

  expect jury.heart(:odo) == Heart { hunger: 0, grudge: 5, affection: 3 }
  expect jury.heart(:jehanne) == Heart { hunger: 1, grudge: 2, affection: 7 }
  expect jury.heart(:mahaut) == Heart { hunger: 4, grudge: 1, affection: 7 }
  expect Juror.all.filter(juror => not jury.heart(juror).is_merciful()) == [:odo]
}

test "the same antic can save her or damn her" {
  trial = Trial { weather: :fog, judge: :elder, witness: :priest, advocate: :friar, antic: :bolts }
  expect hold(trial).acquits()
  expect not hold(Trial { ..trial, weather: :sun }).acquits()
}

// Each phrase is one that an event may use only in the trials where it's true.
fn phrases(trial: Trial) -> List<(Text, Bool)> {
  [
    (" fog", trial.weather is :fog),
    (" rain ", trial.weather is :rain),
    ("rainbow", trial.weather is :rainbow),
    ("thunder", trial.weather is :thunder),
    (" heat", trial.weather is :heat),
    (" cold", trial.weather is :hail | :frost | :snow),
    ("Inquisitor", trial.judge is :inquisitor),
    ("Elder", trial.judge is :elder),
    ("Scholar", trial.judge is :scholar),
    ("Boy Count", trial.judge is :boy_count),
    ("brother", trial.witness is :brother),
    ("mill boy", trial.witness is :mill_boy),
    ("tax collector", trial.witness is :tax_collector),
    ("minstrel", trial.advocate is :minstrel),
    ("small advocate", trial.advocate is :perrine),
    ("eating for ten", trial.antic is :farrows),
  ]
}

fn words_of(passage: Passage) -> Text { passage.event.telling.replace("\n", " ") }

test "no story speaks of a person or a weather that isn't there" {
  set_time_limit(120s)
  for number in 0..100_000 {
    trial = Trial.numbered(number)
    words = story_of(trial).map(words_of).join(" ")
    for (phrase, is_true) in phrases(trial) { expect is_true or not words.contains(phrase) }
  }
}

test "every story names its own witness, advocate and antic" {
  set_time_limit(120s)
  for number in 0..100_000 {
    trial = Trial.numbered(number)
    for passage in story_of(trial)[2..] {
      title = trial.label(passage.act).split(' ').list()
      name = if title[0] == "Perrine" { title[0] } else { title[1] }
      expect words_of(passage).contains(name)
    }
  }
}
