import ./jury { Audience, Heart, Juror, Stir, is_among }
import ./story { Passage, story_of }

// Rain takes 1 from every hunger and gives the parents 1 affection. The Elder takes 1 from the
// traders' grudge, the watchman adds 1 to everyone's, the fool takes that back and gives the merry
// 1 affection, and her sleep gives everyone 2.
test "a trial that was worked out by hand" {
  jury = hold(Trial {
    weather: :rain,
    judge: :elder,
    witness: :watchman,
    advocate: :fool,
    antic: :sleeps,
  })

  expect jury.heart(:odo) == Heart { hunger: 0, grudge: 5, affection: 3 }
  expect jury.heart(:jehanne) == Heart { hunger: 1, grudge: 2, affection: 7 }
  expect jury.heart(:mahaut) == Heart { hunger: 4, grudge: 1, affection: 7 }
  expect Juror.all.filter(juror => not jury.heart(juror).is_merciful()) == [:odo]
}

test "the same antic can save her or damn her" {
  trial = Trial { weather: :fog, judge: :elder, witness: :priest, advocate: :friar, antic: :bolts }
  expect hold(trial).acquits()
  expect not hold(Trial { ..trial, weather: :sun }).acquits()
}

// Each phrase is one that an event may use only in the trials where it's true.
fn phrases(trial: Trial) -> List<(Text, Bool)> {
  [
    (" fog", trial.weather is :fog),
    (" rain ", trial.weather is :rain),
    ("rainbow", trial.weather is :rainbow),
    ("thunder", trial.weather is :thunder),
    (" heat", trial.weather is :heat),
    (" cold", trial.weather is :hail | :frost | :snow),
    ("Inquisitor", trial.judge is :inquisitor),
    ("Elder", trial.judge is :elder),
    ("Scholar", trial.judge is :scholar),
    ("Boy Count", trial.judge is :boy_count),
    ("brother", trial.witness is :brother),
    ("mill boy", trial.witness is :mill_boy),
    ("tax collector", trial.witness is :tax_collector),
    ("minstrel", trial.advocate is :minstrel),
    ("small advocate", trial.advocate is :perrine),
    ("eating for ten", trial.antic is :farrows),
  ]
}

fn words_of(passage: Passage) -> Text { passage.event.telling.replace("\n", " ") }

test "no story speaks of a person or a weather that isn't there" {
  set_time_limit(120s)
  for number in 0..100_000 {
    trial = Trial.numbered(number)
    words = story_of(trial).map(words_of).join(" ")
    for (phrase, is_true) in phrases(trial) { expect is_true or not words.contains(phrase) }
  }
}

test "every story names its own witness, advocate and antic" {
  set_time_limit(120s)
  for number in 0..100_000 {
    trial = Trial.numbered(number)
    for passage in story_of(trial)[2..] {
      title = trial.label(passage.act).split(' ').list()
      name = if title[0] == "Perrine" { title[0] } else { title[1] }
      expect words_of(passage).contains(name)
    }
  }
}

// The words by which a sentence says who was touched.
const audiences: List<(Text, Audience)> = [
  ("the devout", :devout),
  ("the poor", :poor),
  ("the merry", :merry),
  ("the traders", :traders),
  ("those with goods to sell", :traders),
  ("those with a living to earn", :traders),
  ("those who keep beasts", :herders),
  ("everyone", :everyone),
  ("every juror", :everyone),
  ("the others", :everyone),
  ("the whole court", :everyone),
  ("the whole jury", :everyone),
]

test "whenever a sentence speaks of a group, its event stirs all of that group" {
  set_time_limit(180s)
  var events = Set<(Text, List<Stir>)>()
  for number in 0..100_000 {
    for passage in story_of(Trial.numbered(number)) {
      words = words_of(passage).lower_ascii().replace("not everyone", "only some")
      events.add((words, passage.event.stirs))
    }
  }

  var overstated = List<Text>()
  for (words, stirs) in events {
    for (phrase, audience) in audiences {
      named = Juror.all.filter(juror => words.contains(phrase) and is_among(juror, audience))
      if not named.all(juror => stirs.any(stir => reaches(stir, juror))) { overstated.push(words) }
    }
  }

  expect overstated == []
}

fn reaches(stir: Stir, juror: Juror) -> Bool {
  match stir {
    :hunger(audience, _) | :grudge(audience, _) | :affection(audience, _) =>
      is_among(juror, audience)
  }
}
