// Reads each sentence of every story against its trial, its effects and the sentences before it.
import ./jury { Audience, Feeling, Juror, Jury, Stir, is_among }
import ./story { Passage, ending_of, story_of }
import ./trial { Trial, trial_count }

fn words_of(passage: Passage) -> Text { passage.event.telling.replace("\n", " ") }

// Each phrase is one that an event may use only in the trials where it's true.
fn phrases(trial: Trial) -> List<(Text, Bool)> {
  [
    (" fog", trial.weather is :fog),
    (" rain ", trial.weather is :rain),
    ("rainbow", trial.weather is :rainbow),
    ("thunder", trial.weather is :thunder),
    (" heat", trial.weather is :heat),
    (" cold", trial.weather is :hail | :frost | :snow),
    ("Inquisitor", trial.judge is :inquisitor),
    ("Elder", trial.judge is :elder),
    ("Scholar", trial.judge is :scholar),
    ("Boy Count", trial.judge is :boy_count),
    ("brother", trial.witness is :brother),
    ("mill boy", trial.witness is :mill_boy),
    ("tax collector", trial.witness is :tax_collector),
    ("minstrel", trial.advocate is :minstrel),
    ("small advocate", trial.advocate is :perrine),
    ("eating for ten", trial.antic is :farrows),
  ]
}

test "no story speaks of a person or a weather that isn't there" {
  set_time_limit(120s)
  for number in 0..trial_count {
    trial = Trial.numbered(number)
    words = story_of(trial).map(words_of).join(" ")
    for (phrase, is_true) in phrases(trial) { expect is_true or not words.contains(phrase) }
  }
}

test "every story names its own witness, advocate and antic" {
  set_time_limit(120s)
  for number in 0..trial_count {
    trial = Trial.numbered(number)
    for passage in story_of(trial)[2..] {
      title = trial.label(passage.act).split(' ').list()
      name = if title[0] == "Perrine" { title[0] } else { title[1] }
      expect words_of(passage).contains(name)
    }
  }
}

// The words by which a sentence says who was touched.
const audiences: List<(Text, Audience)> = [
  ("the devout", :devout),
  ("the poor", :poor),
  ("the merry", :merry),
  ("the traders", :traders),
  ("those with goods to sell", :traders),
  ("those with a living to earn", :traders),
  ("those who keep beasts", :herders),
  ("everyone", :everyone),
  ("every juror", :everyone),
  ("the others", :everyone),
  ("the whole court", :everyone),
  ("the whole jury", :everyone),
]

test "whenever a sentence speaks of a group, its event stirs all of that group" {
  set_time_limit(180s)
  var events = Set<(Text, List<Stir>)>()
  for number in 0..trial_count {
    for passage in story_of(Trial.numbered(number)) {
      words = words_of(passage).lower_ascii().replace("not everyone", "only some")
      events.add((words, passage.event.stirs))
    }
  }

  var overstated = List<Text>()
  for (words, stirs) in events {
    for (phrase, audience) in audiences {
      named = Juror.all.filter(juror => words.contains(phrase) and is_among(juror, audience))
      if not named.all(juror => stirs.any(stir => reaches(stir, juror))) { overstated.push(words) }
    }
  }

  expect overstated == []
}

fn reaches(stir: Stir, juror: Juror) -> Bool {
  match stir {
    :hunger(audience, _) | :grudge(audience, _) | :affection(audience, _) =>
      is_among(juror, audience)
  }
}

// What a phrase asks of the story so far.
type Demand = after(Text) | never_after(Text)

// Add a row for any new sentence that leans on another, reveals something, or moves someone.
const demands: List<(Text, Demand)> = [
  ("Chalk, from the miller’s flour!", :never_after("chalk")),
  ("just as the boy said", :after("one part chalk")),
  ("over the mill boy", :after("mill boy")),
  ("this cold morning", :never_after("past dinner")),
  ("this glutton", :after("preaches on gluttony")),
  ("Boy Count climbs down", :never_after("behind the accused")),
  ("comes out of hiding", :after("hides from the thunder")),
  ("name the exact loss", :never_after("would have spoiled anyway")),
  ("spoiled or not", :after("would have spoiled anyway")),
  ("it wasn’t some other pig", :never_after("very happy in the forest")),
  ("it wasn’t some other pig", :never_after("wolves")),
  ("nothing at all about any bread", :never_after("tracks from the bakehouse")),
  ("nothing at all about any bread", :after("The forester")),
  ("asks the witness", :never_after("thrown out")),
  ("has the witness", :never_after("thrown out")),
  ("heaven on their minds", :never_after("Devil")),
  ("no devil could do that", :after("instrument of the Devil")),
  ("her brother’s hand", :after("little brother")),
  ("the minstrel’s tune", :after("minstrel")),
  ("the thunder answers", :after("Thunder walks")),
  ("ground is as hard as iron", :never_after("Rain falls")),
  ("hears the jury’s stomachs", :never_after("hot soup")),
  ("hears the jury’s stomachs", :never_after("off its food")),
]

fn Demand.is_met_by(self, so_far: Str) -> Bool {
  match self {
    :after(phrase) => so_far.contains(phrase)
    :never_after(phrase) => not so_far.contains(phrase)
  }
}

test "no sentence contradicts an earlier one, tells old news, or leans on what wasn't said" {
  set_time_limit(180s)
  var used = Set<Text>(), first_broken_in = Map<Text, Int>()
  for number in 0..trial_count {
    var so_far = ""
    for passage in story_of(Trial.numbered(number)) {
      words = words_of(passage)
      for (phrase, demand) in demands {
        if not words.contains(phrase) { continue }
        used.add(phrase)
        if not demand.is_met_by(so_far) { _ = first_broken_in.get_or_insert(phrase, number) }
      }

      so_far.add(words)
    }

    for (_, demand) in demands {
      if demand is :never_after(phrase) and not used.has(phrase) and so_far.contains(phrase) {
        used.add(phrase)
      }
    }
  }

  expect first_broken_in == Map()

  // A row whose words have been rewritten would otherwise go on passing, and check nothing.
  for (phrase, demand) in demands {
    expect used.has(phrase)
    if demand is :never_after(earlier) { expect used.has(earlier) }
  }
}

const moods: List<(Text, Feeling)> = [
  ("how hard the faces", :grudge),
  ("scowling", :grudge),
  ("anger in the room", :grudge),
  ("the jury’s stomachs", :hunger),
  ("hungry,", :hunger),
  ("laugh", :affection),
]

fn total(jury: Jury, feeling: Feeling) -> Int {
  Juror.all.sum(juror => jury.heart(juror).strength(feeling))
}

test "a room is only said to be in the mood that the earlier sentences left it in" {
  set_time_limit(180s)
  var used = Set<Text>()
  for number in 0..trial_count {
    for passage in story_of(Trial.numbered(number)) {
      words = words_of(passage)
      for (phrase, mood) in moods {
        if not words.contains(phrase) { continue }
        used.add(phrase)
        expect Feeling.all.all(other => total(passage.before, other) <= total(passage.before, mood))
      }
    }
  }

  expect used.size == moods.size
}

// This goes by the jurors' hearts, so it needs no list of the sentences that calm or feed them.
test "a mood that has just faded in most of the room is only said to be there still" {
  set_time_limit(180s)
  var first_broken_in = Map<Text, Int>()
  for number in 0..trial_count {
    story = story_of(Trial.numbered(number))
    for at in 1..5 {
      words = words_of(story[at])
      for (phrase, mood) in moods {
        if not words.contains(phrase) or words.contains("still") { continue }
        has_faded = story[at - 1].effects()
          .any(effect => effect.feeling == mood and not effect.rose and effect.jurors.size >= 5)
        if has_faded { _ = first_broken_in.get_or_insert(phrase, number) }
      }
    }
  }

  expect first_broken_in == Map()
}

// An ending is chosen by the vote alone, so it can't know what the acts have said.
test "no act foretells what Perrine will do, and no ending counts who goes home" {
  set_time_limit(180s)
  var broken = Set<Text>()
  for number in 0..trial_count {
    story = story_of(Trial.numbered(number))
    for passage in story {
      words = words_of(passage)
      if words.cut_text("Perrine").1 is some(rest) and rest.contains(" will ") { broken.add(words) }
    }

    ending = ending_of(story[4].after)
    if [" two ", " both ", " pair "].any(count => ending.contains(count)) { broken.add(ending) }
  }

  expect broken == Set()
}
