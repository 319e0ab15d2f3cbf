// A trial's story is the record of its simulation, act by act.
import ./event { Event }
import ./hearing { after_hearing, event_in, hold }
import ./jury { Feeling, Juror, Jury, jury_size }
import ./trial { Factor, Trial }

pub data Passage { key act: Factor, event: Event, before: Jury, after: Jury }

fn passage_of(trial: Trial, act: Factor, before: Jury) -> Passage {
  event = event_in(trial, act, before)
  Passage { act, after: after_hearing(before, event), event, before }
}

pub fn story_of(trial: Trial) -> List<Passage> {
  // It tells every act in order, and each passage has the event that moved the jury as it shows.
  claim result.size == 5 and every at in 0..5 { result[at].act == Factor.all[at] }
  claim every passage in result {
    passage.event == event_in(trial, passage.act, passage.before)
  }

  claim every passage in result {
    passage.after == after_hearing(passage.before, passage.event)
  }

  // Nothing happens to the jury between dawn and the vote that the story leaves out.
  claim result[0].before == Jury.at_dawn() and result[4].after == hold(trial)
  claim every at in 1..5 { result[at].before == result[at - 1].after }

  weather = passage_of(trial, :weather, Jury.at_dawn())
  judge = passage_of(trial, :judge, weather.after)
  witness = passage_of(trial, :witness, judge.after)
  advocate = passage_of(trial, :advocate, witness.after)
  [weather, judge, witness, advocate, passage_of(trial, :antic, advocate.after)]
}

pub data Effect { feeling: Feeling, rose: Bool, jurors: List<Juror> }

// These are read from the hearts and not from the event, since soup does nothing for a juror who
// wasn't hungry.
pub fn Passage.effects(self) -> List<Effect> {
  var effects = List<Effect>()
  for feeling in Feeling.all {
    for rose in [true, false] {
      jurors = Juror.all.filter(juror => {
        change = @after.heart(juror).strength(feeling) - @before.heart(juror).strength(feeling)
        if rose { change > 0 } else { change < 0 }
      })

      if not jurors.is_empty() { effects.push(Effect { feeling, rose, jurors }) }
    }
  }

  effects
}

pub fn name_jurors(jurors: [Juror]) -> Text {
  others = Juror.all.filter(juror => not jurors.has(juror))
  if others.is_empty() { return "all nine" }
  if others.size <= 3 { "all but {list_names(others)}" } else { list_names(jurors) }
}

fn list_names(jurors: [Juror]) -> Text {
  last = jurors.last() else return "nobody"
  if jurors.size == 1 { return last.label }
  "{jurors[..jurors.size - 1].map(juror => juror.label).join(", ")} and {last.label}"
}

pub fn verdict_of(jury: Jury) -> Text {
  mercy = jury.votes_for_mercy()
  against = jury_size - mercy
  if jury.acquits() {
    "She goes home, {mercy} votes to {against}"
  } else {
    "She is banished, {against} votes to {mercy}"
  }
}

pub fn ending_of(jury: Jury) -> Text {
  friends = list_names(jury.merciful())
  foes = list_names(Juror.all.filter(juror => not jury.heart(juror).is_merciful()))
  match jury.votes_for_mercy() {
    0 => "Not one hand is raised for her. Perrine goes on filling the trough until autumn."
    1..=3 =>
      "Only {friends} would have kept her. Perrine walks with her as far as the boundary stone."
    4 => "{friends} would have kept her. One more hand, and Perrine wouldn’t be walking home alone."
    5 => "It is carried by a single hand. Perrine hurries her away before anyone can think again."
    6..=8 => "{foes} will grumble until harvest, but Mirabelle sleeps in her own straw tonight."
    else => "Even the baker raises his hand. The whole village walks the two of them home."
  }
}
