// A trial's story is the record of its simulation, act by act.
import ./event { Event }
import ./hearing { after_hearing, event_in, hold }
import ./jury { Feeling, Juror, Jury, jury_size }
import ./trial { Factor, Trial }

pub data Passage { key act: Factor, event: Event, before: Jury, after: Jury }

fn passage_of(trial: Trial, act: Factor, before: Jury) -> Passage {
  event = event_in(trial, act, before)
  Passage { act, after: after_hearing(before, event), event, before }
}

pub fn story_of(trial: Trial) -> List<Passage> {
  // It tells every act in order, and each passage has the event that moved the jury as it shows.
  claim result.size == 5 and every at in 0..5 { result[at].act == Factor.all[at] }
  claim every passage in result {
    passage.event == event_in(trial, passage.act, passage.before)
  }

  claim every passage in result {
    passage.after == after_hearing(passage.before, passage.event)
  }

  // Nothing happens to the jury between dawn and the vote that the story leaves out.
  claim result[0].before == Jury.at_dawn() and result[4].after == hold(trial)
  claim every at in 1..5 { result[at].before == result[at - 1].after }

  weather = passage_of(trial, :weather, Jury.at_dawn())
  judge = passage_of(trial, :judge, weather.after)
  witness = passage_of(trial, :witness, judge.after)
  advocate = passage_of(trial, :advocate, witness.after)
  [weather, judge, witness, advocate, passage_of(trial, :antic, advocate.after)]
}

pub data Effect { feeling: Feeling, rose: Bool, jurors: List<Juror> }

spec fn Passage.moves(self, juror: Juror, feeling: Feeling, rose: Bool) -> Bool {
  (was, now) = (@before.heart(juror).strength(feeling), @after.heart(juror).strength(feeling))
  if rose { now > was } else { now < was }
}

// These are read from the hearts and not from the event, since soup does nothing for a juror who
// wasn't hungry.
pub fn Passage.effects(self) -> List<Effect> {
  // A line names somebody, and names just those whose feeling changed in the way that it says.
  claim every effect in result { not effect.jurors.is_empty() }
  claim every effect in result {
    every juror: Juror {
      effect.jurors.has(juror) == @moves(juror, effect.feeling, effect.rose)
    }
  }

  // No change of heart goes untold.
  claim every juror: Juror {
    every feeling: Feeling {
      every rose: Bool {
        if @moves(juror, feeling, rose) {
          any effect in result { effect.feeling == feeling and effect.rose == rose }
        }
      }
    }
  }

  Feeling.all
    .flat_map(feeling => [@effect(feeling, true), @effect(feeling, false)])
    .filter(effect => not effect.jurors.is_empty())
}

fn Passage.effect(self, feeling: Feeling, rose: Bool) -> Effect {
  claim result.feeling == feeling and result.rose == rose
  claim every juror: Juror { result.jurors.has(juror) == @moves(juror, feeling, rose) }

  jurors = Juror.all.filter(juror => {
    change = @after.heart(juror).strength(feeling) - @before.heart(juror).strength(feeling)
    if rose { change > 0 } else { change < 0 }
  })

  Effect { feeling, rose, jurors }
}

pub fn name_jurors(jurors: [Juror]) -> Text {
  others = Juror.all.filter(juror => not jurors.has(juror))
  if others.is_empty() { return "all nine" }
  if others.size <= 3 { "all but {list_names(others)}" } else { list_names(jurors) }
}

pub fn list_names(jurors: [Juror]) -> Text {
  last = jurors.last() else return "nobody"
  if jurors.size == 1 { return last.label }
  "{jurors[..jurors.size - 1].map(juror => juror.label).join(", ")} and {last.label}"
}

pub fn verdict_of(jury: Jury) -> Text {
  spec votes = jury.votes_for_mercy()
  claim if votes >= 5 { result == "She goes home, {votes} votes to {9 - votes}" }
  claim if votes < 5 { result == "She is banished, {9 - votes} votes to {votes}" }

  mercy = jury.votes_for_mercy()
  against = jury_size - mercy
  if jury.acquits() {
    "She goes home, {mercy} votes to {against}"
  } else {
    "She is banished, {against} votes to {mercy}"
  }
}

spec fn is_happy(ending: Str) -> Bool {
  ending.ends_with("before anyone can think again.")
    or ending.ends_with("in her own straw tonight.")
    or ending.ends_with("walks them home.")
}

spec fn is_sad(ending: Str) -> Bool {
  ending.ends_with("the trough until autumn.")
    or ending.ends_with("the boundary stone.")
    or ending.ends_with("walking home alone.")
}

pub fn ending_of(jury: Jury) -> Text {
  // A banishment never ends happily, and an acquittal never ends sadly.
  claim if jury.acquits() { is_happy(result) } else { is_sad(result) }

  // What it says of the hands is true.
  spec votes = jury.votes_for_mercy()
  claim if votes == 0 { result.starts_with("Not one hand") }
  claim if 1 <= votes <= 3 {
    result.starts_with("Only {list_names(jury.merciful())} would have")
  }

  claim if votes == 4 {
    result.starts_with("{list_names(jury.merciful())} would have kept her. One more hand")
  }

  claim if votes == 5 { result.starts_with("It is carried by a single hand") }
  claim if 6 <= votes <= 8 {
    result.starts_with("{list_names(jury.unmerciful())} will grumble")
  }

  claim if votes == 9 { result.starts_with("Even the baker") }

  friends = list_names(jury.merciful())
  foes = list_names(jury.unmerciful())
  match jury.votes_for_mercy() {
    0 => "Not one hand is raised for her. Perrine goes on filling the trough until autumn."
    1..=3 =>
      "Only {friends} would have kept her. Perrine walks with her as far as the boundary stone."
    4 => "{friends} would have kept her. One more hand, and Perrine wouldn’t be walking home alone."
    5 => "It is carried by a single hand. Perrine hurries her away before anyone can think again."
    6..=8 => "{foes} will grumble until harvest, but Mirabelle sleeps in her own straw tonight."
    else => "Even the baker raises his hand. The whole village walks them home."
  }
}
