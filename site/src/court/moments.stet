// The six moments at which the jury's hearts can be seen: dawn, and after each act.
import ./acts/antic { antic }
import ./acts/plea { plea }
import ./hearing { hold }
import ./jury { Feeling, Juror, Jury }
import ./story { story_of }
import ./trial { Factor, Trial }

// `act` is the one that has just ended, and `before` is the jury that it found. Dawn has no act.
pub data JuryMoment { act: Factor?, before: Jury, jury: Jury }

pub fn JuryMoment.at_dawn() -> JuryMoment {
  JuryMoment { act: none, before: Jury.at_dawn(), jury: Jury.at_dawn() }
}

// This is read from the hearts and not from the event, since a feeling stops at its limits.
pub fn JuryMoment.shift(self, juror: Juror, feeling: Feeling) -> Int {
  claim @before.heart(juror).strength(feeling) + result == @jury.heart(juror).strength(feeling)

  @jury.heart(juror).strength(feeling) - @before.heart(juror).strength(feeling)
}

pub fn moments_of(trial: Trial) -> List<JuryMoment> {
  // They run from dawn, when nothing has moved, to the very jury that voted.
  claim result.size == 6 and result[5].jury == hold(trial)
  claim result[0].act is none
    and result[0].jury == Jury.at_dawn()
    and result[0].before == result[0].jury

  // Each of the others has the jury as its act left it, and is measured from the moment before.
  claim every at in 1..6 {
    result[at].act == Factor.all[at - 1]
      and result[at].jury == story_of(trial)[at - 1].after
      and result[at].before == result[at - 1].jury
  }

  // The moods that show just before the speech and the antic are the ones that decided them.
  claim story_of(trial)[3].event == plea(trial, result[3].jury.mood())
  claim story_of(trial)[4].event == antic(trial, result[4].jury.mood())

  after_acts = story_of(trial)
    .map(passage => JuryMoment { act: passage.act, before: passage.before, jury: passage.after })
  [JuryMoment.at_dawn()] + after_acts
}
