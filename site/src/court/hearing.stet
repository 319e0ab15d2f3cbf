// The simulation: five acts play out in front of the jury, which then votes.
import ./acts/antic { antic }
import ./acts/opening { opening }
import ./acts/plea { plea }
import ./acts/sky { gathering }
import ./acts/testimony { testimony }
import ./event { Event }
import ./jury { Jury }
import ./trial { Factor, Trial }

// What happens in one act, given the state that the earlier acts have left the jury in.
pub fn event_in(trial: Trial, act: Factor, jury: Jury) -> Event {
  match act {
    :weather => gathering(trial.weather)
    :judge => opening(trial.judge, trial.weather)
    :witness => testimony(trial.witness, trial.judge, trial.weather)
    :advocate => plea(trial, jury.mood())
    :antic => antic(trial, jury.mood())
  }
}

pub fn after_hearing(jury: Jury, event: Event) -> Jury {
  var moved = jury
  for stir in event.stirs { moved.feel(stir) }
  moved
}

// Returns the jury as it stands when the vote is called.
pub fn hold(trial: Trial) -> Jury {
  var jury = Jury.at_dawn()
  for act in Factor.all { jury = after_hearing(jury, event_in(trial, act, jury)) }
  jury
}
