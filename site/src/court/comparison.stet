// What went differently in a trial than in the one before it.
import ./event { Event }
import ./hearing { hold }
import ./jury { Juror, Jury, Votes }
import ./story { Passage, story_of }
import ./trial { Factor, Trial }

// An act has either had its own choice changed, or has felt the change to another's.
pub type Mark = changed | went_differently

// One act, set against the same act of the earlier trial.
pub data Contrast { mark: Mark?, old_title: Text, old_event: Event, old_count: Votes? }

pub data Comparison { acts: List<Contrast>, won: List<Juror>, lost: List<Juror> }

spec fn Contrast.is_true_of(
  self,
  earlier: Trial,
  trial: Trial,
  was: Passage,
  now: Passage,
) -> Bool {
  is_same_choice = earlier.choice(now.act) == trial.choice(now.act)
  (count_then, count_now) = (was.after.votes_for_mercy(), now.after.votes_for_mercy())
  (@mark == Mark.changed) == (not is_same_choice)
    and (@mark == Mark.went_differently) == (is_same_choice and was.event != now.event)
    and @old_title == earlier.label(now.act)
    and @old_event == was.event
    and @old_count == if count_then == count_now { none } else { some(count_then) }
}

spec fn is_for_her(juror: Juror, trial: Trial) -> Bool { hold(trial).heart(juror).is_merciful() }

pub fn compare(earlier: Trial, trial: Trial) -> Comparison {
  // It marks exactly the acts that differ, and quotes the earlier story truly.
  claim result.acts.size == 5
  claim every at in 0..5 {
    result.acts[at].is_true_of(earlier, trial, story_of(earlier)[at], story_of(trial)[at])
  }

  // It names exactly the villagers whose final votes differ, each on the right side.
  claim every juror: Juror {
    result.won.has(juror) == (is_for_her(juror, trial) and not is_for_her(juror, earlier))
  }

  claim every juror: Juror {
    result.lost.has(juror) == (is_for_her(juror, earlier) and not is_for_her(juror, trial))
  }

  // A verdict never turns with nobody named for it.
  claim if hold(trial).acquits() and not hold(earlier).acquits() { not result.won.is_empty() }
  claim if hold(earlier).acquits() and not hold(trial).acquits() { not result.lost.is_empty() }

  (was, now) = (story_of(earlier), story_of(trial))
  Comparison {
    acts: List.filled_by(5, at => contrast(earlier, trial, was[at], now[at])),
    won: merciful_only_in(hold(trial), hold(earlier)),
    lost: merciful_only_in(hold(earlier), hold(trial)),
  }
}

fn contrast(earlier: Trial, trial: Trial, was: Passage, now: Passage) -> Contrast {
  mark: Mark? = if earlier.choice(now.act) != trial.choice(now.act) {
    :changed
  } else if was.event != now.event {
    :went_differently
  } else {
    none
  }

  count = was.after.votes_for_mercy()
  Contrast {
    mark,
    old_title: earlier.label(now.act),
    old_event: was.event,
    old_count: if count != now.after.votes_for_mercy() { count } else { none },
  }
}

fn merciful_only_in(jury: Jury, other: Jury) -> List<Juror> {
  jury.merciful().filter(juror => not other.heart(juror).is_merciful())
}
