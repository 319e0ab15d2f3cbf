// The votes in all hundred thousand trials, and the search for what might have saved her.
import ./filter { Filter }
import ./hearing { hold }
import ./jury { Votes, majority }
import ./trial { Factor, Trial, TrialNumber, each_combination_has_one_number, trial_count }

fn votes_in(number: TrialNumber) -> Votes { hold(Trial.numbered(number)).votes_for_mercy() }

pub type Census { votes_by_number: List<Votes> }
  claim @votes_by_number.size == trial_count
  claim every number in 0..trial_count { @votes_by_number[number] == votes_in(number) }

pub fn Census.new() -> Census {
  var votes_by_number = List<Votes>()
  for number in 0..trial_count { votes_by_number.push(votes_in(number)) }
  Census { votes_by_number }
}

pub fn Census.votes(self, trial: Trial) -> Votes {
  claim result == hold(trial).votes_for_mercy()

  @votes_by_number[trial.number()]
}

pub fn Census.goes_home(self, trial: Trial) -> Bool {
  claim result == hold(trial).acquits()

  @votes(trial) >= majority
}

pub data WhatIf { trial: Trial, votes: Votes, goes_home: Bool }

// How the trial would go with each of one factor's choices, including its own.
pub fn Census.what_ifs(self, trial: Trial, factor: Factor) -> List<WhatIf> {
  claim result.size == 10
    and every choice in 0..10 { result[choice].trial.choice(factor) == choice }

  // Each differs in just that one thing, apart from the trial's own.
  claim every choice in 0..10 {
    if choice == trial.choice(factor) {
      result[choice].trial == trial
    } else {
      trial.distance_to(result[choice].trial) == 1
    }
  }

  // None promises a vote or a verdict that its own story won't have.
  claim every what_if in result {
    what_if.votes == hold(what_if.trial).votes_for_mercy()
      and what_if.goes_home == hold(what_if.trial).acquits()
  }

  trial.variations(factor)
    .map(other => WhatIf { trial: other, votes: @votes(other), goes_home: @goes_home(other) })
}

// Every trial that differs from this one in just one thing, and ends with her going home.
pub fn Census.rescues(self, trial: Trial) -> List<Trial> {
  claim every other in result { trial.distance_to(other) == 1 and @goes_home(other) }

  // So an empty answer really does mean that no single change would have helped.
  claim every other: Trial {
    if trial.distance_to(other) == 1 and @goes_home(other) { result.has(other) }
  }

  trial.neighbors().filter(other => @goes_home(other))
}

// The page offers the lit rescues. It needs the others so as not to say that there are none.
pub data SplitRescues { lit: List<Trial>, dimmed: List<Trial> }

pub fn Census.rescues_under(self, trial: Trial, filter: Filter) -> SplitRescues {
  // A rescue is judged by its own five choices, and is always one or the other.
  claim every other: Trial {
    is_rescue = trial.distance_to(other) == 1 and hold(other).acquits()
    result.lit.has(other) == (is_rescue and filter.allows(other))
      and result.dimmed.has(other) == (is_rescue and not filter.allows(other))
  }

  // A filter never reorders them, and an empty one changes nothing.
  claim result.lit == @rescues(trial).filter(other => filter.allows(other))
  claim result.lit.size + result.dimmed.size == @rescues(trial).size
  claim if filter.picks.is_empty() { result.lit == @rescues(trial) and result.dimmed.is_empty() }

  all = @rescues(trial)
  SplitRescues {
    lit: all.filter(other => filter.allows(other)),
    dimmed: all.filter(other => not filter.allows(other)),
  }
}

// The lit acquittal that takes the fewest changes to reach, for when one change isn't enough.
pub fn Census.nearest_mercy(self, trial: Trial, filter: Filter) -> Trial? {
  claim if result is some(nearest) { @goes_home(nearest) and filter.allows(nearest) }
  claim every other: Trial {
    if @goes_home(other) and filter.allows(other) {
      result is some(nearest) and trial.distance_to(nearest) <= trial.distance_to(other)
    }
  }

  // A tie goes to the lowest number.
  claim every other: Trial {
    if @goes_home(other) and filter.allows(other) and result is some(nearest) {
      trial.distance_to(nearest) < trial.distance_to(other) or nearest.number() <= other.number()
    }
  }

  var best: Trial? = none
  for number in 0..trial_count {
    invariant every seen: Trial {
      if seen.number() < number
          and @votes_by_number[seen.number()] >= majority
          and filter.allows(seen) {
        best is some(nearest) and trial.distance_to(nearest) <= trial.distance_to(seen)
      }
    }

    other = Trial.numbered(number)
    prove every seen: Trial {
      if seen.number() == number { seen == other }
    } by {
      each_combination_has_one_number(seen, number)
    }

    if not @goes_home(other) { continue }
    if best is some(nearest) and trial.distance_to(nearest) <= trial.distance_to(other) { continue }
    if filter.allows(other) { best = other }
  }

  best
}

// The trials are all held when the page is built, so that it opens at once.
pub const every_trial = Census()
