// A filter picks out the trials that stay lit, and counts how they end.
import ./cast { Advocate, Antic, Judge, Weather, Witness }
import ./census { Census }
import ./trial { Choice, Factor, Trial, each_combination_has_one_number, trial_count }

pub data Pick { factor: Factor, choice: Choice }

pub fn Pick.label(self) -> Text { @factor.label_of(@choice) }

pub data Filter { picks: List<Pick> = [] }

pub fn Filter.toggle(edit self, pick: Pick) {
  claim @picks.has(pick) == not old @picks.has(pick)
  claim every other: Pick { other == pick or @picks.has(other) == old @picks.has(other) }

  if @picks.has(pick) { @picks.retain(other => other != pick) } else { @picks.push(pick) }
}

// Nothing is picked for the factor, or else the trial's own choice is.
spec fn Filter.admits(self, trial: Trial, factor: Factor) -> Bool {
  @picks.has(Pick { factor, choice: trial.choice(factor) })
    or every pick in @picks { pick.factor != factor }
}

// Picks for one factor are alternatives, as in "rain or snow". Picks for different factors must
// all hold, as in "rain and the Abbess".
pub fn Filter.allows(self, trial: Trial) -> Bool {
  claim result == every factor: Factor { @admits(trial, factor) }

  @picks.all(
    pick => @picks.any(
      other => other.factor == pick.factor and other.choice == trial.choice(pick.factor)
    )
  )
}

spec fn Filter.first_choice(self, factor: Factor) -> Choice {
  claim @picks.has(Pick { factor, choice: result })
    or every pick in @picks { pick.factor != factor }

  @picks.first_where(pick => pick.factor == factor)?.choice else 0
}

spec fn Filter.example(self) -> Trial {
  claim every factor: Factor { @admits(result, factor) }

  Trial {
    weather: Weather.all[@first_choice(:weather)],
    judge: Judge.all[@first_choice(:judge)],
    witness: Witness.all[@first_choice(:witness)],
    advocate: Advocate.all[@first_choice(:advocate)],
    antic: Antic.all[@first_choice(:antic)],
  }
}

pub fn Filter.trials(self) -> List<Trial> {
  claim every trial: Trial { result.has(trial) == @allows(trial) }

  // No filter leaves the window dark, so there's always a trial to hear.
  claim not result.is_empty()

  all = List.filled_by(trial_count, number => Trial.numbered(number))
  prove every trial: Trial { all[trial.number()] == trial }

  lit = all.filter(trial => @allows(trial))
  prove lit.has(@example())
  lit
}

pub data Tally { trials: Int = 0, acquittals: Int = 0 }

fn Tally.add(edit self, goes_home: Bool) {
  @trials += 1
  if goes_home { @acquittals += 1 }
}

// This never rounds a little hope down to 0%, or a little danger up to 100%.
pub fn Tally.percent(self) -> Text {
  require 0 <= @acquittals <= @trials
  claim (result == "0%") == (@acquittals == 0)
  claim (result == "100%") == (0 < @acquittals and @acquittals == @trials)
  claim if 0 < 200 * @acquittals < @trials { result == "<1%" }
  claim if 199 * @trials <= 200 * @acquittals < 200 * @trials { result == ">99%" }

  // Any other share is rounded to the nearest whole number.
  claim every whole in 1..100 {
    if (2 * whole - 1) * @trials <= 200 * @acquittals < (2 * whole + 1) * @trials {
      result == "{whole}%"
    }
  }

  if @acquittals == 0 { return "0%" }
  rounded = (@acquittals * 100 + @trials / 2) / @trials
  if rounded == 0 { return "<1%" }
  if rounded == 100 and @acquittals < @trials { ">99%" } else { "{rounded}%" }
}

pub fn Filter.tally(self, census: Census) -> Tally {
  claim result.trials == range_list(0, trial_count).count(n => @allows(Trial.numbered(n)))
  claim result.acquittals == range_list(0, trial_count)
    .count(n => @allows(Trial.numbered(n)) and census.goes_home(Trial.numbered(n)))

  var total = Tally {}
  for number in 0..trial_count {
    trial = Trial.numbered(number)
    if @allows(trial) { total.add(census.goes_home(trial)) }
  }

  total
}

// Whether the trial has this choice, and suits all that's picked for the other factors.
spec fn Filter.is_in_bar(self, trial: Trial, factor: Factor, choice: Int) -> Bool {
  trial.choice(factor) == choice
    and every other: Factor { other == factor or @admits(trial, other) }
}

// How each of a factor's ten choices would fare, given what's picked for the other factors.
pub fn Filter.tally_by(self, factor: Factor, census: Census) -> List<Tally> {
  claim result.size == 10
  claim every choice in 0..10 {
    result[choice].trials
      == range_list(0, trial_count).count(n => @is_in_bar(Trial.numbered(n), factor, choice))
  }

  claim every choice in 0..10 {
    result[choice].acquittals == range_list(0, trial_count).count(
      n => @is_in_bar(Trial.numbered(n), factor, choice) and census.goes_home(Trial.numbered(n))
    )
  }

  others = Filter { picks: @picks.filter(pick => pick.factor != factor) }
  var tallies = List.filled(10, Tally {})
  for number in 0..trial_count {
    invariant every choice in 0..10 {
      tallies[choice].trials
        == range_list(0, number).count(n => @is_in_bar(Trial.numbered(n), factor, choice))
    }

    invariant every choice in 0..10 {
      tallies[choice].acquittals == range_list(0, number).count(
        n => @is_in_bar(Trial.numbered(n), factor, choice) and census.goes_home(Trial.numbered(n))
      )
    }

    trial = Trial.numbered(number)
    prove others.allows(trial) == @is_in_bar(trial, factor, trial.choice(factor))
    if others.allows(trial) { tallies[trial.choice(factor)].add(census.goes_home(trial)) }
  }

  tallies
}
