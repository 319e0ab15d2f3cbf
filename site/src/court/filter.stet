// A filter picks out the trials that stay lit, and counts how they end.
import ./census { Census }
import ./trial { Choice, Factor, Trial, trial_count }

pub data Pick { factor: Factor, choice: Choice }

pub fn Pick.label(self) -> Text { @factor.label_of(@choice) }

pub data Filter { picks: List<Pick> = [] }

pub fn Filter.toggle(edit self, pick: Pick) {
  claim @picks.has(pick) == not old @picks.has(pick)
  claim every other: Pick { other == pick or @picks.has(other) == old @picks.has(other) }

  if @picks.has(pick) { @picks.retain(other => other != pick) } else { @picks.push(pick) }
}

// Picks for one factor are alternatives, as in "rain or snow". Picks for different factors must
// all hold, as in "rain and the Abbess".
pub fn Filter.allows(self, trial: Trial) -> Bool {
  @picks.all(
    pick => @picks.any(
      other => other.factor == pick.factor and other.choice == trial.choice(pick.factor)
    )
  )
}

pub fn Filter.trials(self) -> List<Trial> {
  List.filled_by(trial_count, number => Trial.numbered(number)).filter(trial => @allows(trial))
}

pub data Tally { trials: Int = 0, acquittals: Int = 0 }

fn Tally.add(edit self, goes_home: Bool) {
  @trials += 1
  if goes_home { @acquittals += 1 }
}

// This never rounds a little hope down to 0%, or a little danger up to 100%.
pub fn Tally.percent(self) -> Text {
  if @acquittals == 0 { return "0%" }
  rounded = (@acquittals * 100 + @trials / 2) / @trials
  if rounded == 0 { return "<1%" }
  if rounded == 100 and @acquittals < @trials { ">99%" } else { "{rounded}%" }
}

pub fn Filter.tally(self, census: Census) -> Tally {
  var total = Tally {}
  for number in 0..trial_count {
    trial = Trial.numbered(number)
    if @allows(trial) { total.add(census.goes_home(trial)) }
  }

  total
}

// How each of a factor's ten choices would fare, given what's picked for the other factors.
pub fn Filter.tally_by(self, factor: Factor, census: Census) -> List<Tally> {
  others = Filter { picks: @picks.filter(pick => pick.factor != factor) }
  var tallies = List.filled(10, Tally {})
  for number in 0..trial_count {
    trial = Trial.numbered(number)
    if others.allows(trial) { tallies[trial.choice(factor)].add(census.goes_home(trial)) }
  }

  tallies
}
