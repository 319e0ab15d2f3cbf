import ./census { every_trial }
import ./trial { Choice, trial_count }

fn between(earlier: Int, later: Int) -> Comparison {
  compare(Trial.numbered(earlier), Trial.numbered(later))
}

fn Comparison.marked(self, mark: Mark) -> List<Factor> {
  Factor.all.filter(act => @acts[Int(act)].mark == mark)
}

test "the fog costs her a vote, and it's the last act that saves her" {
  fog = between(93_002, 93_022)
  expect fog.marked(:changed) == [:weather] and fog.marked(:went_differently) == [:antic]
  expect fog.acts[0].old_title == "Sunshine"
  expect fog.acts[4].old_event.telling.starts_with("Mirabelle bolts, by way of the jury’s bench.")
  expect fog.acts.filter_map(act => act.old_count) == [2, 2, 2, 5, 1]
  expect fog.won == [:thibaut, :raoul, :jehanne, :anseau, :berthe, :mahaut, :guillot]
  expect fog.lost == []
}

test "the same event has no mark when it falls on different hearts" {
  inquisitor = between(93_022, 63_022)
  expect inquisitor.marked(:went_differently) == [:witness, :advocate]
  expect inquisitor.acts[4].mark is none and inquisitor.acts[4].old_count == 8
  expect inquisitor.won == []
  expect inquisitor.lost == [:thibaut, :raoul, :jehanne, :anseau, :berthe, :mahaut]
}

test "an act can go differently before the one that was changed, and keep its count" {
  piglets = between(343, 843)
  expect piglets.marked(:changed) == [:antic] and piglets.marked(:went_differently) == [:advocate]
  expect piglets.acts[3].old_count is none
  expect piglets.won == [:thibaut, :jehanne, :mahaut]
}

test "an equal count may hide an exchange of votes, or no change at all" {
  (grandmother, fool) = (between(2925, 2921), between(63_568, 63_567))
  expect grandmother.won == [:berthe] and grandmother.lost == [:jehanne]
  expect fool.won == [] and fool.lost == []
  for comparison in [grandmother, fool] {
    expect comparison.marked(:went_differently) == [] and comparison.acts[4].old_count is none
  }
}

test "a nearest mercy has each of its changes marked" {
  mercy = between(63_568, 5568)
  expect mercy.marked(:changed) == [:judge, :witness]
  expect mercy.marked(:went_differently) == [:antic]
}

// In thunder the Boy Count comes out of hiding to scratch her, which stirs just what it always
// does.
test "an event that differs only in its words went differently" {
  expect between(22_900, 22_950).acts[4].mark == Mark.went_differently
}

test "an act is marked just when its words differ" (trial: Trial, factor: Factor, choice: Choice) {
  other = trial.changed(factor, choice)
  for at, act in compare(trial, other).acts {
    expect (act.mark is none)
      == (story_of(trial)[at].event.telling == story_of(other)[at].event.telling)
  }
}

test "over four rescues in ten have an act that went differently" {
  set_time_limit(120s)
  var rescues = 0, indirect = 0
  for number in 0..trial_count by 37 {
    trial = Trial.numbered(number)
    if every_trial.goes_home(trial) { continue }
    for rescue in every_trial.rescues(trial) {
      rescues += 1
      if compare(trial, rescue).marked(:went_differently) != [] { indirect += 1 }
    }
  }

  expect indirect * 10 / rescues == 4
}
