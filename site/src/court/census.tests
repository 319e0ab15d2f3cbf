import ./filter { Pick }

test "the census agrees with a trial that's held afresh" (trial: Trial) {
  expect every_trial.votes(trial) == hold(trial).votes_for_mercy()
}

test "the window is mostly blue" {
  expect every_trial.votes_by_number.count(votes => votes >= 5) == 13_137
}

// This only changes when an event's effects do, or the trials in which it happens. Rewording a
// sentence should leave it alone.
test "a link that was sent to a friend still leads to the same vote" {
  var fingerprint = 0
  for votes in every_trial.votes_by_number {
    fingerprint = (fingerprint * 31 + votes) % 1_000_000_007
  }

  expect fingerprint == 355_740_291
}

test "a bolting pig is saved by fog" {
  trial = Trial { weather: :sun, judge: :elder, witness: :priest, advocate: :friar, antic: :bolts }
  expect not every_trial.goes_home(trial)
  expect every_trial.rescues(trial).has(Trial { ..trial, weather: :fog })
}

test "some trials are beyond any single change" {
  trial = Trial {
    weather: :hail,
    judge: :inquisitor,
    witness: :priest,
    advocate: :knight,
    antic: :eats,
  }

  expect every_trial.rescues(trial).is_empty()
  nearest = every_trial.nearest_mercy(trial, Filter {}) else panic("some trials end well")
  expect hold(nearest).acquits() and trial.distance_to(nearest) > 1
}

// The claims would let a rescue be listed twice, and the page says how many there are.
test "each trial has as many rescues as there are winning changes to one digit" {
  set_time_limit(120s)
  var hopeless = 0
  for number in 0..trial_count {
    if every_trial.votes_by_number[number] >= 5 { continue }
    var winning = 0
    for place in [1, 10, 100, 1000, 10_000] {
      for digit in 0..10 {
        changed = number + (digit - number / place % 10) * place
        if every_trial.votes_by_number[changed] >= 5 { winning += 1 }
      }
    }

    expect every_trial.rescues(Trial.numbered(number)).size == winning
    if winning == 0 { hopeless += 1 }
  }

  expect hopeless == 21_473
}

test "no what-if of a hopeless trial has more than one vote" {
  what_ifs = Factor.all.flat_map(factor => every_trial.what_ifs(Trial.numbered(63_568), factor))
  expect what_ifs.map(what_if => what_if.votes).max() == 1
}

// A slow model of the filter and the search, which knows a trial only by its number's digits.
table place_of(factor: Factor) -> Int {
  :weather  => 10
  :judge    => 10_000
  :witness  => 1000
  :advocate => 1
  :antic    => 100
}

fn digit_of(number: Int, factor: Factor) -> Int { number / place_of(factor) % 10 }

fn changes_between(from: Int, to: Int) -> Int {
  Factor.all.count(factor => digit_of(from, factor) != digit_of(to, factor))
}

fn lit_acquittals(picks: [Pick]) -> List<Int> {
  var numbers = List.filled_by(trial_count, number => Int(number))
  numbers.retain(number => every_trial.votes_by_number[number] >= 5)
  for factor in Factor.all {
    digits = picks.filter(pick => pick.factor == factor).map(pick => Int(pick.choice))
    numbers.retain(number => digits.is_empty() or digits.has(digit_of(number, factor)))
  }

  numbers
}

test "the nearest mercy is the slow model's, under any filter" (trial: Trial, picks: List<Pick>) {
  set_time_limit(120s)
  expected = lit_acquittals(picks).min_by(to => (changes_between(trial.number(), to), to))
  expect every_trial.nearest_mercy(trial, Filter { picks }).map(found => Int(found.number()))
    == expected
}

test "the lit rescues are the slow model's, under any filter" (trial: Trial, picks: List<Pick>) {
  set_time_limit(120s)
  from = trial.number()

  // They're in the order of the factor that changes, and then of its choices.
  expected = lit_acquittals(picks)
    .filter(to => changes_between(from, to) == 1)
    .sorted_by(to => (Factor.all.map(factor => digit_of(from, factor) == digit_of(to, factor)), to))
  expect every_trial.rescues_under(trial, Filter { picks }).lit.map(found => Int(found.number()))
    == expected
}
