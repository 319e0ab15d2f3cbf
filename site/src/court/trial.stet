// A trial is one combination of the five factors. Its number has one digit for each of them.
import ./cast { Advocate, Antic, Judge, Weather, Witness }

pub const trial_count = 100_000

pub type TrialNumber = Int where 0 <= it < trial_count

// One of the ten ways that a factor can go.
pub type Choice = Int where 0 <= it < 10

// These are in the order that they act on the jury.
pub table Factor | label: Str {
  weather        | "Weather"
  judge          | "Judge"
  witness        | "Witness"
  advocate       | "Advocate"
  antic          | "Pig"
}

pub fn Factor.label_of(self, choice: Choice) -> Text {
  match self {
    :weather => Weather.all[choice].label
    :judge => Judge.all[choice].label
    :witness => Witness.all[choice].label
    :advocate => Advocate.all[choice].label
    :antic => Antic.all[choice].label
  }
}

pub data Trial {
  weather: Weather,
  judge: Judge,
  witness: Witness,
  advocate: Advocate,
  antic: Antic,
}

// The digits run from the largest part of the window, a judge's petal, down to a single shard.
pub fn Trial.numbered(number: TrialNumber) -> Trial {
  Trial {
    judge: Judge.all[number / 10_000],
    witness: Witness.all[number / 1000 % 10],
    antic: Antic.all[number / 100 % 10],
    weather: Weather.all[number / 10 % 10],
    advocate: Advocate.all[number % 10],
  }
}

pub fn Trial.number(self) -> TrialNumber {
  light = Int(@judge) * 10 + Int(@witness)
  light * 1000 + Int(@antic) * 100 + Int(@weather) * 10 + Int(@advocate)
}

// Counting from 0 to 99,999 meets every combination exactly once.
pub proof fn each_combination_has_one_number(trial: Trial, number: TrialNumber) {
  claim Trial.numbered(trial.number()) == trial
  claim Trial.numbered(number).number() == number

  prove Int(Trial.numbered(number).judge) == number / 10_000
  prove Int(Trial.numbered(number).witness) == number / 1000 - number / 10_000 * 10
}

pub fn Trial.choice(self, factor: Factor) -> Choice {
  match factor {
    :weather => Int(@weather)
    :judge => Int(@judge)
    :witness => Int(@witness)
    :advocate => Int(@advocate)
    :antic => Int(@antic)
  }
}

pub fn Trial.label(self, factor: Factor) -> Text { factor.label_of(@choice(factor)) }

pub fn Trial.changed(self, factor: Factor, choice: Choice) -> Trial {
  match factor {
    :weather => Trial { ..self, weather: Weather.all[choice] }
    :judge => Trial { ..self, judge: Judge.all[choice] }
    :witness => Trial { ..self, witness: Witness.all[choice] }
    :advocate => Trial { ..self, advocate: Advocate.all[choice] }
    :antic => Trial { ..self, antic: Antic.all[choice] }
  }
}

// The number of things in which two trials differ.
pub fn Trial.distance_to(self, other: Trial) -> Int {
  claim result == Factor.all.count(factor => @choice(factor) != other.choice(factor))

  differences = [
    @weather != other.weather,
    @judge != other.judge,
    @witness != other.witness,
    @advocate != other.advocate,
    @antic != other.antic,
  ]
  differences.count(differs => differs)
}

// For two trials that differ in one thing, this is that thing.
pub fn Trial.first_difference(self, other: Trial) -> Factor {
  claim if @distance_to(other) == 1 { other == @changed(result, other.choice(result)) }

  if @weather != other.weather { return :weather }
  if @judge != other.judge { return :judge }
  if @witness != other.witness { return :witness }
  if @advocate != other.advocate { :advocate } else { :antic }
}

// The trials that are like this one in all but the given factor. That includes this one.
pub fn Trial.variations(self, factor: Factor) -> List<Trial> {
  claim result.size == 10 and every choice in 0..10 { result[choice] == @changed(factor, choice) }

  List.filled_by(10, choice => @changed(factor, choice))
}

pub fn Trial.neighbors(self) -> List<Trial> {
  claim every other in result { @distance_to(other) == 1 }
  claim every other: Trial {
    if @distance_to(other) == 1 { result.has(other) }
  }

  var near = List<Trial>()
  for done, factor in Factor.all {
    invariant every other: Trial {
      every earlier: Factor {
        if Int(earlier) < done and other == @changed(earlier, other.choice(earlier)) {
          near.has(other)
        }
      }
    }

    near.extend(@variations(factor))
  }

  near.filter(other => @distance_to(other) == 1)
}
