// A trial is one combination of the five factors. Its number has one digit for each of them.
import ./cast { Advocate, Antic, Judge, Weather, Witness }

pub const trial_count = 100_000

pub type TrialNumber = Int where 0 <= it < trial_count

// One of the ten ways that a factor can go.
pub type Choice = Int where 0 <= it < 10

// These are in the order that they act on the jury.
pub table Factor | label: Str {
  weather        | "Weather"
  judge          | "Judge"
  witness        | "Witness"
  advocate       | "Advocate"
  antic          | "Pig"
}

pub fn Factor.label_of(self, choice: Choice) -> Text {
  match self {
    :weather => Weather.all[choice].label
    :judge => Judge.all[choice].label
    :witness => Witness.all[choice].label
    :advocate => Advocate.all[choice].label
    :antic => Antic.all[choice].label
  }
}

pub data Trial {
  weather: Weather,
  judge: Judge,
  witness: Witness,
  advocate: Advocate,
  antic: Antic,
}

// The digits run from the largest part of the window, a judge's petal, down to a single shard.
pub fn Trial.numbered(number: TrialNumber) -> Trial {
  Trial {
    judge: Judge.all[number / 10_000],
    witness: Witness.all[number / 1000 % 10],
    antic: Antic.all[number / 100 % 10],
    weather: Weather.all[number / 10 % 10],
    advocate: Advocate.all[number % 10],
  }
}

pub fn Trial.number(self) -> TrialNumber {
  light = Int(@judge) * 10 + Int(@witness)
  light * 1000 + Int(@antic) * 100 + Int(@weather) * 10 + Int(@advocate)
}

// Counting from 0 to 99,999 meets every combination exactly once.
pub proof fn each_combination_has_one_number(trial: Trial, number: TrialNumber) {
  claim Trial.numbered(trial.number()) == trial
  claim Trial.numbered(number).number() == number

  prove Int(Trial.numbered(number).judge) == number / 10_000
  prove Int(Trial.numbered(number).witness) == number / 1000 - number / 10_000 * 10
  prove Int(Trial.numbered(number).antic) == number / 100 - number / 1000 * 10
  prove Int(Trial.numbered(number).weather) == number / 10 - number / 100 * 10
  prove Int(Trial.numbered(number).advocate) == number - number / 10 * 10
}

pub fn Trial.choice(self, factor: Factor) -> Choice {
  match factor {
    :weather => Int(@weather)
    :judge => Int(@judge)
    :witness => Int(@witness)
    :advocate => Int(@advocate)
    :antic => Int(@antic)
  }
}

pub fn Trial.label(self, factor: Factor) -> Text { factor.label_of(@choice(factor)) }
