// Some of the places where two things together do far more for her than either does alone.
import ./cast { Advocate, Antic, Judge, Weather, Witness }
import ./filter { Filter, Pick }

fn weather(choice: Weather) -> Pick { Pick { factor: :weather, choice: Int(choice) } }
fn judge(choice: Judge) -> Pick { Pick { factor: :judge, choice: Int(choice) } }
fn witness(choice: Witness) -> Pick { Pick { factor: :witness, choice: Int(choice) } }
fn advocate(choice: Advocate) -> Pick { Pick { factor: :advocate, choice: Int(choice) } }
fn antic(choice: Antic) -> Pick { Pick { factor: :antic, choice: Int(choice) } }

pub data Vein { key title: Text, picks: List<Pick>, cause: Text }

pub const known_veins = [
  Vein {
    title: "A wet nap",
    picks: [weather(:rain), antic(:sleeps)],
    cause: "Rain eases the fear of hunger, and sends her to sleep in Perrine’s lap.",
  },
  Vein {
    title: "Hot soup",
    picks: [judge(:abbess), weather(:frost), weather(:snow)],
    cause: "In the cold, the Abbess feeds the jury first. Mercy comes easier on a full belly.",
  },
  Vein {
    title: "The runaway",
    picks: [weather(:fog), antic(:bolts)],
    cause: "Bolting looks like guilt. But in fog she really gets away, and chooses to come back.",
  },
  Vein {
    title: "Tax relief",
    picks: [witness(:tax_collector), antic(:eats)],
    cause: "Eating the evidence enrages everyone, unless the tax rolls are within reach.",
  },
  Vein {
    title: "The duet",
    picks: [advocate(:minstrel), antic(:sings)],
    cause: "Her singing is only a noise, until the minstrel gives her a tune.",
  },
  Vein {
    title: "A miracle",
    picks: [weather(:rainbow), antic(:kneels)],
    cause: "It’s always just an acorn. But under a rainbow, the devout are ready to believe.",
  },
]

// The order of the picks doesn't matter, so someone who finds a vein unaided is told its cause too.
pub fn Vein.is_lit_by(self, filter: Filter) -> Bool {
  @picks.size == filter.picks.size and @picks.all(pick => filter.picks.has(pick))
}
