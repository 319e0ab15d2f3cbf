// The color of each trial's glass: blue for banishment and gold for home, and lighter with each
// vote for mercy.
import ../court/jury { Votes, jury_size, majority }
import ../court/trial { TrialNumber }

pub const lead = "#0d0b12"

// Glass comes from several pots, and no two are quite alike.
const pots = 7

fn mix(votes: Int, pot: Int) -> Text {
  (tint, shade) = (pot - 3, pot * 3 % pots - 3)
  if votes >= majority {
    "hsl({41 + 2 * (votes - majority) + tint} 100% {54 + 5 * (votes - majority) + shade}%)"
  } else {
    "hsl({231 - 5 * votes + 2 * tint} 82% {29 + 6 * votes + shade}%)"
  }
}

const palette = List.filled_by((jury_size + 1) * pots, at => mix(at / pots, at % pots))

pub fn glass_color(number: TrialNumber, votes: Votes) -> Str {
  palette[votes * pots + number * 7919 % 1009 % pots]
}
