// The color of each trial's glass: blue for banishment and gold for home, and lighter with each
// vote for mercy.
import ../court/jury { Votes, jury_size, majority }
import ../court/trial { TrialNumber }

pub const lead = "#0d0b12"

// This is laid over an ornament or a scene to dim it.
pub const veil = "#0d0b12a8"

// Glass comes from several pots, and no two are quite alike.
const pots = 7

fn mix(votes: Int, pot: Int) -> Text {
  (tint, shade) = (pot - 3, pot * 3 % pots - 3)
  if votes >= majority {
    "hsl({41 + 2 * (votes - majority) + tint} 100% {54 + 5 * (votes - majority) + shade}%)"
  } else {
    "hsl({231 - 5 * votes + 2 * tint} 82% {29 + 6 * votes + shade}%)"
  }
}

const palette = List.filled_by((jury_size + 1) * pots, at => mix(at / pots, at % pots))

// Dimmed glass keeps just enough of its color to tell the verdict from close up.
const dim_gold = "#2a2316"
const dim_blue = "#0f142e"

pub fn glass_color(number: TrialNumber, votes: Votes, is_lit: Bool) -> Str {
  if not is_lit {
    return if votes >= majority { dim_gold } else { dim_blue }
  }

  palette[votes * pots + number * 7919 % 1009 % pots]
}
