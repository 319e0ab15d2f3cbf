// The second act: the judge opens the case. No judge has a vote.
import ../cast { Judge, Weather }
import ../event { Event }

pub fn opening(judge: Judge, weather: Weather) -> Event {
  match (judge, weather) {
    (:abbess, :hail | :frost | :snow) => Event {
      telling: """
        The Abbess will not hear a word in such cold until her nuns have given everyone hot
        soup.
        """,
      stirs: [:hunger(:everyone, -3)],
    }
    (:abbess, _) => Event {
      telling: """
        The Abbess asks who here has never stolen a crust. The devout study their shoes.
        """,
      stirs: [:grudge(:devout, -1)],
    }
    (:bailiff, :wind) => Event {
      telling: """
        The Bailiff unrolls his list of the lost loaves, and the wind carries it off to
        Burgundy. The crime seems smaller without it.
        """,
      stirs: [:grudge(:everyone, -1), :affection(:merry, 1)],
    }
    (:bailiff, _) => Event {
      telling: """
        The Bailiff reads out the forty lost loaves one by one, with the price and the crust of
        each.
        """,
      stirs: [:hunger(:everyone, 1), :grudge(:traders, 1)],
    }
    (:boy_count, :thunder) => Event {
      telling: """
        The Boy Count, who is nine, hides from the thunder behind the accused. She lets him.
        """,
      stirs: [:affection(:parents, 2), :affection(:everyone, 1)],
    }
    (:boy_count, _) => Event {
      telling: """
        The Boy Count, who is nine, asks whether he may pat the prisoner. Those with a living to
        earn are not amused.
        """,
      stirs: [:affection(:parents, 1), :grudge(:traders, 1)],
    }
    (:provost, :heat) => Event {
      telling: """
        The Provost’s capon has turned in the heat. One whiff of it puts the whole court off its
        food.
        """,
      stirs: [:hunger(:everyone, -3)],
    }
    (:provost, _) => Event {
      telling: """
        The Provost opens the case while eating a whole capon. Nine pairs of eyes follow every
        bite.
        """,
      stirs: [:hunger(:everyone, 2)],
    }
    (:bishop, :rainbow) => Event {
      telling: """
        The Bishop looks up at the rainbow, puts away his sermon, and recalls that Noah found
        room for two pigs.
        """,
      stirs: [:grudge(:devout, -2), :affection(:devout, 1)],
    }
    (:bishop, _) => Event {
      telling: """
        The Bishop preaches on gluttony until well past dinner, pointing at the sow throughout.
        """,
      stirs: [:grudge(:devout, 1), :hunger(:everyone, 1)],
    }
    (:seigneur, _) => Event {
      telling: """
        The Seigneur remarks that a banished pig would stray into his forest, and so be his. All
        at once she is the village’s own pig.
        """,
      stirs: [:grudge(:everyone, -1)],
    }
    (:inquisitor, :thunder | :fog) => Event {
      telling: """
        The Inquisitor asks who sent this unnatural darkness, and looks for a long time at the
        sow’s cloven feet.
        """,
      stirs: [:grudge(:everyone, 2)],
    }
    (:inquisitor, _) => Event {
      telling: """
        The Inquisitor observes that the bread had been blessed. This is no longer a theft, but
        a sacrilege.
        """,
      stirs: [:grudge(:devout, 2), :grudge(:everyone, 1)],
    }
    (:duchess, :rain | :hail | :snow) => Event {
      telling: """
        The Duchess’s velvet is soaked through. She fines the village a sack of flour for having
        a pig to try.
        """,
      stirs: [:hunger(:everyone, 1), :grudge(:traders, 2)],
    }
    (:duchess, _) => Event {
      telling: """
        The Duchess’s lapdog trots across the court and licks the prisoner on the snout.
        """,
      stirs: [:affection(:herders, 1), :affection(:merry, 1)],
    }
    (:scholar, _) => Event {
      telling: """
        The Scholar proves in Latin that a beast cannot sin. Only the sexton follows him, and
        the merry think of dinner.
        """,
      stirs: [:grudge(:only(:anseau), -3), :hunger(:merry, 1)],
    }
    (:elder, :frost | :snow) => Event {
      telling: """
        The cold reminds the Elder of the great famine, when a sow’s warmth kept him alive. The
        old ones remember it too.
        """,
      stirs: [:affection(:poor, 2), :affection(:only(:berthe), 3)],
    }
    (:elder, _) => Event {
      telling: """
        The Elder has judged eleven pigs, a cockerel and some weevils. He says that it never
        once brought the food back.
        """,
      stirs: [:grudge(:traders, -1)],
    }
  }
}
