// The last act: the sow does something. The same thing can charm one room and damn her in another.
import ../event { Event }
import ../jury { Feeling }
import ../trial { Trial }

pub fn antic(trial: Trial, mood: Feeling) -> Event {
  match trial.antic {
    :bolts if trial.weather is :fog => Event {
      telling: """
        Mirabelle bolts into the fog, and is free. Then Perrine sobs, and she comes trotting
        back to be judged.
        """,
      stirs: [:affection(:everyone, 3)],
    }
    :bolts => Event {
      telling: """
        Mirabelle bolts, by way of the jury’s bench. The innocent, it is felt, don’t run.
        """,
      stirs: [:grudge(:everyone, 2)],
    }
    :kneels if trial.judge is :inquisitor => Event {
      telling: """
        Mirabelle kneels. The Inquisitor asks who has been teaching a beast to mock the Mass.
        """,
      stirs: [:grudge(:devout, 2)],
    }
    :kneels if trial.witness is :priest and trial.judge is :bishop => Event {
      telling: """
        Mirabelle kneels. It is to reach an acorn, but the devout whisper that no devil could do
        that.
        """,
      stirs: [:affection(:devout, 3)],
    }
    :kneels if trial.weather is :rainbow or trial.witness is :priest | :pilgrim => Event {
      telling: """
        Mirabelle kneels. It is to reach an acorn, but the devout have heaven on their minds, and
        someone whispers “miracle”.
        """,
      stirs: [:affection(:devout, 3)],
    }
    :kneels => Event {
      telling: """
        Mirabelle kneels, as if in prayer. It is to reach an acorn, but not everyone sees the
        acorn.
        """,
      stirs: [:affection(:devout, 1)],
    }
    :sneezes if trial.witness is :mill_boy and trial.judge is :bailiff | :inquisitor => Event {
      telling: """
        Mirabelle sneezes a white cloud over the mill boy. The sexton tastes it. Chalk, just as
        the boy said!
        """,
      stirs: [:grudge(:everyone, -2), :grudge(:only(:thibaut), 4)],
    }
    :sneezes if trial.witness is :mill_boy => Event {
      telling: """
        Mirabelle sneezes a white cloud over the mill boy. The sexton tastes it. Chalk, from the
        miller’s flour!
        """,
      stirs: [:grudge(:everyone, -2), :grudge(:only(:thibaut), 4)],
    }
    :sneezes if trial.weather is :frost | :snow => Event {
      telling: """
        Mirabelle sneezes in the cold. “God bless you,” says the whole jury, before it can stop
        itself.
        """,
      stirs: [:affection(:everyone, 1)],
    }
    :sneezes => Event {
      telling: """
        Mirabelle sneezes. Someone says the word “murrain”, and those who keep beasts draw back.
        """,
      stirs: [:affection(:herders, -2)],
    }
    :digs if trial.weather is :frost | :snow | :heat => Event {
      telling: """
        Mirabelle digs, but the ground is as hard as iron. All that she turns up is the jury’s
        bench.
        """,
      stirs: [:grudge(:everyone, 1)],
    }
    :digs if trial.weather is :rain or trial.witness is :forester => Event {
      telling: """
        Mirabelle digs under the lime tree, and turns up a truffle worth a good deal more than
        forty loaves.
        """,
      stirs: [:grudge(:traders, -3), :hunger(:everyone, -1)],
    }
    :digs => Event {
      telling: """
        Mirabelle digs, steadily and with pleasure, through what turns out to be the gardener’s
        leeks.
        """,
      stirs: [:grudge(:only(:berthe), 3), :hunger(:poor, 1)],
    }
    :sleeps if trial.weather is :rain | :snow => Event {
      telling: """
        Mirabelle falls asleep, wet through, with her head in Perrine’s lap. Perrine doesn’t
        dare to move.
        """,
      stirs: [:affection(:everyone, 2)],
    }
    :sleeps if trial.judge is :bishop | :scholar => Event {
      telling: """
        Mirabelle falls asleep while the judge sums up. Every juror has been longing to do the
        same.
        """,
      stirs: [:affection(:everyone, 2), :grudge(:merry, -1)],
    }
    :sleeps if mood is :grudge => Event {
      telling: """
        Mirabelle falls asleep. There is still enough anger in the room for it to look very like
        contempt of court.
        """,
      stirs: [:grudge(:everyone, 1)],
    }
    :sleeps => Event {
      telling: """
        Mirabelle falls asleep, and her feet twitch as she dreams. It is hard to see a criminal
        there.
        """,
      stirs: [:affection(:everyone, 1)],
    }
    :eats if trial.witness is :tax_collector => Event {
      telling: """
        Mirabelle eats the evidence, and goes on to the tax collector’s rolls. Nobody now owes
        anything.
        """,
      stirs: [:affection(:everyone, 2), :grudge(:traders, -2)],
    }
    :eats => Event {
      telling: """
        Mirabelle eats the evidence. It was the last crust in the village.
        """,
      stirs: [:hunger(:everyone, 1), :grudge(:everyone, 2)],
    }
    :sings if trial.advocate is :minstrel => Event {
      telling: """
        Mirabelle sings. She has picked up the minstrel’s tune, and has rather the better voice.
        """,
      stirs: [:affection(:everyone, 2)],
    }
    :sings if trial.weather is :thunder => Event {
      telling: """
        Mirabelle sings, and the thunder answers her. Twice.
        """,
      stirs: [:grudge(:devout, 3)],
    }
    :sings => Event {
      telling: """
        Mirabelle sings, on one note, for as long as it takes to say three Paternosters.
        """,
      stirs: [:grudge(:everyone, 1), :affection(:merry, 1)],
    }
    :nuzzles if mood is :hunger => Event {
      telling: """
        Mirabelle nuzzles Perrine’s apron. The jury, still hungry, can only think that she is
        looking for more.
        """,
      stirs: [:grudge(:poor, 1)],
    }
    :nuzzles if trial.advocate is :perrine => Event {
      telling: """
        Mirabelle nuzzles her small advocate, who is trying not to cry, and leans on her until
        she stops.
        """,
      stirs: [:affection(:everyone, 2)],
    }
    :nuzzles => Event {
      telling: """
        Mirabelle nuzzles Perrine’s hand, as she has every morning of her life.
        """,
      stirs: [:affection(:parents, 1), :affection(:herders, 1)],
    }
    :farrows if mood is :hunger => Event {
      telling: """
        Mirabelle lies down and has nine piglets. The jury, still hungry, counts nine more mouths.
        """,
      stirs: [:hunger(:everyone, 1)],
    }
    :farrows => Event {
      telling: """
        Mirabelle lies down and has nine piglets. Perrine, thinking quickly, names one after
        each juror.
        """,
      stirs: [:affection(:everyone, 1), :affection(:herders, 1)],
    }
    :rolls
      if trial.judge is :duchess | :seigneur
        and trial.weather is :rain | :hail | :thunder => Event {
          telling: """
            Mirabelle rolls over in the mud, and shakes it all over the nobility. The village has
            wanted to for years.
            """,
          stirs: [:affection(:everyone, 3)],
        }
    :rolls if trial.judge is :boy_count and trial.weather is :thunder => Event {
      telling: """
        Mirabelle rolls over, and the Boy Count comes out of hiding to scratch her belly. A
        queue forms.
        """,
      stirs: [:affection(:everyone, 2)],
    }
    :rolls if trial.judge is :boy_count => Event {
      telling: """
        Mirabelle rolls over, and the Boy Count climbs down to scratch her belly. A queue forms.
        """,
      stirs: [:affection(:everyone, 2)],
    }
    :rolls => Event {
      telling: """
        Mirabelle rolls over, and shows the court just where forty loaves have gone.
        """,
      stirs: [:hunger(:everyone, 1)],
    }
  }
}
