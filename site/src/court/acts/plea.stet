// The fourth act: the advocate pleads, with whatever the witness has left them to work with, to a
// room that's already in one mood or another.
import ../event { Event }
import ../jury { Feeling }
import ../trial { Trial }

fn speaks_only_of_the_forest(trial: Trial) -> Bool {
  trial.witness is :forester and (trial.judge is :seigneur or trial.weather is :frost | :snow)
}

pub fn plea(trial: Trial, mood: Feeling) -> Event {
  match trial.advocate {
    :perrine if trial.witness is :brother => Event {
      telling: """
        Perrine takes her brother’s hand, and begs that if the sow must go, they may both go
        with her.
        """,
      stirs: [:affection(:parents, 2), :affection(:everyone, 1)],
    }
    :perrine if mood is :grudge => Event {
      telling: """
        Perrine steps up to speak, sees how hard the faces still are, and can’t get out a word.
        """,
      stirs: [:affection(:parents, 1)],
    }
    :perrine => Event {
      telling: """
        Perrine tells how she found the runt half dead, and carried her inside her dress for a
        whole winter.
        """,
      stirs: [:affection(:everyone, 1), :affection(:parents, 1)],
    }
    :grandmother if trial.judge is :elder => Event {
      telling: """
        The grandmother reminds the Elder of a hayloft, sixty years ago, and a stolen pie. The
        whole court softens.
        """,
      stirs: [:grudge(:everyone, -1), :affection(:merry, 2)],
    }
    :grandmother if mood is :grudge => Event {
      telling: """
        The grandmother finds the jurors still scowling, and goes down the row naming what each
        of them stole as a child.
        """,
      stirs: [:grudge(:everyone, -1)],
    }
    :grandmother => Event {
      telling: """
        The grandmother loses her thread, and gives the court her recipe for dumplings.
        """,
      stirs: [:hunger(:everyone, 1), :affection(:only(:berthe), 2)],
    }
    :friar if trial.judge is :inquisitor | :bishop => Event {
      telling: """
        The friar calls the sow his sister. The judge asks him to repeat that slowly, for the
        clerk.
        """,
      stirs: [:grudge(:devout, 1)],
    }
    :friar => Event {
      telling: """
        The friar calls the sow his sister, and asks whom the bread was for, if not the hungry.
        """,
      stirs: [:affection(:devout, 1), :grudge(:poor, -1)],
    }
    :herbwife if trial.antic is :farrows => Event {
      telling: """
        The herbwife feels the sow’s side, and announces that the accused was eating for ten.
        """,
      stirs: [:grudge(:parents, -2), :affection(:herders, 1)],
    }
    :herbwife => Event {
      telling: """
        The herbwife blames a wandering humour, and passes round bitter roots. They do dull the
        appetite.
        """,
      stirs: [:hunger(:everyone, -1), :grudge(:traders, 1)],
    }
    :cook if mood is :hunger => Event {
      telling: """
        The cook hears the jury’s stomachs, makes no speech at all, and takes the lid off a pot
        of lentils.
        """,
      stirs: [:hunger(:everyone, -3)],
    }
    :cook => Event {
      telling: """
        The cook argues that bread makes the very best bacon. It isn’t clear whose side he is
        on.
        """,
      stirs: [:hunger(:merry, 2)],
    }
    :merchant if trial.witness is :bakers_wife and trial.weather is :rain => Event {
      telling: """
        The merchant offers to buy the loaves, spoiled or not, and counts out their price in
        silver.
        """,
      stirs: [:grudge(:traders, -4)],
    }
    :merchant if trial.witness is :tax_collector | :bakers_wife => Event {
      telling: """
        The merchant has the witness name the exact loss, and counts it out on the bench in
        silver.
        """,
      stirs: [:grudge(:traders, -4)],
    }
    :merchant => Event {
      telling: """
        The merchant reckons up what her litters will fetch. The traders nod, and the poor think
        of what it would buy.
        """,
      stirs: [:grudge(:traders, -1), :hunger(:poor, 1)],
    }
    :minstrel if trial.weather is :rain | :wind | :hail => Event {
      telling: """
        The weather gets into the minstrel’s lute. He sings all nineteen verses regardless.
        """,
      stirs: [:grudge(:everyone, 1)],
    }
    :minstrel if trial.witness is :goose_girl | :beggar => Event {
      telling: """
        The minstrel makes the witness and the sow into a ballad on the spot, and the court
        joins in the chorus.
        """,
      stirs: [:affection(:everyone, 1), :affection(:merry, 1)],
    }
    :minstrel => Event {
      telling: """
        The minstrel sings of a lady who loved too well, and of forty loaves. There is some
        humming.
        """,
      stirs: [:affection(:merry, 1)],
    }
    :fool if mood is :affection => Event {
      telling: """
        The fool calls a crust as a witness, and gets it to admit that it led her on. The room
        can still laugh.
        """,
      stirs: [:grudge(:everyone, -1), :affection(:merry, 1)],
    }
    :fool => Event {
      telling: """
        The fool acts out the crime, chewing and all. Nobody is in the mood.
        """,
      stirs: [:hunger(:everyone, 1)],
    }
    :knight if trial.weather is :heat => Event {
      telling: """
        The knight offers to fight for her honour, and faints inside his armour. It is hard to
        stay angry.
        """,
      stirs: [:grudge(:everyone, -2)],
    }
    :knight => Event {
      telling: """
        The knight offers to fight any juror for her honour. They don’t care to be threatened.
        """,
      stirs: [:grudge(:everyone, 1)],
    }
    :lawyer if trial.judge is :scholar => Event {
      telling: """
        The Paris lawyer and the Scholar discover a shared interest in Justinian. Four hours
        pass.
        """,
      stirs: [:hunger(:everyone, 3)],
    }
    :lawyer if speaks_only_of_the_forest(trial) => Event {
      telling: """
        The Paris lawyer points out that the only witness has said nothing at all about any
        bread.
        """,
      stirs: [:grudge(:everyone, -2)],
    }
    :lawyer if trial.witness is :watchman | :forester => Event {
      telling: """
        The Paris lawyer asks the witness to swear that it wasn’t some other pig. He finds that
        he can’t.
        """,
      stirs: [:grudge(:everyone, -2)],
    }
    :lawyer => Event {
      telling: """
        The Paris lawyer objects that his client was never properly summoned. The traders are
        impressed by his gown.
        """,
      stirs: [:grudge(:traders, -1), :grudge(:poor, 1)],
    }
  }
}
