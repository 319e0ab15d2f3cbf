// The third act: one witness is heard. What they dare to say depends on the judge and the day.
import ../cast { Judge, Weather, Witness }
import ../event { Event }

pub fn testimony(witness: Witness, judge: Judge, weather: Weather) -> Event {
  match (witness, judge, weather) {
    (:brother, :abbess | :boy_count | :elder, _) => Event {
      telling: """
        Asked kindly, the little brother confesses that he unlatched the sty, so that she could
        see the procession.
        """,
      stirs: [:grudge(:everyone, -1), :affection(:parents, 1)],
    }
    (:brother, :inquisitor | :bailiff, _) => Event {
      telling: """
        Questioned sharply, the little brother panics, and tells them about the cabbages as
        well.
        """,
      stirs: [:grudge(:only(:berthe), 3), :grudge(:everyone, 1)],
    }
    (:brother, _, _) => Event {
      telling: """
        The little brother forgets what he was to say, and only repeats that she is a good pig
        really.
        """,
      stirs: [:affection(:parents, 1)],
    }
    (:bakers_wife, _, :rain) => Event {
      telling: """
        The baker’s wife admits that her roof leaks, and that in rain like this the loaves would
        have spoiled anyway.
        """,
      stirs: [:grudge(:traders, -2)],
    }
    (:bakers_wife, _, _) => Event {
      telling: """
        The baker’s wife describes the bread: the honey, the anise, the crust that sang as it
        cooled.
        """,
      stirs: [:hunger(:everyone, 1), :grudge(:traders, 1)],
    }
    (:watchman, _, :fog) => Event {
      telling: """
        The watchman swears he would know the thief anywhere. Asked to point her out in the fog,
        he points at the miller.
        """,
      stirs: [:grudge(:everyone, -2), :grudge(:only(:thibaut), 3), :affection(:merry, 1)],
    }
    (:watchman, _, _) => Event {
      telling: """
        The watchman saw it all. She went back for the last loaf, he says, and looked him in the
        eye.
        """,
      stirs: [:grudge(:everyone, 1)],
    }
    (:priest, :bishop | :inquisitor, _) => Event {
      telling: """
        With a prince of the Church listening, the priest finds it safest to call her an
        instrument of the Devil.
        """,
      stirs: [:grudge(:devout, 2)],
    }
    (:priest, _, _) => Event {
      telling: """
        The priest recalls that she waits at the church door all through Mass, which is nearer
        than some men come.
        """,
      stirs: [:affection(:devout, 1)],
    }
    (:beggar, :duchess | :seigneur | :provost, _) => Event {
      telling: """
        The beggar begins to speak of hunger, and the well-fed judge has him thrown out. The
        poor are left with the word.
        """,
      stirs: [:hunger(:poor, 1)],
    }
    (:beggar, :bishop, :frost | :snow) => Event {
      telling: """
        The beggar says that he lived through last night’s cold because this glutton moved over
        in the straw.
        """,
      stirs: [:affection(:everyone, 1), :affection(:poor, 2)],
    }
    (:beggar, _, :frost | :snow) => Event {
      telling: """
        The beggar says that he is alive this cold morning because the sow moved over in the
        straw.
        """,
      stirs: [:affection(:everyone, 1), :affection(:poor, 2)],
    }
    (:beggar, _, _) => Event {
      telling: """
        The beggar says that he would have eaten the bread too, had he been able to reach it.
        """,
      stirs: [:grudge(:poor, -1), :grudge(:traders, 1)],
    }
    (:tax_collector, :seigneur | :bailiff, _) => Event {
      telling: """
        The tax collector reminds the bench that half those loaves were owed to the castle. The
        jury looks at the sow with new respect.
        """,
      stirs: [:grudge(:traders, -2), :affection(:poor, 1)],
    }
    (:tax_collector, _, _) => Event {
      telling: """
        The tax collector explains that the duty on the bread is still owed, whoever ate it.
        """,
      stirs: [:grudge(:traders, 1), :hunger(:poor, 1)],
    }
    (:goose_girl, _, :wind | :thunder | :hail) => Event {
      telling: """
        The goose girl has a tale to tell, but the storm scatters her flock through the jury,
        and it bites.
        """,
      stirs: [:grudge(:everyone, 1)],
    }
    (:goose_girl, _, _) => Event {
      telling: """
        The goose girl tells how the sow once stood all night between a fox and the goslings.
        """,
      stirs: [:affection(:herders, 2)],
    }
    (:forester, :seigneur, _) => Event {
      telling: """
        The forester, with his master listening, says that a pig would be very happy in the
        forest. It eases some consciences.
        """,
      stirs: [:affection(:everyone, -1)],
    }
    (:forester, _, :frost | :snow) => Event {
      telling: """
        The forester says that the cold has brought the wolves down. A banished pig would last
        until about midnight.
        """,
      stirs: [:affection(:everyone, 1), :affection(:herders, 1)],
    }
    (:forester, _, _) => Event {
      telling: """
        The forester has followed her tracks from the bakehouse, by way of nearly everybody’s
        garden.
        """,
      stirs: [:grudge(:only(:berthe), 2), :grudge(:traders, 1)],
    }
    (:pilgrim, :inquisitor | :scholar, _) => Event {
      telling: """
        The pilgrim speaks of a holy pig in Spain. Closely examined, he turns out never to have
        been past Limoges.
        """,
      stirs: [:grudge(:devout, 1)],
    }
    (:pilgrim, _, _) => Event {
      telling: """
        The pilgrim has seen the shrine of Saint Anthony, where pigs wear bells and eat what
        they please.
        """,
      stirs: [:grudge(:devout, -1)],
    }
    (:mill_boy, :bailiff | :inquisitor, _) => Event {
      telling: """
        Pressed hard, the mill boy blurts out that the feast flour was one part chalk. The sow
        may have done them all a service.
        """,
      stirs: [:grudge(:everyone, -3), :grudge(:only(:thibaut), 6), :grudge(:only(:odo), 3)],
    }
    (:mill_boy, _, _) => Event {
      telling: """
        The mill boy seems about to say something about the flour. The miller coughs, and he
        only says how good it smelled.
        """,
      stirs: [:hunger(:everyone, 1)],
    }
  }
}
