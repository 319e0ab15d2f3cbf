// The first act: the village gathers on the green, in whatever weather there is.
import ../cast { Weather }
import ../event { Event }

pub fn gathering(weather: Weather) -> Event {
  match weather {
    :sun => Event {
      telling: """
        The morning is fair, and just right for the feast that nobody had. Those with goods to
        sell count what they lost.
        """,
      stirs: [:grudge(:traders, 1), :affection(:merry, 1)],
    }
    :rain => Event {
      telling: """
        Rain falls at last on the thirsty wheat, so there will be bread again. Perrine spreads
        her only shawl over the sow.
        """,
      stirs: [:hunger(:everyone, -1), :affection(:parents, 1)],
    }
    :fog => Event {
      telling: """
        Fog swallows the green. The sow is only a large shape that breathes, and the devout
        cross themselves.
        """,
      stirs: [:grudge(:devout, 1)],
    }
    :wind => Event {
      telling: """
        A high wind brings the smell of the next village’s ovens. At least the mill is turning.
        """,
      stirs: [:hunger(:everyone, 1), :grudge(:only(:thibaut), -2)],
    }
    :heat => Event {
      telling: """
        It is too hot to think, and tempers curdle. Only those who keep beasts notice the sow’s
        ears burning.
        """,
      stirs: [:grudge(:everyone, 1), :affection(:herders, 2)],
    }
    :thunder => Event {
      telling: """
        Thunder walks about the hills. The devout have no doubt whom it has come for.
        """,
      stirs: [:grudge(:devout, 2)],
    }
    :hail => Event {
      telling: """
        Hail flattens the barley while the court is still finding its seats. It will be a thin
        winter.
        """,
      stirs: [:hunger(:everyone, 2)],
    }
    :frost => Event {
      telling: """
        A late frost has blackened the bean rows. The poor came out without breakfast, and now
        they feel it.
        """,
      stirs: [:hunger(:poor, 2), :hunger(:only(:berthe), 1)],
    }
    :snow => Event {
      telling: """
        Snow falls out of season, on empty bellies. Perrine stands barefoot in it, with one hand
        on the sow.
        """,
      stirs: [:hunger(:everyone, 1), :affection(:parents, 1)],
    }
    :rainbow => Event {
      telling: """
        A rainbow stands over the green, with one foot in the pigsty. The devout wonder what is
        meant by it.
        """,
      stirs: [:affection(:devout, 1)],
    }
  }
}
