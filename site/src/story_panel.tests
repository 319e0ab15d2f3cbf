import test_tabs { BrowserTab, css, wait }
import ./helpers {
  ask, back, click_at, open_window, pixel_of, pixel_over, serial, start_rescue, take_what_if,
  wait_until_still,
}

with test_tabs

// These are the first trials to have each count of votes, from none to all nine.
const endings: List<(Text, Text, Text)> = [
  (
    "00531",
    "She is banished, 9 votes to 0",
    "Not one hand is raised for her. Perrine goes on filling the trough until autumn.",
  ),
  (
    "00001",
    "She is banished, 8 votes to 1",
    "Only Ysabeau would have kept her. Perrine walks with her as far as the boundary stone.",
  ),
  (
    "00003",
    "She is banished, 7 votes to 2",
    "Only Guillot and Ysabeau would have kept her. "
      + "Perrine walks with her as far as the boundary stone.",
  ),
  (
    "00012",
    "She is banished, 6 votes to 3",
    "Only Berthe, Mahaut and Ysabeau would have kept her. "
      + "Perrine walks with her as far as the boundary stone.",
  ),
  (
    "00000",
    "She is banished, 5 votes to 4",
    "Jehanne, Mahaut, Guillot and Ysabeau would have kept her. "
      + "One more hand, and Perrine wouldn’t be walking home alone.",
  ),
  (
    "00060",
    "She goes home, 5 votes to 4",
    "It is carried by a single hand. Perrine hurries her away before anyone can think again.",
  ),
  (
    "00010",
    "She goes home, 6 votes to 3",
    "Odo, Raoul and Anseau will grumble until harvest, "
      + "but Mirabelle sleeps in her own straw tonight.",
  ),
  (
    "00024",
    "She goes home, 7 votes to 2",
    "Odo and Raoul will grumble until harvest, but Mirabelle sleeps in her own straw tonight.",
  ),
  (
    "00020",
    "She goes home, 8 votes to 1",
    "Odo will grumble until harvest, but Mirabelle sleeps in her own straw tonight.",
  ),
  (
    "00310",
    "She goes home, 9 votes to 0",
    "Even the baker raises his hand. The whole village walks them home.",
  ),
]

test "each count of votes has its verdict and its ending, and only a sad one offers a rescue" {
  set_time_limit(120s)
  tab = open_window()
  for votes, (number, verdict, ending) in endings {
    tab.visit("/?trial={number}")
    expect tab.texts(css("article h2")) == [verdict] and tab.texts(css(".ending")) == [ending]
    expect tab.texts(css(".hands"))[4] == "{votes} for her"
    expect tab.is_visible(ask) == (votes < 5)
    expect tab.is_visible(css("article.home")) == (votes >= 5)
  }
}

// This is the trial that court/hearing.tests works out by hand.
test "the story shows each act, whom it moved, and how the vote then stood" {
  tab = open_window("/?trial=92417")
  expect tab.texts(css("article h2")) == ["She goes home, 8 votes to 1"]
  expect tab.texts(css("article h3"))
    == ["Rain", "The Elder", "The watchman", "The fool", "She falls asleep"]
  expect tab.texts(css(".telling"))[4].starts_with("Mirabelle falls asleep, wet through")
  expect tab.texts(css(".effect")) == [
    "Hunger fades in all nine",
    "Affection grows in Thibaut, Jehanne, Mahaut and Ysabeau",
    "Grudge fades in Odo, Thibaut, Raoul and Jehanne",
    "Grudge grows in all nine",
    "Grudge fades in all nine",
    "Affection grows in Raoul, Jehanne and Guillot",
    "Affection grows in all nine",
  ]
  expect tab.texts(css(".hands"))
    == ["2 for her", "3 for her", "1 for her", "4 for her", "8 for her"]
  expect tab.count(css(".hands .merciful")) == 2 + 3 + 1 + 4 + 8
}

test "the what-ifs, the rescues and the acts take each other's place" {
  set_time_limit(120s)
  tab = open_window("/?trial=93002")
  parts = [".what-if", ".rescue", ".ending", ".telling"]
  tab.click(ask)
  tab.click("What if…")
  expect parts.map(part => tab.count(css(part))) == [45, 0, 0, 0]
  tab.click(ask)
  expect parts.map(part => tab.count(css(part))) == [0, 5, 1, 0]
  tab.click("Read the story again")
  expect parts.map(part => tab.count(css(part))) == [0, 0, 1, 5]
}

fn expect_no_comparison(tab: BrowserTab) {
  expect tab.count(css(".telling")) == 5
  expect tab.count(css(".changed, .different, details, .turned-votes, .hands em")) == 0
  expect not tab.is_visible(back) and not tab.is_visible("Undo")
}

fn expect_saved_by_fog(tab: BrowserTab) {
  expect serial(tab) == "Trial 93022"
  expect tab.texts(css(".changed :is(h3, del)")) == ["Fog", "Sunshine"]
  expect tab.texts(css(".different :is(h3, summary)")) == ["She bolts", "Went differently"]
  expect tab.texts(css(".hands")) == [
    "1 for her, was 2", "1 for her, was 2", "1 for her, was 2", "2 for her, was 5",
    "8 for her, was 1",
  ]
  expect tab.texts(css(".turned-votes"))
    == ["Votes won: Thibaut, Raoul, Jehanne, Anseau, Berthe, Mahaut and Guillot. Lost: nobody."]
  expect tab.is_visible(back) and not tab.is_visible("Undo")
}

test "a what-if and a rescue are compared alike, and each mark opens its old words" {
  set_time_limit(120s)
  tab = open_window("/?trial=93002")
  if each(true, false) {
    take_what_if(tab, "Fog")
  } else {
    start_rescue(tab, "Fog")
    wait_until_still()
  }

  expect_saved_by_fog(tab)
  expect tab.texts(css(".old-words")) == []
  tab.tap(css(".changed summary"))
  tab.press_in(css(".different summary"), "enter")
  old_words = tab.texts(css(".old-words"))
  expect old_words.size == 2 and old_words[0].starts_with("The morning is fair")
  expect old_words[1].starts_with("Mirabelle bolts, by way of the jury’s bench.")
  expect tab.texts(css(".different .telling"))[0].starts_with("Mirabelle bolts into the fog")
}

test "each undo brings back the comparison before, even through a resize" {
  set_time_limit(180s)
  tab = open_window("/?trial=93002")
  take_what_if(tab, "Fog")
  take_what_if(tab, "The Inquisitor")
  expect tab.texts(css(".outcome > *")) == ["She is banished, 7 votes to 2", "Trial 63022"]
  expect tab.texts(css(".changed h3")) == ["The Inquisitor"]
  expect tab.texts(css(".different h3")) == ["The priest", "The friar"]
  expect tab.count(css("summary")) == 3 and tab.texts(css(".hands"))[4] == "2 for her, was 8"
  expect tab.texts(css(".turned-votes"))
    == ["Votes won: nobody. Lost: Thibaut, Raoul, Jehanne, Anseau, Berthe and Mahaut."]

  tab.click("Undo")
  wait(500ms)
  expect tab.count(css("article")) == 0
  tab.resize(1366, 680)
  wait_until_still()
  expect_saved_by_fog(tab)

  tab.click(back)
  wait_until_still()
  expect serial(tab) == "Trial 93002"
  expect_no_comparison(tab)
}

test "a comparison outlasts closing its story, but not opening another" {
  set_time_limit(180s)
  tab = open_window("/?trial=00343")
  tab.set_reduced_motion(true)
  shard = pixel_of(tab, Trial.numbered(843))
  take_what_if(tab, "She has piglets")

  // The first click reopens this story, and the second opens another.
  for next in [shard, pixel_over(tab, true).0] {
    expect serial(tab) == "Trial 00843"
    expect tab.texts(css(".different :is(h3, .hands)")) == ["The herbwife", "4 for her"]
    expect tab.texts(css(".turned-votes"))
      == ["Votes won: Thibaut, Jehanne and Mahaut. Lost: nobody."]
    tab.press("escape")
    wait_until_still()
    expect tab.count(css("article")) == 0
    click_at(tab, next)
  }

  tab.press("escape")
  wait_until_still()
  click_at(tab, shard)
  expect serial(tab) == "Trial 00843"
  expect_no_comparison(tab)
}

test "a step that keeps the count says whether any vote changed" {
  set_time_limit(120s)
  (start, choice, end, votes) = each(
    ("02925", "The grandmother", "02921", "Votes won: Berthe. Lost: Jehanne."),
    ("63568", "The fool", "63567", "No vote changed."),
  )
  tab = open_window("/?trial={start}")
  take_what_if(tab, choice)
  expect serial(tab) == "Trial {end}" and tab.texts(css(".turned-votes")) == [votes]
  expect tab.count(css(".different")) == 0 and tab.is_visible("Undo")
}
