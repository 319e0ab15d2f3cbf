import test_tabs { css, wait }
import ./helpers { open_window, pixel_over, settle, sky_of }

with test_tabs

test "clicking a shard opens its own story, under a sky of its verdict's color" {
  set_time_limit(120s)
  tab = open_window()
  goes_home = each(true, false)
  (pixel, trial) = pixel_over(tab, goes_home)
  tab.point_at(css("canvas"), pixel.x, pixel.y)
  tab.pointer_down()
  tab.pointer_up()
  settle()
  expect tab.texts(css(".serial")) == ["Trial {trial.number().zero_pad(5)}"]
  expect tab.has_text(
    css("article h2"),
    if goes_home { "She goes home" } else { "She is banished" },
  )
  expect sky_of(tab) == (if goes_home { :gold } else { :blue })
  tab.press("escape")
  settle()
  expect tab.count(css("article")) == 0 and tab.is_disabled("Zoom out")
}

test "zooming in far enough opens a story, and zooming out closes it" {
  set_time_limit(120s)
  tab = open_window()
  for _ in 0..4 {
    expect tab.count(css("article")) == 0
    tab.click("Zoom in")
    wait(2s)
  }

  expect tab.count(css("article")) == 1
  for _ in 0..8 { tab.press_in(css("canvas"), "-") }
  expect tab.count(css("article")) == 0
}

test "the wheel interrupts a glide, and no story opens afterward" {
  tab = open_window()
  tab.press_in(css("canvas"), "enter")
  wait(600ms)
  tab.scroll_by(css("canvas"), 0.0, -50.0)
  settle()
  expect tab.count(css("article")) == 0 and tab.is_enabled("Zoom out")
}

// This is the trial that court/hearing.tests works out by hand.
test "the story shows each act, whom it moved, and how the vote then stood" {
  tab = open_window("/?trial=92417")
  expect tab.texts(css("article h2")) == ["She goes home, 8 votes to 1"]
  expect tab.texts(css("article h3"))
    == ["Rain", "The Elder", "The watchman", "The fool", "She falls asleep"]
  expect tab.texts(css(".telling"))[4].starts_with("Mirabelle falls asleep, wet through")
  expect tab.texts(css(".effect")) == [
    "Hunger fades in all nine",
    "Affection grows in Thibaut, Jehanne, Mahaut and Ysabeau",
    "Grudge fades in Odo, Thibaut, Raoul and Jehanne",
    "Grudge grows in all nine",
    "Grudge fades in all nine",
    "Affection grows in Raoul, Jehanne and Guillot",
    "Affection grows in all nine",
  ]
  expect tab.texts(css(".hands"))
    == ["2 for her", "3 for her", "1 for her", "4 for her", "8 for her"]
  expect tab.count(css(".hands .merciful")) == 2 + 3 + 1 + 4 + 8
}
