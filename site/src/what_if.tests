import test_tabs { css, wait }
import ./helpers {
  ask, back, open_window, serial, sky_of, take_what_if, toggle_picks, wait_until_still,
}

with test_tabs

test "every choice is listed with its votes, and those that send her home are the rescues" {
  set_time_limit(120s)
  tab = open_window("/?trial=93002")
  is_filtered = each(false, true)
  if is_filtered { tab.click(css(".choice .name", text: "Rain")) }
  tab.click("What if…")
  expect tab.texts(css(".factors > :first-child .choices > *")) == [
    "Sunshine now", "Rain 2", "Fog 8", "High wind 0", "Great heat 1",
    "Thunder 1", "Hail 0", "Hard frost 2", "Snow 3", "A rainbow 1",
  ]
  expect tab.texts(css(".own span"))
    == ["Sunshine", "The Elder", "The priest", "The friar", "She bolts"]
  expect tab.count(css(".what-if")) == 45
  expect tab.is_visible("Fog, 8 votes for mercy, she goes home")
  expect tab.is_visible("Thunder, 1 vote for mercy, she is banished")

  with_a_house = tab.texts(css(".what-if:has(svg) span"))
  expect with_a_house.size == 5 and tab.texts(css(".what-if.home span")) == with_a_house
  if is_filtered { tab.click("Light it all") }
  tab.click(ask)
  expect tab.texts(css(".rescue")) == with_a_house
}

test "a happy story has what-ifs too, in the filters' order, and the button puts them away" {
  set_time_limit(120s)
  tab = open_window("/?trial=93022")
  tab.click("What if…")
  for at, factor in Factor.all {
    tab.click(css("[role=tab]", text: factor.label))
    expect tab.texts(css(".factors > :nth-child({at + 1}) span")) == tab.texts(css(".choice .name"))
  }

  expect tab.attribute("What if…", "aria-pressed") == "true"
  tab.click("What if…")
  expect tab.count(css(".what-if")) == 0 and tab.count(css(".telling")) == 5
}

test "a what-if glides to the votes that it promised, and leaves the filter alone" {
  set_time_limit(120s)
  tab = open_window("/?trial=93002")
  tab.click(css(".choice .name", text: "Rain"))
  tab.click("What if…")
  tab.click(css(".what-if", text: "Fog 8"))
  wait(500ms)
  expect tab.count(css("article")) == 0
  wait_until_still()
  expect tab.texts(css(".outcome > *")) == ["She goes home, 8 votes to 1", "Trial 93022"]
  expect sky_of(tab) == :gold and tab.texts(css(".pick")) == ["Rain"]
}

test "a what-if leads to a rescue that the filter hides, and its scene is lit" {
  set_time_limit(120s)
  tab = open_window("/?trial=93002")
  toggle_picks(tab, :antic, ["She bolts", "She kneels", "She falls asleep"])
  tab.click("What if…")
  expect tab.count(css(".what-if")) == 45 and tab.count(css(".what-if svg")) == 5
  tab.click(css(".what-if span", text: "She nuzzles Perrine"))
  wait_until_still()
  expect serial(tab) == "Trial 93702" and sky_of(tab) == :gold
}

test "a what-if that returns to an earlier trial is a step like any other, until a reload" {
  set_time_limit(120s)
  tab = open_window("/?trial=93002")
  tab.set_reduced_motion(true)
  for choice in ["Fog", "Sunshine", "Rain"] { take_what_if(tab, choice) }
  for earlier in ["Trial 93002", "Trial 93022"] {
    tab.click("Undo")
    wait_until_still()
    expect serial(tab) == earlier
  }

  expect tab.is_visible(back) and not tab.is_visible("Undo")
  tab.reload()
  expect serial(tab) == "Trial 93022"
  expect not tab.is_visible(back) and not tab.is_visible("Undo")
}
