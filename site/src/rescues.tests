import test_tabs { css, wait }
import ./court/trial { Factor }
import ./helpers { ask, back, open_window, serial, sky_of, toggle_picks, wait_until_still }

with test_tabs

// The answers here were found by a separate script, from a printout of every trial's votes.
test "a sad ending offers each single change that saves her, and glides there and back" {
  set_time_limit(120s)
  tab = open_window("/?trial=93002")
  expect sky_of(tab) == :blue
  tab.click(ask)
  expect tab.texts(css(".answer")) == ["Any one of these 5 changes would have sent her home."]
  expect tab.texts(css(".acts > li")) == [
    "Sunshine If instead… Fog",
    "The Elder No other judge would have saved her.",
    "The priest No other witness would have saved her.",
    "The friar No other advocate would have saved her.",
    "She bolts If instead… She kneels She falls asleep She nuzzles Perrine She has piglets",
  ]

  tab.click(css(".rescue", text: "Fog"))
  wait(500ms)
  expect tab.count(css("article")) == 0
  wait_until_still()
  expect tab.texts(css("article h3"))
    == ["Fog", "The Elder", "The priest", "The friar", "She bolts"]
  expect tab.texts(css(".changed del")) == ["Sunshine"]
  expect tab.has_text(css("article h2"), "She goes home") and sky_of(tab) == :gold
  expect not tab.is_visible(ask)

  tab.click(back)
  wait_until_still()
  expect serial(tab) == "Trial 93002"
  expect tab.is_visible(ask) and tab.count(css(".changed")) == 0
}

test "a trial with just one rescue says so, and leads to it" {
  set_time_limit(120s)
  tab = open_window("/?trial=00001")
  tab.click(ask)
  expect tab.texts(css(".answer")) == ["Just one change would have sent her home."]
  expect tab.texts(css(".acts > li")) == [
    "Sunshine If instead… Fog",
    "The Abbess No other judge would have saved her.",
    "The little brother No other witness would have saved her.",
    "The grandmother No other advocate would have saved her.",
    "She bolts Nothing else that she could do would have saved her.",
  ]

  tab.click(css(".rescue"))
  wait_until_still()
  expect serial(tab) == "Trial 00021" and sky_of(tab) == :gold
  expect tab.texts(css(".changed del")) == ["Sunshine"]
}

test "a mercy that's three changes away shows all three, and leads back" {
  set_time_limit(120s)
  tab = open_window("/?trial=11268")
  tab.click(ask)
  expect tab.texts(css(".answer")) == ["No single change would have saved her."]
  expect tab.texts(css(".rescue")) == ["Go to the nearest mercy, 3 changes away"]
  tab.click(css(".rescue"))
  wait_until_still()
  expect serial(tab) == "Trial 00260"
  expect tab.has_text(css("article h2"), "She goes home")
  expect tab.texts(css(".changed h3")) == ["The Abbess", "The little brother", "Perrine herself"]
  expect tab.texts(css(".changed del")) == ["The Bailiff", "The baker’s wife", "The knight"]
  tab.click(back)
  wait_until_still()
  expect serial(tab) == "Trial 11268"
}

test "the window admits it when no single change would have helped" {
  set_time_limit(120s)
  tab = open_window("/?trial=63568")
  tab.click(ask)
  expect tab.texts(css(".answer")) == ["No single change would have saved her."]
  expect tab.has_text(css(".admission"), "All 45 of those trials")
  expect tab.texts(css(".rescue")) == ["Go to the nearest mercy, 2 changes away"]
  tab.click(css(".rescue"))
  wait_until_still()
  expect tab.has_text(css("article h2"), "She goes home") and tab.count(css(".changed")) == 2
  expect serial(tab) == "Trial 05568"
  expect tab.texts(css(".changed h3")) == ["The Abbess", "The tax collector"]
  expect tab.texts(css(".different h3")) == ["She eats the evidence"]
  tab.click(back)
  wait_until_still()
  expect serial(tab) == "Trial 63568"
}

test "the rescues keep to the filter and follow it, and those that it hides aren't denied" {
  set_time_limit(120s)
  tab = open_window("/?trial=93002")
  toggle_picks(tab, :antic, ["She falls asleep", "She kneels", "She bolts"])
  tab.click(ask)
  expect tab.texts(css(".rescue")) == ["Fog", "She kneels", "She falls asleep"]
  expect tab.texts(css(".answer"))
    == ["Any one of these 3 changes would have sent her home. The filter hides 2 more."]
  expect tab.texts(css(".pick")) == ["She falls asleep", "She kneels", "She bolts"]

  toggle_picks(tab, :antic, ["She has piglets"])
  expect tab.texts(css(".rescue")) == ["Fog", "She kneels", "She falls asleep", "She has piglets"]

  toggle_picks(tab, :antic, ["She falls asleep", "She kneels", "She bolts"])
  expect tab.texts(css(".answer"))
    == ["This change would have sent her home. The filter hides 4 more."]
  expect tab.texts(css(".acts > li")) == [
    "Sunshine Other weather would have saved her, but only in the dimmed glass.",
    "The Elder No other judge would have saved her.",
    "The priest No other witness would have saved her.",
    "The friar No other advocate would have saved her.",
    "She bolts If instead… She has piglets",
  ]

  tab.click("Light it all")
  expect tab.texts(css(".rescue"))
    == ["Fog", "She kneels", "She falls asleep", "She nuzzles Perrine", "She has piglets"]
  expect tab.texts(css(".answer")) == ["Any one of these 5 changes would have sent her home."]
}

test "each column says so when its only rescues are in the dimmed glass" {
  set_time_limit(120s)
  tab = open_window("/?trial=00321")
  tab.click(ask)
  expect tab.texts(css(".rescue"))
    == ["Rain", "Snow", "The Elder", "The forester", "Perrine herself", "She bolts"]
  toggle_picks(tab, :weather, ["Rain"])
  expect tab.texts(css(".answer"))
    == ["This change would have sent her home. The filter hides 5 more."]
  expect tab.texts(css(".rescue")) == ["Rain"]
  expect tab.texts(css(".acts .aside")) == [
    "If instead…",
    "Another judge would have saved her, but only in the dimmed glass.",
    "Another witness would have saved her, but only in the dimmed glass.",
    "Another advocate would have saved her, but only in the dimmed glass.",
    "She could have saved herself, but only in the dimmed glass.",
  ]
}

test "a rescue that's filtered out during its glide still arrives, and is lit all the same" {
  set_time_limit(120s)
  tab = open_window("/?trial=63022")
  toggle_picks(tab, :judge, ["The Inquisitor", "The Abbess", "The Duchess"])
  tab.click(ask)
  expect tab.texts(css(".rescue")) == ["The Abbess", "The Duchess", "The mill boy"]
  tab.click(css(".rescue", text: "The Duchess"))
  wait(250ms)
  tab.click("Remove The Duchess")
  expect tab.count(css("article")) == 0
  wait_until_still()
  expect serial(tab) == "Trial 73022" and sky_of(tab) == :gold
  expect tab.texts(css(".changed :is(h3, del)")) == ["The Duchess", "The Inquisitor"]
  expect tab.is_visible(back)
}

test "a rescue is judged by its own choices, and going back ignores the filter" {
  set_time_limit(120s)
  tab = open_window("/?trial=00001")
  toggle_picks(tab, :weather, ["Fog"])
  tab.click(ask)
  expect tab.texts(css(".answer")) == ["Just one change would have sent her home."]
  tab.click(css(".rescue", text: "Fog"))
  wait_until_still()
  expect serial(tab) == "Trial 00021"
  tab.click(back)
  wait_until_still()
  expect serial(tab) == "Trial 00001" and sky_of(tab) == :blue
  expect tab.texts(css(".pick")) == ["Fog"]
}

test "a filter that hides every rescue gets the blame, and a lit mercy is offered" {
  set_time_limit(120s)
  tab = open_window("/?trial=93002")
  tab.click(ask)
  toggle_picks(tab, :weather, ["Hail"])
  expect tab.texts(css(".admission > *")) == [
    "No single change in the lit glass would have saved her.",
    "The filter hides 5 changes that would have.",
    "Go to the nearest mercy in the lit glass, 3 changes away",
  ]

  tab.click(css(".rescue"))
  wait_until_still()
  expect serial(tab) == "Trial 03162" and sky_of(tab) == :gold
  expect tab.texts(css(".changed h3")) == ["Hail", "The Abbess", "She kneels"]
}

test "a filter that hides the only rescue counts it as one change" {
  set_time_limit(120s)
  tab = open_window("/?trial=00001")
  tab.click(ask)
  toggle_picks(tab, :weather, ["Hail"])
  expect tab.is_visible("The filter hides 1 change that would have.")
  tab.click("Go to the nearest mercy in the lit glass, 2 changes away")
  wait_until_still()
  expect tab.texts(css(".outcome > *")) == ["She goes home, 5 votes to 4", "Trial 00060"]
}

test "the nearest mercy keeps to the filter, and follows it while it's on offer" {
  set_time_limit(120s)
  (factor, label, end, changed) = each(
    (Factor.weather, "Hail", "05568", "The Abbess"),
    (Factor.judge, "The Inquisitor", "65548", "Great heat"),
  )
  tab = open_window("/?trial=63568")
  tab.click(ask)
  toggle_picks(tab, factor, [label])
  expect tab.texts(css(".answer")) == ["No single change would have saved her."]
  tab.click("Go to the nearest mercy in the lit glass, 2 changes away")
  wait_until_still()
  expect serial(tab) == "Trial {end}"
  expect tab.texts(css(".changed h3")) == [changed, "The tax collector"]
}

test "a filter that lights no acquittal has no mercy to offer" {
  set_time_limit(120s)
  tab = open_window("/?trial=63568")
  tab.click(ask)
  toggle_picks(tab, :weather, ["Hail"])
  toggle_picks(tab, :judge, ["The Inquisitor"])
  toggle_picks(tab, :witness, ["The priest"])
  expect tab.texts(css(".count")) == ["She goes home in 0 of 100 trials"]
  expect tab.count(css(".rescue")) == 0
  expect tab.texts(css(".no-mercy")) == ["She is banished in every trial that the filter lights."]
  tab.click("Light it all")
  expect tab.texts(css(".rescue")) == ["Go to the nearest mercy, 2 changes away"]
  expect tab.count(css(".no-mercy")) == 0
}
