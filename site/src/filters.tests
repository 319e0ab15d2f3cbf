import test_tabs { BrowserTab, css, role }
import ./court/hearing { hold }
import ./court/trial { Trial }
import ./helpers { glow_at, open_window, pinch, pixel_over, serial, toggle_picks, wait_until_still }

with test_tabs

// These figures were counted by a separate script, from a printout of every trial's votes.
test "the count and the shares follow the filter" {
  tab = open_window()
  expect tab.texts(css(".count")) == ["She goes home in 13,137 of 100,000 trials"]
  expect tab.texts(css(".share")).join(" ") == "11% 31% 16% 6% 10% 8% 3% 12% 15% 20%"
  toggle_picks(tab, :weather, ["Rain"])
  expect tab.texts(css(".count")) == ["She goes home in 3,102 of 10,000 trials"]
  toggle_picks(tab, :weather, ["Hail"])
  expect tab.texts(css(".count")) == ["She goes home in 3,437 of 20,000 trials"]
  tab.click("Remove Hail")
  toggle_picks(tab, :antic, ["She falls asleep"])
  expect tab.texts(css(".count")) == ["She goes home in 608 of 1,000 trials"]
  expect tab.texts(css(".share")).join(" ") == "1% 33% 15% 61% 61% 8% 16% 38% 48% 29%"
  tab.click("Light it all")
  expect tab.texts(css(".count")) == ["She goes home in 13,137 of 100,000 trials"]
}

test "a little hope is never shown as none" {
  set_time_limit(120s)
  tab = open_window()
  toggle_picks(tab, :antic, ["She bolts"])
  tab.click(role(:tab, "Weather"))
  expect tab.texts(css(".share")).join(" ") == "0% 1% 56% 0% <1% <1% <1% 1% 2% <1%"
}

// The bars for "rain or hail, and asleep", found by holding the trials one by one.
fn shares_in_a_wet_nap(factor: Factor) -> List<F64> {
  var held = [0.0; 10], won = [0.0; 10]
  for number in 0..100_000 {
    trial = Trial.numbered(number)
    if factor != :weather and trial.weather is not :rain | :hail { continue }
    if factor != :antic and trial.antic is not :sleeps { continue }
    held[trial.choice(factor)] += 1.0
    if hold(trial).acquits() { won[trial.choice(factor)] += 1.0 }
  }

  List.filled_by(10, choice => won[choice] / held[choice])
}

test "each bar is as long as its share, given the other factors' picks" {
  set_time_limit(120s)
  tab = open_window()
  tab.click("A wet nap")
  toggle_picks(tab, :weather, ["Hail"])
  for factor in Factor.all {
    tab.click(role(:tab, factor.label))
    wait_until_still()
    for choice, share in shares_in_a_wet_nap(factor) {
      row = ".choice:nth-of-type({choice + 1})"
      expect tab.texts(css("{row} .name")) == [factor.label_of(choice)]
      (track, gold) = (css("{row} .bar"), css("{row} .bar span"))
      length = if tab.is_visible(gold) { tab.bounding_box(gold).width } else { 0.0 }
      expect tab.bounding_box(track).width > 50.0
      expect length.is_near(share * tab.bounding_box(track).width, 0.05)
    }

    picked: List<Text> = match factor {
      :weather => ["Rain", "Hail"]
      :antic => ["She falls asleep"]
      else => []
    }

    expect tab.texts(css(".choice[aria-pressed=true] .name")) == picked
  }
}

test "five picks leave one trial, which is the one that's heard" {
  set_time_limit(120s)
  tab = open_window()
  for factor in Factor.all {
    toggle_picks(tab, factor, [Trial.numbered(92_417).label(factor)])
  }

  expect tab.texts(css(".count")) == ["She goes home in 1 of 1 trial"]
  tab.click("Hear a trial")
  wait_until_still()
  expect serial(tab) == "Trial 92417"
}

test "a filter dims the other glass, and leaves its own alight" {
  set_time_limit(120s)
  tab = open_window()
  (pixel, trial) = pixel_over(tab, true)
  pinch(tab, pixel, each(7.0, 12.0))  // One view is made of tiles, and the other isn't.
  toggle_picks(tab, :weather, [Factor.weather.label_of((trial.choice(:weather) + 1) % 10)])
  wait_until_still()
  expect glow_at(tab, pixel) == :dark
  toggle_picks(tab, :weather, [trial.weather.label])
  wait_until_still()
  expect glow_at(tab, pixel) == :gold
}

test "a vein sets the filter and gives its cause, and is recognized when it's found by hand" {
  tab = open_window()
  toggle_picks(tab, :judge, ["The Bishop"])
  tab.click("A wet nap")
  expect tab.texts(css(".pick")) == ["Rain", "She falls asleep"]
  expect tab.texts(css(".count")) == ["She goes home in 608 of 1,000 trials"]
  tab.click("A wet nap")
  expect tab.count(css(".pick")) == 0 and not tab.has_text(css(".cause"), "Rain eases")
  toggle_picks(tab, :antic, ["She falls asleep"])
  toggle_picks(tab, :weather, ["Rain"])
  expect tab.has_text(css(".cause"), "Rain eases")
}

test "a vein and its cause give way once another pick is added" {
  set_time_limit(120s)
  tab = open_window()
  tab.click(role(:tab, "Judge"))
  expect tab.texts(css(".picks")) == ["Each judge has one great petal."]

  tab.click("Hot soup")
  expect tab.texts(css(".count")) == ["She goes home in 973 of 2,000 trials"]
  expect tab.texts(css(".veins [aria-pressed=true]")) == ["Hot soup"]
  expect tab.has_text(css(".cause"), "In the cold, the Abbess feeds the jury first.")

  toggle_picks(tab, :weather, ["Hail"])
  expect tab.texts(css(".count")) == ["She goes home in 1,158 of 3,000 trials"]
  expect tab.count(css(".veins [aria-pressed=true]")) == 0
  expect tab.texts(css(".cause"))
    == ["Every streak of gold has a cause. Here are six, and the rest are yours to find."]
}
