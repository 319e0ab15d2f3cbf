import test_tabs { BrowserTab, css }
import ./helpers { open_window }

with test_tabs

// This is the trial that court/hearing.tests works out by hand.
test "the jurors' hearts can be seen at the vote, and at dawn" {
  tab = open_window("/?trial=92417")
  tab.click("Their hearts")
  expect tab.texts(css("dialog li:nth-child(4) .feeling"))
    == ["hunger 1", "grudge 2", "affection 7 +2"]
  expect tab.texts(css(".vote")).join(" ") == "For banishment" + " For mercy".repeat(8)

  // Escape closes the sheet, and leaves the story open.
  tab.press("escape")
  expect tab.count(css("dialog")) == 0 and tab.count(css("article")) == 1

  tab.click("Meet the jury")
  expect tab.texts(css("dialog li:nth-child(4) .feeling"))
    == ["hunger 2", "grudge 3", "affection 3"]
  expect tab.texts(css("dialog .merciful h3")) == ["Ysabeau the midwife"]
}

fn show(tab: BrowserTab, moment: Str) { tab.click(css("dialog [role=tab]", text: moment)) }

fn room(tab: BrowserTab) -> Text { tab.texts(css(".totals span, .mood")).join(", ") }

fn feelings_of(tab: BrowserTab, juror: Juror) -> List<Text> {
  tab.texts(css("dialog li:nth-child({Int(juror) + 1}) .feeling"))
}

test "each of the six moments has the room's totals and its mood" {
  set_time_limit(120s)
  tab = open_window("/?trial=60448")
  tab.click("Their hearts")
  expect tab.texts(css("dialog [role=tab]")) == [
    "Dawn", "Great heat", "The Inquisitor", "The little brother", "The knight", "She falls asleep",
  ]
  expect tab.has_text(
    css("dialog"),
    "change what comes of the advocate’s speech and the pig’s antic",
  )

  show(tab, "Dawn")
  expect room(tab) == "The room’s mood is affection, hunger 20, grudge 23, affection 28"
  expect tab.count(css(".feeling em")) == 0

  show(tab, "The knight")
  expect room(tab) == "The room’s mood is grudge, hunger 20, grudge 43, affection 34"
  expect tab.texts(css(".feeling.grudge em")).join("") == "−2".repeat(9)
  expect tab.count(css(".feeling em")) == 9

  tab.visit("/?trial=00055")
  tab.click("Their hearts")
  expect room(tab) == "The room’s mood is grudge, hunger 23, grudge 32, affection 32"
}

test "a moment shows how far each feeling really moved, and who would then vote for her" {
  set_time_limit(120s)
  tab = open_window("/?trial=00310")
  tab.click("Their hearts")
  expect feelings_of(tab, :odo) == ["hunger 0", "grudge 1 −3", "affection 2"]
  expect feelings_of(tab, :jehanne)[1] == "grudge 0 −2"
  expect feelings_of(tab, :raoul)[1] == "grudge 0 −1"
  expect tab.count(css("dialog .merciful")) == 9

  show(tab, "Perrine herself")
  expect tab.texts(css(".vote")).join(" ") == "For banishment" + " For mercy".repeat(8)
}

test "the arrows go through the moments, and the sheet always opens at the vote" {
  set_time_limit(120s)
  tab = open_window("/?trial=00310")
  tab.press_in("Their hearts", "enter")
  tab.press("tab")
  for when in [
    "after the advocate", "after the witness", "after the judge", "after the weather", "at dawn",
  ] {
    tab.press("left")
    expect tab.texts(css("dialog h2")) == ["The jury {when}"]
  }

  tab.press("escape")
  expect tab.is_focused("Their hearts")
  tab.press("enter")
  expect tab.texts(css("dialog :is(h2, [aria-selected=true])"))
    == ["The jury at the vote", "She digs"]
}

test "on a phone, one villager can be followed through the moments without scrolling back" {
  set_time_limit(120s)
  tab = open_window("/?trial=60448")
  tab.resize(390, 800)
  tab.click("Their hearts")
  show(tab, "Dawn")
  ysabeau = css("dialog li:last-child")
  tab.hover(ysabeau)
  place = tab.bounding_box(ysabeau)
  for _ in 0..5 {
    tab.press("right")
    expect tab.bounding_box(ysabeau) == place and tab.bounding_box(css(":focus")).y > 0.0
  }

  expect tab.texts(css("dialog h2")) == ["The jury at the vote"]
}
