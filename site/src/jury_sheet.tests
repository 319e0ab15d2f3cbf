import test_tabs { css }
import ./helpers { open_window }

with test_tabs

// This is the trial that court/hearing.tests works out by hand.
test "the jurors' hearts can be seen at the vote, and at dawn" {
  tab = open_window("/?trial=92417")
  tab.click("Their hearts")
  expect tab.texts(css("dialog li:nth-child(4) .feeling"))
    == ["hunger 1", "grudge 2", "affection 7"]
  expect tab.texts(css(".vote")).join(" ") == "For banishment" + " For mercy".repeat(8)

  // Escape closes the sheet, and leaves the story open.
  tab.press("escape")
  expect tab.count(css("dialog")) == 0 and tab.count(css("article")) == 1

  tab.click("Meet the jury")
  expect tab.texts(css("dialog li:nth-child(4) .feeling"))
    == ["hunger 2", "grudge 3", "affection 3"]
  expect tab.texts(css("dialog .merciful h3")) == ["Ysabeau the midwife"]
}
