import test_tabs { css }
import ./helpers { open_window, serial, wait_until_still }

expect parse_trial("00042") == Trial.numbered(42)
expect parse_trial("100000") is none
expect parse_trial("-1") is none

test "the open trial survives a reload, until it's closed" with test_tabs {
  set_time_limit(120s)
  tab = open_window("/?trial=pig")
  expect tab.count(css("article")) == 0
  tab.press_in(css("canvas"), "enter")
  wait_until_still()
  opened = serial(tab) else panic("Enter opens a story")
  expect tab.address() == opened.replace("Trial ", "/?trial=")
  tab.reload()
  expect serial(tab) == opened
  tab.click("Back to the whole window")
  wait_until_still()
  expect tab.address() == "/"
}

test "an address needs no leading zeros, and opens nothing past the last trial" with test_tabs {
  set_time_limit(120s)
  tab = open_window("/?trial=42")
  expect tab.texts(css(".outcome > *")) == ["She is banished, 6 votes to 3", "Trial 00042"]
  tab.visit("/?trial=99999")
  expect tab.texts(css(".outcome > *")) == ["She is banished, 8 votes to 1", "Trial 99999"]
  tab.visit("/?trial=100000")
  expect tab.count(css("article")) == 0 and tab.has_text(css(".hint"), "Choose any shard.")
}
