import test_tabs { css }
import ./helpers { open_window, wait_until_still }

expect parse_trial("00042") == Trial.numbered(42)
expect parse_trial("100000") is none
expect parse_trial("-1") is none

test "the open trial survives a reload, until it's closed" with test_tabs {
  set_time_limit(120s)
  tab = open_window("/?trial=pig")
  expect tab.count(css("article")) == 0
  tab.press_in(css("canvas"), "enter")
  wait_until_still()
  serial = tab.texts(css(".serial"))[0]
  expect tab.address() == serial.replace("Trial ", "/?trial=")
  tab.reload()
  expect tab.texts(css(".serial")) == [serial]
  tab.click("Back to the whole window")
  wait_until_still()
  expect tab.address() == "/"
}
