import test_tabs { css, open_tab }
import ./fixtures { large_sheet }
import ./steps { open_small, open_with }

with test_tabs

test "every screen fits a phone" {
  tab = open_tab("/")
  tab.resize(390, 800)
  for screen in Screen.all {
    tab.click(screen.label)
    expect not tab.overflows_horizontally(css("html"))
  }
}

test "no column is cut off on a small laptop" {
  tab = open_tab("/")
  tab.resize(1280, 800)
  expect not tab.overflows_horizontally(css(".rations"))
  tab.click("Loading lists")
  expect not tab.overflows_horizontally(css(".paper:first-of-type :has(> table)"))
}

test "a district's printouts have every row" {
  set_time_limit(120s)
  tab = open_with(large_sheet())
  tab.click("Loading lists")
  expect tab.count(css(".signature")) == 120 and tab.count(css(".total")) == 4
  tab.click("Shortfalls")
  expect tab.count(css("tbody tr")) == 121
}

test "clicking and typing at random doesn't break the page" {
  set_time_limit(120s)
  open_small().run_random_steps(80)
}
