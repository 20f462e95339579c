import random
import test_tabs { css }
import ./fixtures { march }
import ./steps { cells_under, enter, open_example, open_small, press_keys, saved_sheet }

with test_tabs

test "a shorter target needs fewer packs" {
  tab = open_small()
  enter(tab, "Days to cover", "5")
  expect cells_under(tab, :maize_send) == ["3", "2", "2"]
}

test "the number assumed for an uncounted shelter can change, but not to nobody" {
  tab = open_small()
  enter(tab, "People to assume if unknown", "0")
  expect cells_under(tab, :oil_cover)[2] == "12.0 → 12.0"
  enter(tab, "People to assume if unknown", "200")

  // The clinic now wants oil too, but more urgent packs have filled its boat.
  expect cells_under(tab, :oil_cover)[2] == "6.0 → 6.0"
}

test "a later count brings the deliveries closer, and Undo puts its field back" {
  tab = open_small()
  enter(tab, "Stock counted on", "2027-03-04")
  expect cells_under(tab, :maize_send) == ["4", "3", "5"]
  tab.click("Undo")
  expect tab.value("Stock counted on") == "2027-03-01"
}

test "the day of the count is also shown with its month in words" {
  tab = open_example("pt-MZ")
  expect tab.texts(css(".count-date output")) == ["March 1, 2027"]
  enter(tab, "Stock counted on", "2027-02-03")
  expect tab.texts(css(".count-date output")) == ["February 3, 2027"]
}

test "a count that's typed as 30 February changes nothing, and the page says so" {
  tab = open_small()
  tab.focus("Stock counted on")
  press_keys(tab, "0230")
  tab.click("Days to cover")
  expect saved_sheet(tab).counted_on == march(1) and tab.value("Stock counted on") == "2027-03-01"
  expect tab.is_visible(
    "Not changed. “Stock counted on” needs a real date, with a four-digit year."
  )
}

test "a count that's typed a key at a time is one edit if it's a date, and none if it isn't" {
  set_time_limit(240s)
  tab = open_small()
  var rng = random.new(1)
  for _ in 0..10 {
    (year, month, day) = ([2027, 2028, 27][rng.below(3)], 2 + 2 * rng.below(3), 29 + rng.below(3))
    tab.focus("Stock counted on")
    press_keys(tab, "{month.zero_pad(2)}{day}{year}")
    tab.click("Days to cover")
    if year != 27 and time.Date.of(year, month, day) is some(date) {
      expect saved_sheet(tab).counted_on == date
      tab.click("Undo")
    }

    expect saved_sheet(tab).counted_on == march(1) and tab.is_disabled("Undo")
  }
}

// A test can't open the browser's calendar, so this sends the events that a pick would.
test "a count that's picked from the calendar is kept at once" {
  tab = open_small()
  tab.type("Stock counted on", "2027-03-04")
  for event in ["pointerdown", "change"] { tab.fire_event("Stock counted on", event) }
  expect saved_sheet(tab).counted_on == march(4)
}
