import test_tabs { BrowserTab, css, open_blank_tab, wait }
import ./example { example_sheet }
import ./fixtures { march }
import ./steps { enter, maize, open_with }

with test_tabs

// What the ration sheet, each loading list and the shortfalls say of the count's age.
fn ages(tab: BrowserTab) -> List<Text> {
  var said = List<Text>()
  for screen in ["Ration sheet", "Shortfalls", "Loading lists"] {
    tab.click(screen)
    tab.set_printing(true)
    said += tab.texts(css(".count-age"))
    tab.set_printing(false)
  }

  said
}

fn passed_stops(tab: BrowserTab) -> List<Text> {
  tab.texts(css("tr:has(td:nth-child(2) .caution) td:first-child b"))
}

test "two days on, every page says so, and the stops that have gone are marked" {
  set_time_limit(240s)
  tab = open_with(example_sheet(march(1)))
  expect ages(tab) == [] and passed_stops(tab) == []

  wait(48h)
  if each(false, true) { tab.reload() }
  expect ages(tab) == List.filled(5, "The count was 2 days ago")
  expect passed_stops(tab)
    == ["Guara-Guara school", "Búzi town market", "Bandua church", "Estaquinha mission"]
  expect tab.texts(css("td:has(.caution)"))[0] == "Mar 1 Passed"
  tab.click("Ration sheet")
  expect maize(tab) == "46, 12, 0, 29, 14, 6, 3"
}

test "a count of 4 March is 3 days ahead" {
  tab = open_with(example_sheet(march(1)))
  enter(tab, "Stock counted on", "2027-03-04")
  expect ages(tab) == List.filled(5, "The count is 3 days ahead") and passed_stops(tab) == []
}
