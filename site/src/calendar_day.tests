import test_tabs { BrowserTab, css, open_blank_tab, wait }
import time { Date }
import ./example { example_sheet }
import ./fixtures { example_maize, march, small_sheet }
import ./sheet { Sheet, Shelter }
import ./steps { cells_under, enter, open_with, store_sheet }

with test_tabs

// What the ration sheet, each loading list and the shortfalls say of the count's age.
fn ages(tab: BrowserTab) -> List<Text> {
  var said = List<Text>()
  for screen in ["Ration sheet", "Shortfalls", "Loading lists"] {
    tab.click(screen)
    tab.set_printing(true)
    said += tab.texts(css(".count-age"))
    tab.set_printing(false)
  }

  said
}

fn passed_stops(tab: BrowserTab) -> List<Text> {
  tab.texts(css("tr:has(td:nth-child(2) .caution) td:first-child b"))
}

test "two days on, every page says so, and the stops that have gone are marked" {
  set_time_limit(240s)
  tab = open_with(example_sheet(march(1)))
  expect ages(tab) == [] and passed_stops(tab) == []

  wait(48h)
  if each(false, true) { tab.reload() }
  expect ages(tab) == List.filled(5, "The count was 2 days ago")
  expect passed_stops(tab)
    == ["Guara-Guara school", "Búzi town market", "Bandua church", "Estaquinha mission"]
  expect tab.texts(css("td:has(.caution)"))[0] == "Mar 1 Passed"
  tab.click("Ration sheet")
  expect cells_under(tab, :maize_send) == example_maize
}

test "a count of 4 March is 3 days ahead" {
  tab = open_with(example_sheet(march(1)))
  enter(tab, "Stock counted on", "2027-03-04")
  expect ages(tab) == List.filled(5, "The count is 3 days ahead") and passed_stops(tab) == []
}

const stop_days = [-1, 0, 1, 2, 3]

// It has one list, with a stop on each of those days after the count.
fn sheet_counted_on(counted_on: Date) -> Sheet {
  var sheet = Sheet { ..small_sheet(), counted_on }
  sheet.shelters = stop_days.map(days => Shelter {
    ..sheet.shelters[0],
    id: days,
    name: "{days}",
    reachable_on: counted_on.plus_days(days),
  })

  sheet
}

fn expect_age(tab: BrowserTab, days: Int) {
  sentence = match days {
    1 => "The count was 1 day ago"
    -1 => "The count is 1 day ahead"
    else => if days > 0 {
      "The count was {days} days ago"
    } else {
      "The count is {-days} days ahead"
    }
  }

  expect ages(tab) == List.filled(if days == 0 { 0 } else { 3 }, sentence)

  // A day before the count is listed as the day of the count.
  expect passed_stops(tab) == stop_days.filter(stop => max(0, stop) < days).map(stop => "{stop}")
}

// The clock starts at 09:00 UTC on 1 March, so these wait until just before her own midnight.
test "the age and the passed stops follow her own calendar, and no figure does" {
  set_time_limit(240s)
  (zone, evening) = each(("Africa/Maputo", 13h - 30s), ("America/Lima", 20h - 30s))
  tab = open_blank_tab()
  tab.set_time_zone(zone)
  tab.visit("/")
  store_sheet(tab, sheet_counted_on(march(1)))
  figures = tab.texts(css(".rations td, .supply-card"))

  wait(evening)
  expect_age(tab, 0)
  wait(35s)
  expect_age(tab, 1)
  tab.click("Ration sheet")
  expect tab.texts(css(".rations td, .supply-card")) == figures

  for days in [-400, -1, 0, 2, 3, 7, 366] {
    counted_on = march(2).plus_days(-days) else panic("that's a day")
    store_sheet(tab, sheet_counted_on(counted_on))
    expect_age(tab, days)
  }
}
