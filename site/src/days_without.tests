// What the page says of the days between the end of a shelter's stock and its delivery.
import test_tabs { css }
import time
import ./drawn { drawn_sheets }
import ./fixtures { camp, clinic, ridge_sheet }
import ./plan { Plan }
import ./sheet { Sheet, Shelter }
import ./supplies { Supply }
import ./steps { Heading, cell, cells_under, open_example, open_with, overtype, store_sheet }

with test_tabs

test "eight days without maize are seven sacks missing, and the cover isn't green" {
  tab = open_with(ridge_sheet())
  expect cells_under(tab, :maize_send) == ["1"] and cells_under(tab, :maize_cover) == ["1.0 → 10.2"]
  expect tab.texts(css(".supply-card .badge"))
    == ["7 sacks missing", "None short", "None short", "None short"]
  expect tab.texts(css(".cover-days b.covered")) == ["10.0", "10.0", "10.0"]
}

test "nor is it green in the playback" {
  tab = open_with(ridge_sheet())
  tab.click("Pack by pack")
  expect tab.texts(css(".cover-days b")) == ["10.2", "10.0", "10.0", "10.0"]
  expect tab.texts(css(".cover-days b.covered")) == ["10.0", "10.0", "10.0"]
}

test "the camp's oil isn't green if it ends before the boat, and the cards keep their height" {
  tab = open_example("en-US")
  overtype(tab, clinic, :delivery, "2/3/2027")
  before = tab.bounding_box("Add shelter")
  expect not tab.has_text(css(".supply-cards"), "missing")
  overtype(tab, clinic, :delivery, "4/3/2027")
  overtype(tab, camp, :delivery, "6/3/2027")
  expect cells_under(tab, :oil_cover)[camp] == "3.2 → 16.5"
  expect tab.count("{cell(camp, :oil_cover)} b.covered") == 0
  expect tab.texts(css(".supply-card.oil .badge")) == ["1 carton missing", "2 cartons short"]
  expect tab.bounding_box("Add shelter") == before
}

// Hands out the rations a day at a time, with none of the page's arithmetic.
fn goes_without(sheet: Sheet, shelter: Shelter, supply: Supply, packs: Int) -> Bool {
  terms = sheet.terms.at(supply)
  var store = shelter.stock.at(supply).units * 100
  for day in 0..sheet.target_days {
    if shelter.reachable_on is some(date)
        and max(0, time.days_between(sheet.counted_on, date)) == day {
      store += packs * terms.pack.units * 100
    }

    store -= (shelter.people else sheet.assumed_people) * terms.ration.units
    if store < 0 { return true }
  }

  false
}

// Every other one has plenty, so that the wait for a boat is often all that's wrong.
fn sheets_to_show() -> List<Sheet> {
  var sheets = drawn_sheets(7, 24)
  for at, edit sheet in sheets {
    for edit shelter in sheet.shelters { shelter.name = "Camp {shelter.id}" }
    if at % 2 == 0 {
      for supply in Supply.all { sheet.terms.at(supply).warehouse = 2000 }
      for edit boat in sheet.boats { boat.limit = 1_000_000 }
    }
  }

  sheets.filter(sheet => not sheet.shelters.is_empty() and plan.conflict_in(sheet) is none)
}

test "the cover, the cards and the shortfalls show a lack just where someone goes without" {
  set_time_limit(240s)
  tab = open_with(ridge_sheet())
  for sheet in sheets_to_show() {
    shares = Plan(sheet)
    store_sheet(tab, sheet)
    tab.click("Shortfalls")
    printed = tab.texts(css("tbody td")).chunks(5).map(row => copy row)
    tab.click("Ration sheet")

    for column, supply in Supply.all {
      var is_lacking = false
      for at, shelter in sheet.shelters {
        line = shares.line(at, supply)
        lacks = goes_without(sheet, shelter, supply, line.packs)
        cover = cell(at, Heading.all[Int(Heading.maize_cover) + 3 * column])
        is_green = tab.count("{cover} b.covered") == 1
        is_asked_for =
          printed.any(row => row[0].starts_with(shelter.name) and row[column + 1] != "–")
        expect (shelter.name, supply, is_asked_for) == (shelter.name, supply, lacks)
        expect is_green == (line.need.is_used() and not lacks)
        is_lacking = is_lacking or lacks
      }

      expect tab.has_text(css(".supply-card.{supply.name}"), "None short") == not is_lacking
    }
  }
}
