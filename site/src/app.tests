import test_tabs { css, open_tab }
import time { Date }
import ./fixtures { large_sheet, school, small_sheet }
import ./sheet { Sheet, Shelter, Terms }
import ./steps { cell, cells_under, enter, open_small, open_with, overtype, saved_sheet }
import ./supplies { BySupply, Supply, by_supply }

with test_tabs

test "every screen fits a phone" {
  tab = open_tab("/")
  tab.resize(390, 800)
  for screen in Screen.all {
    tab.click(screen.label)
    expect not tab.overflows_horizontally(css("html"))
  }
}

test "no column is cut off on a small laptop" {
  tab = open_tab("/")
  tab.resize(1280, 800)
  expect not tab.overflows_horizontally(css(".rations"))
  tab.click("Loading lists")
  expect not tab.overflows_horizontally(css(".paper:first-of-type :has(> table)"))
}

test "a district's printouts have every row" {
  set_time_limit(120s)
  tab = open_with(large_sheet())
  tab.click("Loading lists")
  expect tab.count(css(".signature")) == 120 and tab.count(css(".total")) == 4
  tab.click("Shortfalls")
  expect tab.count(css(".shortfalls tbody tr")) == 121 and tab.count(css(".missing tbody tr")) == 81
}

test "clicking and typing at random doesn't break the page" {
  set_time_limit(120s)
  open_small().run_random_steps(80)
}

// No proof covers the arithmetic in the views.
test "every screen can be drawn with the largest and smallest figures and dates" {
  set_time_limit(120s)
  (first_day, last_day) =
    (Date { year: 0, month: 1, day: 1 }, Date { year: 9999, month: 12, day: 31 })
  var sheet = small_sheet()
  sheet.counted_on = each(first_day, last_day)
  sheet.target_days = 90
  sheet.terms.maize = Terms { warehouse: 1000, ration: 5000, pack: 1000 }
  sheet.terms.soap = Terms { warehouse: 100_000, ration: 0.1, pack: 0.1 }
  sheet.boats[0].limit = 1_000_000
  sheet.shelters = List.filled_by(4, id => Shelter {
    id,
    name: "Camp {id}",
    people: if id < 2 { 1 } else { 100_000 },
    reachable_on: if id % 2 == 0 { first_day } else { last_day },
    boat_id: 7,
    stock: BySupply { maize: 0, beans: 0.01, oil: 1_000_000, soap: 1_000_000 },
    typed: BySupply { maize: 240, beans: none, oil: none, soap: 25_000 },
  })

  tab = open_with(sheet)
  for row in 0..4 {
    tab.click(cell(row, :name))
    expect tab.texts(css(".detail h3")) == ["Camp {row}"]
  }

  for (screen, figure) in [
    (Screen.replay, "Pack 3 of 3"),
    (Screen.loading, "Load 970,075 kg."),
    (Screen.shortfalls, "To last 90 days"),
  ] {
    tab.click(screen.label)
    expect tab.has_text(css("main"), figure)
  }
}

test "every screen says so when the sheet is empty" {
  tab = open_with(Sheet { ..small_sheet(), shelters: [], boats: [] })
  for (screen, sentence) in [
    (Screen.replay, "No packs have been shared on this sheet."),
    (Screen.loading, "There's nothing to load."),
    (Screen.shortfalls, "There are no shelters on this sheet yet."),
  ] {
    tab.click(screen.label)
    expect tab.has_text(css("main"), sentence)
  }
}

test "after one visit, a reload with no signal opens the sheet and every screen" {
  tab = open_tab("/")
  overtype(tab, school, :people, "1200")
  tab.set_network(:offline)
  tab.reload()
  expect cells_under(tab, :maize_send) == ["60", "5", "0", "25", "11", "6", "3"]
  for (screen, words) in [
    (Screen.replay, "Play"),
    (Screen.shortfalls, "Remaining shortfalls"),
    (Screen.loading, "Load 3,986 kg. The limit is 4,000 kg."),
  ] {
    tab.click(screen.label)
    expect tab.is_visible(words)
  }
}

test "every field shows the longest figure that it takes, at any width" {
  set_time_limit(240s)
  tab = open_small()

  // A field goes on showing the commas that were typed in it.
  enter(tab, "Days to cover", "90")
  enter(tab, "People to assume if unknown", "100,000")
  enter(tab, "Limit of Heron", "1,000,000.00")
  for supply in Supply.all {
    enter(tab, "{supply.label} in each {supply.pack}", "1,000.00")
    enter(tab, "{supply.label} in the warehouse", "100,000")
    enter(tab, "{supply.label} daily ration", "5,000.0")
  }

  expect saved_sheet(tab).terms
    == by_supply(_ => Terms { warehouse: 100_000, ration: 5000, pack: 1000 })

  // These are phones and laptops, and each side of each change of layout.
  for width in [320, 360, 390, 608, 609, 768, 1024, 1120, 1121, 1200, 1265, 1280, 1366, 1920] {
    tab.resize(width, 800)
    parts = [
      ".supply-card input",
      ".assumptions input",
      ".boat [inputmode]",
      ".supply-card, .terms .input",
      "html",
    ]
    expect (width, parts.filter(part => tab.overflows_horizontally(css(part)))) == (width, [])
  }
}

// A table that's wider than the paper loses its last columns.
test "large totals and every warning fit across a sheet of A4" {
  set_time_limit(120s)
  var sheet = Sheet { ..small_sheet(), counted_on: Date { year: 2027, month: 2, day: 24 } }
  sheet.shelters[0].people = 0
  sheet.shelters[0].reachable_on = sheet.counted_on
  sheet.shelters[0].typed.maize = 1
  sheet.shelters[1].people = 100_000
  sheet.shelters[1].name = "Nhamatanda mission"
  tab = open_with(sheet)
  tab.resize(688, 1000)
  for screen in [Screen.loading, Screen.shortfalls] {
    tab.click(screen.label)
    tab.set_printing(true)
    expect tab.bounding_boxes(css(".paper table")).all(table => table.width <= 688.0)
    tab.set_printing(false)
  }
}
