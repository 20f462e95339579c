// What the grid shows, and what an edit or a paste does. entry_endings.tests has how an entry ends.
import test_tabs { css, open_tab }
import time { Date }
import ./example { example_sheet }
import ./fixtures { camp, large_sheet, march, ridge, school, small_sheet }
import ./sheet { Boat, Terms }
import ./supplies { Kg, Packs, Supply }
import ./steps {
  Heading, cell, cells_under, clear, open_small, open_with, overtype, paste_at, press_keys,
  saved_sheet, sort_button, sort_by, store_sheet,
}

with test_tabs

test "a first visit shows the example, with all its 110 sacks of maize shared" {
  tab = open_tab("/")
  expect cells_under(tab, :maize_send).sum(text => text.to_int() else 0) == 110
  expect cells_under(tab, :people)[camp] == "unknown"
}

test "typing the figure that was shared fixes it, and Delete frees it" {
  tab = open_tab("/")
  shared = cells_under(tab, :maize_send)
  overtype(tab, school, :maize_send, shared[school])
  expect cells_under(tab, :maize_send)[school] == "typed {shared[school]}"
  clear(tab, school, :maize_send)
  expect cells_under(tab, :maize_send) == shared
}

test "the grid shows the figures that were worked out by hand" {
  tab = open_small()
  expect cells_under(tab, :people) == ["100", "200", "unknown"]
  expect cells_under(tab, :delivery) == ["Mar 1", "Mar 2", "Mar 4"]
  expect cells_under(tab, :boat) == ["Heron", "Heron", "Egret"]
  expect cells_under(tab, :beans_stock) == ["25", "10", "15"]
  expect cells_under(tab, :maize_send) == ["5", "4", "3"]
  expect cells_under(tab, :beans_send) == ["0", "2", "1"]
  expect cells_under(tab, :oil_send) == ["0", "2", "0"]
  expect cells_under(tab, :soap_send) == ["2", "0", "1"]
  expect cells_under(tab, :maize_cover) == ["2.0 → 7.0", "4.0 → 6.0", "1.0 → 6.0"]
  expect cells_under(tab, :beans_cover) == ["5.0 → 5.0", "1.0 → 6.0", "3.0 → 8.0"]
  expect cells_under(tab, :oil_cover) == ["10.0 → 10.0", "5.0 → 10.0", "12.0 → 12.0"]
  expect cells_under(tab, :soap_cover) == ["0.0 → 10.0", "15.0 → 15.0", "5.0 → 10.0"]
}

test "a bar draws the stock, the gap and the delivery, and stops at the target" {
  set_time_limit(120s)
  tab = open_small()
  (place, widths) = each((7, [10, 20, 30]), (13, [100, 0, 0]))
  for i, part in ["on-hand", "gap", "delivered"] {
    style = tab.attribute(css("tr[aria-rowindex='4'] td:nth-child({place}) .{part}"), "style")
    expect style == "width: {widths[i]}%;"
  }
}

test "a typed allocation stays while the rest are shared again" {
  tab = open_small()
  overtype(tab, 0, :maize_send, "1")
  expect cells_under(tab, :maize_send) == ["typed 1", "7", "4"]
  overtype(tab, 1, :maize_stock, "1000")
  expect cells_under(tab, :maize_send) == ["typed 1", "0", "5"]
}

test "an allocation that's over a limit is refused, with the reason" {
  tab = open_small()
  overtype(tab, 0, :maize_send, "13")
  expect tab.is_visible(
    "Not changed. Typed maize would come to 13 sacks, with only 12 in the warehouse."
  )
  overtype(tab, 2, :maize_send, "7")
  expect tab.is_visible(
    "Not changed. Typed packs would put 350 kg on Egret, over a limit of 300 kg."
  )
  expect cells_under(tab, :maize_send) == ["5", "4", "3"]
}

test "an allocation has to be a whole number of packs" {
  set_time_limit(120s)
  tab = open_small()
  overtype(tab, 0, :maize_send, each("2.5", "-1", "two"))
  tab.press("escape")
  expect cells_under(tab, :maize_send) == ["5", "4", "3"]
}

test "a double click edits the row that it's on, though the grid runs off the screen" {
  tab = open_tab("/")
  tab.resize(1366, 620)
  overtype(tab, school, :people, "7")
  expect cells_under(tab, :people) == ["7", "310", "480", "420", "unknown", "150", "95"]
}

test "a click never moves a cell from under the pointer" {
  set_time_limit(120s)
  tab = open_with(if each(false, true) { large_sheet() } else { small_sheet() })
  tab.resize(1366, each(530, 768))
  for (row, heading) in [(0, Heading.delivery), (1, Heading.soap_send)] {
    before = tab.bounding_box(cell(row, heading))
    tab.click(cell(row, heading))
    expect tab.bounding_box(cell(row, heading)) == before
  }
}

test "a refusal is in sight on a short screen" {
  tab = open_tab("/")
  tab.resize(1366, 620)
  overtype(tab, school, :delivery, "3/13")
  news = tab.bounding_box(css(".grid-news"))
  expect news.width > 0.0 and news.y + news.height <= 620.0
}

test "a shelter can't lose its boat while packs are typed for it" {
  tab = open_small()
  overtype(tab, 0, :maize_send, "2")
  clear(tab, 0, :boat)
  expect tab.is_visible("Not changed. Typed packs for School need a boat and a delivery day.")
  expect cells_under(tab, :boat)[0] == "Heron"
}

test "a cleared population is unknown, and only a typed 0 is empty" {
  tab = open_small()
  clear(tab, 0, :people)
  expect (cells_under(tab, :people)[0], cells_under(tab, :maize_send)[0]) == ("unknown", "5")
  overtype(tab, 0, :people, "0")
  expect (cells_under(tab, :maize_send)[0], cells_under(tab, :maize_cover)[0])
    == ("0", "not needed")
}

test "a day and a boat can be changed" {
  tab = open_small()
  overtype(tab, 2, :delivery, "2027-03-11")
  expect cells_under(tab, :maize_send) == ["6", "6", "0"]
  overtype(tab, 0, :boat, "Egret")
  expect cells_under(tab, :boat) == ["Egret", "Heron", "Egret"]
  expect cells_under(tab, :maize_send) == ["5", "7", "0"]
}

test "a paste is taken whole or not at all" {
  tab = open_small()
  tab.click(cell(0, :maize_send))
  tab.paste(css("[role=grid]"), "9\n9")
  expect not tab.is_visible("Changed 2 cells")
  expect cells_under(tab, :maize_send) == ["5", "4", "3"]
  tab.paste(css("[role=grid]"), "9\n1")
  expect tab.is_visible("Changed 2 cells")
  expect cells_under(tab, :maize_send) == ["typed 9", "typed 1", "2"]
}

test "an edit to a sorted grid goes to the shelter in that row" {
  tab = open_small()
  sort_by(tab, :name)
  overtype(tab, 2, :maize_send, "1")
  expect cells_under(tab, :name) == ["Church", "Clinic", "School"]
  expect cells_under(tab, :maize_send) == ["7", "4", "typed 1"]
}

test "a new shelter is uncounted, and its name is ready to be typed" {
  tab = open_small()
  tab.click("Add shelter")
  tab.press("M")
  tab.press("enter")
  expect cells_under(tab, :name) == ["School", "Church", "Clinic", "M"]
  expect cells_under(tab, :people)[3] == "unknown"
}

test "in a sorted grid, what's typed after Add shelter goes to the new one" {
  tab = open_tab("/")
  sort_by(tab, :people)
  tab.click("Add shelter")
  for (text, key) in [("Nova escola", "tab"), ("80", "enter")] {
    press_keys(tab, text)
    tab.press(key)
  }

  expect (cells_under(tab, :name)[7], cells_under(tab, :people)[7]) == ("Nova escola", "80")
  expect saved_sheet(tab).shelters[..7] == example_sheet(march(1)).shelters
  expect cells_under(tab, :maize_send) == ["46", "12", "0", "29", "14", "6", "3", "0"]
}

test "all the typed allocations can be cleared at once" {
  tab = open_small()
  overtype(tab, 0, :maize_send, "1")
  overtype(tab, 1, :maize_send, "0")
  tab.click("Clear 2 typed allocations")
  expect cells_under(tab, :maize_send) == ["5", "4", "3"]
}

test "cover is red under three days, and green once it reaches the target" {
  tab = open_small()
  expect tab.texts(css(".cover-days .critical")) == ["2.0", "0.0", "1.0", "1.0"]
  expect tab.texts(css(".cover-days b.covered")) == ["10.0", "10.0", "10.0", "15.0", "12.0", "10.0"]
}

test "a column's heading is the button that sorts by it" {
  tab = open_small()
  headings: List<Heading> = [:name, :people, :boat, :maize_cover]
  expect headings.map(heading => tab.name_of(sort_button(heading)))
    == ["Shelter", "People", "Boat", "Maize days of cover"]
}

test "a cover column sorts by the days after the delivery" {
  tab = open_small()
  sort_by(tab, :maize_cover)
  expect cells_under(tab, :name) == ["Church", "Clinic", "School"]
}

test "delivery days sort by date, with no day last" {
  tab = open_small()
  paste_at(tab, 0, :delivery, "\n2/4/2027\n13/3/2027")
  sort_by(tab, :delivery)
  expect cells_under(tab, :delivery) == ["Mar 13", "Apr 2", "no day"]
}

test "populations sort by number, with the unknown last" {
  tab = open_small()
  paste_at(tab, 0, :people, "\n1,200\n95")
  sort_by(tab, :people)
  expect cells_under(tab, :people) == ["95", "1,200", "unknown"]
}

test "a mistyped year and the largest figures still give an answer" {
  tab = open_small()
  overtype(tab, 0, :delivery, "9999-12-31")
  overtype(tab, 0, :people, "100000")
  overtype(tab, 2, :people, "1")
  overtype(tab, 2, :maize_stock, "1000000")
  expect cells_under(tab, :maize_send) == ["0", "12", "0"]
  expect tab.is_visible("Runs out in 2,000,000.0 days.")
}

test "a mistyped year still gives an answer where a large shelter has typed packs" {
  tab = open_small()
  overtype(tab, 0, :people, "9000")
  overtype(tab, 0, :maize_send, "1")
  overtype(tab, 0, :delivery, "1/3/9027")
  tab.reload()
  expect cells_under(tab, :maize_send) == ["typed 1", "7", "4"]
}

test "a typed 12000 isn't cut down to 1200, nor a stock of 12,500 to 12,5" {
  var sheet = small_sheet()
  sheet.terms.soap = Terms { warehouse: 20_000, ration: 20, pack: 0.25 }
  sheet.boats[0].limit = 5000
  sheet.shelters[0].typed.soap = 12_000
  sheet.shelters[0].stock.maize = 12_500
  tab = open_with(sheet)
  for heading in [Heading.soap_send, Heading.maize_stock] {
    expect not tab.overflows_horizontally(cell(0, heading))
  }
}

test "a figure of any length shows whole, and so do a day and a boat's trip" {
  set_time_limit(240s)
  tab = open_small()
  for figure in [8, 88, 888, 8888, 88_888, 100_000] {
    var sheet = small_sheet()
    sheet.boats = sheet.boats.map(boat => Boat { ..boat, name: "Boa Viagem", limit: 1_000_000 })
    sheet.shelters[0].people = figure
    sheet.shelters[1].reachable_on = Date.of(2028, 5, 28)
    sheet.shelters[2].people = 1
    for supply in Supply.all {
      sheet.terms.at(supply) = Terms { warehouse: figure, ration: 100, pack: 0.1 }
      sheet.shelters[0].typed.at(supply) = if supply == :maize { none } else { Packs.of(figure) }
      sheet.shelters[1].stock.at(supply) = Kg.units(figure * 100 + 88)
      sheet.shelters[2].stock.at(supply) = Kg.units(figure * 1000)
    }

    store_sheet(tab, sheet)
    expect cells_under(tab, :soap_send)[0] == "typed {figure}"
    for heading in Heading.all {
      is_cut = tab.overflows_horizontally(css(".rations td:nth-child({Int(heading) + 1})"))
      expect (figure, heading, is_cut) == (figure, heading, false)
    }
  }
}

test "a paste along a row skips the cover, which can't be edited" {
  tab = open_tab("/")
  paste_at(tab, school, :maize_stock, "250\t40\t9\t100")
  expect tab.is_visible("Changed 3 cells. 1 cell can't be edited.")
  expect (cells_under(tab, :maize_stock)[school], cells_under(tab, :beans_stock)[school])
    == ("250", "100")
  expect cells_under(tab, :maize_send) == ["typed 40", "14", "0", "32", "15", "6", "3"]
}

test "a paste that runs past the last row changes nothing" {
  tab = open_tab("/")
  paste_at(tab, ridge, :people, "100\n200\n300")
  expect tab.has_text(css(".grid-news"), "Nothing was pasted, since it doesn't fit here")
  expect cells_under(tab, :people)[ridge] == "95" and tab.is_disabled("Undo")
}
