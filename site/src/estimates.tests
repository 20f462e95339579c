// Stock that a round has worked out, until she has typed it herself.
import test_tabs { BrowserTab, css, open_tab }
import ./example { example_sheet }
import ./fixtures {
  boa_viagem, camp, canoa, church, clinic, esperanca, march, marked, market, mission, ridge_sheet,
  school,
}
import ./round { next_round }
import ./sheet { Sheet }
import ./steps {
  cell, cells_under, clear, enter, open_with, overtype, paste_at, press_keys, saved_sheet,
  start_round,
}

with test_tabs

fn estimates(tab: BrowserTab) -> Int { tab.count(css(".rations .estimate")) }

fn open_second_round() -> BrowserTab {
  open_with(next_round(marked(example_sheet(march(1)), [esperanca, boa_viagem, canoa]), march(5)))
}

test "an estimate is marked until it's typed over, even with the same figure" {
  set_time_limit(120s)
  tab = open_second_round()
  tab.resize(1280, 800)
  expect estimates(tab) == 28 and not tab.overflows_horizontally(css(".rations td"))
  overtype(tab, clinic, :maize_stock, "240")
  expect estimates(tab) == 27
  expect cells_under(tab, :maize_stock)[camp..] == ["650 estimate", "240", "148 estimate"]
  overtype(tab, school, :soap_stock, "31.60")
  tab.click(cell(church, :soap_stock))
  press_keys(tab, "26.4")
  tab.press("enter")
  overtype(tab, market, :soap_stock, "7")
  clear(tab, mission, :soap_stock)
  expect cells_under(tab, :soap_stock)[..clinic] == ["31.6", "26.4", "7", "0", "15 estimate"]
  tab.click("Undo")
  tab.reload()
  expect estimates(tab) == 24
}

test "so is one that's pasted over, even with its own copy" {
  set_time_limit(120s)
  tab = open_second_round()
  paste_at(tab, school, :maize_stock, "1576\n754.00\n9")
  expect cells_under(tab, :maize_stock)[..camp] == ["1,576", "754", "9", "1,028 estimate"]
  tab.click(cell(clinic, :maize_stock))
  tab.press("shift+down")
  tab.press("control+c")
  expect tab.copied() == "240.00\r\n148.00\r\n" and estimates(tab) == 25
  paste_at(tab, clinic, :maize_stock, "240.00\r\n148.00\r\n")
  expect estimates(tab) == 23
}

test "looking at an estimate, a refused entry and an edit beside it all leave it one" {
  set_time_limit(120s)
  tab = open_second_round()
  for key in ["enter", "escape"] {
    tab.double_click(cell(school, :maize_stock))
    tab.press(key)
  }

  overtype(tab, school, :maize_stock, "lots")
  tab.press("escape")
  paste_at(tab, school, :maize_stock, "1576\t1")
  expect tab.has_text(css(".toast"), "need a boat and a delivery day")
  overtype(tab, school, :people, "700")
  expect estimates(tab) == 28
}

test "the printed lists say that stock is estimated, until the last estimate has gone" {
  set_time_limit(120s)
  var sheet = ridge_sheet()
  sheet.shelters[0].reachable_on = march(1)
  sheet.boats[0].limit = 200
  tab = open_with(marked(sheet, [1]))
  start_round(tab, "2027-03-01")
  overtype(tab, 0, :delivery, "1/3")
  expect estimates(tab) == 1 and cells_under(tab, :maize_stock) == ["240 estimate"]
  for is_estimated in [true, false] {
    for screen in ["Loading lists", "Shortfalls"] {
      tab.click(screen)
      tab.set_printing(true)
      expect tab.is_visible("Some stock is estimated") == is_estimated
      tab.set_printing(false)
    }

    tab.click("Ration sheet")
    overtype(tab, 0, :maize_stock, "240")
  }
}

test "changing the count's date by hand uses up nothing" {
  tab = open_tab("/")
  enter(tab, "Stock counted on", "2027-03-05")
  expect saved_sheet(tab) == Sheet { ..example_sheet(march(1)), counted_on: march(5) }
  expect cells_under(tab, :maize_stock)[school] == "300" and estimates(tab) == 0
}
