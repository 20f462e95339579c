import test_tabs { css }
import ./drawn { drawn_sheets }
import ./fixtures { march, small_sheet }
import ./plan
import ./steps { cell, cells_under, enter, open_small, overtype, sort_by, store_sheet }

with test_tabs

test "the selected row is explained, even in a sorted grid" {
  tab = open_small()
  sort_by(tab, :name)
  tab.click(cell(1, :people))
  expect tab.texts(css(".detail p")) == [
    "Population unknown, 100 assumed",
    "Runs out on Mar 2. With 3 sacks, on Mar 7, after 2.0 days without.",
    "4 sacks short: warehouse empty.",
    "Runs out on Mar 4. With 1 sack, on Mar 9.",
    "1 sack short: warehouse empty.",
    "Runs out on Mar 13.",
    "Runs out on Mar 6. With 1 carton, on Mar 11.",
  ]
}

test "a removed shelter's packs go to the others" {
  tab = open_small()
  tab.click(cell(2, :name))
  tab.click("Remove shelter")
  tab.click("Cancel")
  expect cells_under(tab, :maize_send) == ["5", "4", "3"]
  tab.click("Remove shelter")
  tab.click("Remove")
  expect cells_under(tab, :maize_send) == ["6", "6"]
}

test "leaving a boat's limit doesn't move the button that's being clicked" {
  tab = open_small()
  tab.click(cell(0, :name))
  tab.type("Limit of Heron", "7")
  before = (tab.bounding_box("Add shelter"), tab.bounding_box("Add boat"))
  tab.press("enter")
  expect (tab.bounding_box("Add shelter"), tab.bounding_box("Add boat")) == before
}

test "on a laptop, the explanation is one height whatever it has to say" {
  set_time_limit(240s)
  tab = open_small()
  tab.resize(each(1280, 1920), 1000)
  var heights = List<F64>()
  for sheet in drawn_sheets(1, 20) {
    if sheet.shelters.is_empty() or plan.conflict_in(sheet) is not none { continue }
    store_sheet(tab, sheet)
    heights.push(tab.bounding_box(css(".detail")).height)
    expect heights.last() == heights.first()
  }

  expect heights.size >= 10
}

test "a pack that lasts under a second isn't said to come too late" {
  tab = open_small()
  enter(tab, "Maize in each sack", "0.1")
  overtype(tab, 0, :people, "90000")
  overtype(tab, 0, :maize_send, "1")
  tab.click(cell(0, :name))
  expect tab.texts(css(".detail p"))[1] == "Runs out on Mar 1. With 1 sack, on Mar 1."
}

test "a delivery is said to come after the days to cover just when it does" {
  set_time_limit(120s)
  tab = open_small()
  var sheet = small_sheet()
  sheet.terms.maize.pack = 0.1
  sheet.shelters[0].typed.maize = 1
  for people in [1, 300, 90_000] {
    for day in [1, 2, 10, 11, 31] {
      sheet.shelters[0].people = people
      sheet.shelters[0].reachable_on = march(day)
      store_sheet(tab, sheet)
      is_said = tab.has_text(css(".detail"), "comes after the days to cover")
      expect (people, day, is_said) == (people, day, day > sheet.target_days)
    }
  }
}
