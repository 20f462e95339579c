import test_tabs { css }
import ./fixtures {
  church, egret, example_maize, heron, march, marked, market, mission, ridge, sailed_example,
  school, small_clinic, small_sheet,
}
import ./steps {
  cell, cells_under, clear, enter, figures_under, open_with, overtype, paste_at, replace_with,
  saved_sheet, store_sheet, take_refusal, warehouse,
}

with test_tabs

const school_has_left = "Not changed. The packs for Guara-Guara school have left on Esperança"

test "each edit that would change what's aboard is refused, with its reason" {
  set_time_limit(120s)
  tab = open_with(sailed_example())
  overtype(tab, school, :maize_send, "10")
  expect take_refusal(tab) == "{school_has_left}, so they can't be typed or freed."
  overtype(tab, school, :maize_send, "46")
  expect take_refusal(tab) == "{school_has_left}, so they can't be typed or freed."
  clear(tab, school, :delivery)
  expect take_refusal(tab) == "{school_has_left}, so it needs a delivery day."
  overtype(tab, school, :boat, "Canoa")
  expect take_refusal(tab) == "{school_has_left}, so its boat can't be changed."
  tab.click(cell(school, :name))
  tab.click("Remove shelter")
  expect take_refusal(tab) == "{school_has_left}, so it can't be removed."
  tab.click("Remove Esperança")
  expect take_refusal(tab)
    == "Not changed. Esperança has left with packs aboard, so it can't be removed."
  enter(tab, "Limit of Esperança", "3659")
  expect take_refusal(tab)
    == "Not changed. Esperança has left with 3,660 kg aboard, so its limit can't be 3,659 kg."
  enter(tab, "Maize in each sack", "25")
  expect take_refusal(tab)
    == "Not changed. Maize is aboard a boat that has left, so its sacks can't change size."
  paste_at(tab, market, :maize_send, "1\n1")
  expect take_refusal(tab).contains("Búzi town market have left")
  expect saved_sheet(tab) == sailed_example() and tab.is_disabled("Undo")
}

test "a stop may change its name, people, stock and day, and its boat its name and limit" {
  set_time_limit(120s)
  tab = open_with(sailed_example())
  paste_at(tab, school, :name, "Mill\t0\t20/3/2027\tEsperança\t9000")
  enter(tab, "Limit of Esperança", "3660")
  enter(tab, "Name of Esperança", "Hope")
  var expected = sailed_example()
  expected.shelters[school] = Shelter {
    ..expected.shelters[school],
    name: "Mill",
    people: 0,
    reachable_on: march(20),
  }

  expected.shelters[school].stock.maize = 9000
  expected.boats[0].name = "Hope"
  expected.boats[0].limit = 3660
  expect saved_sheet(tab) == expected and figures_under(tab, :maize_send) == example_maize
}

test "a pack may change its size if none of it is aboard" {
  tab = open_with(marked(small_sheet(), [egret]))
  enter(tab, "Oil in each carton", "12.5")
  expect cells_under(tab, :oil_send)[church] == "4"
}

test "more people at a stop get no more packs, and are short because the boat has left" {
  tab = open_with(sailed_example())
  overtype(tab, school, :people, "1200")
  tab.click(cell(school, :name))
  expect figures_under(tab, :maize_send) == example_maize
  expect tab.texts(css(".detail .danger"))[0] == "83 sacks short: boat has left."
}

test "the other boats share only what's on the shelves" {
  tab = open_with(sailed_example())
  enter(tab, "Maize in the warehouse", "10")
  expect figures_under(tab, :maize_send) == ["46", "12", "0", "8", "1", "1", "0"]
  overtype(tab, mission, :maize_send, "11")
  expect take_refusal(tab)
    == "Not changed. Typed maize would come to 11 sacks, with only 10 in the warehouse."
}

test "a shelter that's moved to a boat that has left gets nothing, and can be moved back" {
  set_time_limit(120s)
  tab = open_with(sailed_example())
  overtype(tab, ridge, :boat, "Esperança")
  tab.click(cell(ridge, :name))
  expect figures_under(tab, :maize_send) == ["46", "12", "0", "29", "14", "9", "0"]
  expect tab.texts(css(".detail .danger"))[0] == "8 sacks short: boat has left."
  overtype(tab, ridge, :maize_send, "1")
  expect take_refusal(tab)
    == "Not changed. Typed packs for Munamícua ridge can't go on a boat that has left."
  overtype(tab, ridge, :boat, "Canoa")
  expect saved_sheet(tab) == sailed_example()
}

test "a typed allocation that's aboard is neither freed nor cleared" {
  var sheet = small_sheet()
  sheet.shelters[school].typed.maize = 2
  sheet.shelters[small_clinic].typed.maize = 1
  tab = open_with(marked(sheet, [heron]))
  clear(tab, school, :maize_send)
  expect take_refusal(tab).ends_with("so they can't be typed or freed.")
  tab.click("Clear 1 typed allocation")
  expect saved_sheet(tab).shelters.map(shelter => shelter.typed.maize) == [2, none, none]
}

test "a yes doesn't remove a shelter whose boat has left meanwhile" {
  tab = open_with(small_sheet())
  tab.click(cell(school, :name))
  tab.click("Remove shelter")
  store_sheet(tab, marked(small_sheet(), [heron]), is_heard: each(true, false))
  tab.click("Remove")
  expect saved_sheet(tab) == marked(small_sheet(), [heron])
}

test "New, Undo and Redo replace the whole sheet, whatever is aboard" {
  tab = open_with(sailed_example())
  replace_with(tab, "Example sheet")
  expect warehouse(tab) == "110, 24, 40, 12"
  tab.click("Undo")
  expect saved_sheet(tab) == sailed_example()
  tab.click("Redo")
  expect warehouse(tab) == "110, 24, 40, 12"
}
