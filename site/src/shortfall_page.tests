import test_tabs { BrowserTab, css }
import ./fixtures { camp, march, ridge_sheet, small_sheet }
import ./sheet { Sheet }
import ./steps { cells_under, open_example, open_small, open_with, overtype }

with test_tabs

test "the shortfalls are listed with their dates, causes and totals" {
  tab = open_small()
  tab.click("Shortfalls")
  expect tab.texts(css(".summary")) == [
    "Until a boat comes, 1 shelter is missing 2 sacks of maize.",
    "To last 10 days, 3 shelters need another 850 kg after this delivery.",
  ]
  expect tab.texts(css(".shortfalls tbody td")).chunks(5).map(row => row[1..].join("|")) == [
    "3 sacks runs out on Mar 8, warehouse empty|1 sack runs out on Mar 6, warehouse empty|–|–",
    "8 sacks runs out on Mar 7, warehouse empty|2 sacks runs out on Mar 7, warehouse empty|–|–",
    "4 sacks runs out on Mar 7, warehouse empty|1 sack runs out on Mar 9, warehouse empty|–|–",
    "15 sacks|4 sacks|0 cartons|0 cartons",
  ]
}

test "the shelter that runs out soonest comes first" {
  tab = open_small()
  overtype(tab, 2, :maize_send, "0")
  tab.click("Shortfalls")
  expect tab.texts(css(".shortfalls tbody td:first-child b"))
    == ["Clinic", "School", "Church", "Total"]
}

test "an uncounted shelter is on the printout even when nothing is short" {
  tab = open_with(Sheet { ..small_sheet(), target_days: 5 })
  tab.click("Shortfalls")
  tab.set_printing(true)
  expect tab.is_visible("After this delivery, no shelter needs more packs to last 5 days.")
  expect tab.texts(css(".concerns h3")) == ["Clinic"]
}

fn rows_in(tab: BrowserTab, section: Str) -> List<Text> {
  tab.texts(css("{section} tbody td")).chunks(5).map(row => row.join("|"))
}

test "packs missing are printed even when nothing is short" {
  tab = open_with(ridge_sheet())
  tab.click("Shortfalls")
  tab.set_printing(true)
  expect tab.texts(css(".summary")) == [
    "Until a boat comes, 1 shelter is missing 7 sacks of maize.",
    "After this delivery, no shelter needs more packs to last 10 days.",
  ]
  expect tab.texts(css(".missing h2")) == ["Before the boat comes"]
  expect rows_in(tab, ".missing") == [
    "Ridge 100 people|7 sacks missing runs out on Mar 2, 8.0 days without|–|–|–",
    "Total|7 sacks missing|0 sacks missing|0 cartons missing|0 cartons missing",
  ]
}

test "a kilogram too little is a tenth of a day without, and a sack missing" {
  var sheet = ridge_sheet()
  sheet.shelters[0].stock.maize = 359
  tab = open_with(sheet)
  tab.click("Shortfalls")
  expect rows_in(tab, ".missing")[0]
    == "Ridge 100 people|1 sack missing runs out on Mar 9, 0.1 days without|–|–|–"
}

test "a shelter that's reached too late is only among those that are short" {
  var sheet = ridge_sheet()
  sheet.shelters[0].reachable_on = march(11)
  tab = open_with(sheet)
  tab.click("Shortfalls")
  expect not tab.is_visible("Before the boat comes")
  expect rows_in(tab, ".shortfalls")[1] == "Total|8 sacks|0 sacks|0 cartons|0 cartons"
}

test "the packs missing and the packs short have their own totals" {
  tab = open_example("en-US")
  overtype(tab, camp, :delivery, "6/3/2027")
  expect cells_under(tab, :maize_send) == ["47", "13", "0", "30", "11", "6", "3"]
  tab.click("Shortfalls")
  expect tab.texts(css(".summary")) == [
    "Until a boat comes, 2 shelters are missing 6 sacks of maize, 1 sack of beans, 1 carton of oil, and 1 carton of soap.",
    "To last 14 days, 7 shelters need another 4,461 kg after this delivery.",
  ]
  expect tab.texts(css(".missing tbody td")) == [
    "Grudja clinic 150 people",
    "3 sacks missing runs out on Mar 2, 2.0 days without",
    "–",
    "–",
    "–",
    "Inharongue camp Population unknown, 250 assumed",
    "3 sacks missing runs out on Mar 4, 1.5 days without",
    "1 sack missing runs out on Mar 4, 1.7 days without",
    "1 carton missing runs out on Mar 4, 1.8 days without",
    "1 carton missing runs out on Mar 3, 2.4 days without",
    "Total",
    "6 sacks missing",
    "1 sack missing",
    "1 carton missing",
    "1 carton missing",
  ]
  expect rows_in(tab, ".shortfalls").last() == "Total|69 sacks|31 sacks|2 cartons|20 cartons"
}
