import test_tabs { css }
import ./fixtures { small_sheet }
import ./sheet { Sheet }
import ./steps { open_small, open_with, overtype }

with test_tabs

test "the shortfalls are listed with their dates, causes and totals" {
  tab = open_small()
  tab.click("Shortfalls")
  expect tab.texts(css(".summary"))
    == ["To last 10 days, 3 shelters need another 850 kg after this delivery."]
  expect tab.texts(css("tbody td")).chunks(5).map(row => row[1..].join("|")) == [
    "3 sacks runs out on Mar 8, warehouse empty|1 sack runs out on Mar 6, warehouse empty|–|–",
    "8 sacks runs out on Mar 7, warehouse empty|2 sacks runs out on Mar 7, warehouse empty|–|–",
    "4 sacks runs out on Mar 7, warehouse empty|1 sack runs out on Mar 9, warehouse empty|–|–",
    "15 sacks|4 sacks|0 cartons|0 cartons",
  ]
}

test "the shelter that runs out soonest comes first" {
  tab = open_small()
  overtype(tab, 2, :maize_send, "0")
  tab.click("Shortfalls")
  expect tab.texts(css("tbody td:first-child b")) == ["Clinic", "School", "Church", "Total"]
}

test "an uncounted shelter is on the printout even when nothing is short" {
  tab = open_with(Sheet { ..small_sheet(), target_days: 5 })
  tab.click("Shortfalls")
  tab.set_printing(true)
  expect tab.is_visible("After this delivery, no shelter needs more packs to last 5 days.")
  expect tab.texts(css(".concerns h3")) == ["Clinic"]
}
