import test_tabs { css }
import ./fixtures { march, small_sheet }
import ./sheet { Sheet }
import ./steps { open_small, open_with, overtype }

with test_tabs

test "each boat has a list of its stops, with totals" {
  tab = open_small()
  tab.click("Loading lists")
  expect tab.texts(css(".paper h2")) == ["Loading list: Heron", "Loading list: Egret"]
  expect tab.texts(css(".summary"))
    == ["Load 560 kg. The limit is 1,000 kg.", "Load 185 kg. The limit is 300 kg."]
  expect tab.texts(css("th"))[2..6]
    == ["Maize 50 kg sacks", "Beans 25 kg sacks", "Oil 20 kg cartons", "Soap 10 kg cartons"]
  expect tab.texts(css("tbody td")).chunks(8).map(row => row.join("|")) == [
    "School 100 people|Mar 1|5|–|–|2|270 kg|",
    "Church 200 people|Mar 2|4|2|2|–|290 kg|",
    "Total||9 sacks|2 sacks|2 cartons|2 cartons|560 kg|",
    "Clinic Population unknown, 100 assumed|Mar 4|3|1|–|1|185 kg|",
    "Total||3 sacks|1 sack|0 cartons|1 carton|185 kg|",
  ]
}

test "a printout has the typed allocations, and none of the controls" {
  tab = open_small()
  overtype(tab, 2, :maize_send, "6")
  tab.click("Loading lists")
  expect tab.is_visible("Print loading lists") and tab.is_visible("Undo")
  tab.set_printing(true)
  expect tab.texts(css(".summary"))[1] == "Load 300 kg. The limit is 300 kg."
  expect not tab.is_visible("Print loading lists") and not tab.is_visible("Undo")
}

test "a sheet with no boats has no lists" {
  tab = open_with(Sheet { ..small_sheet(), boats: [] })
  tab.click("Loading lists")
  expect tab.has_text(css(".empty"), "There's nothing to load.")
}
