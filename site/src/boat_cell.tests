import test_tabs
import ./fixtures { small_sheet }
import ./sheet { Boat, Sheet }
import ./steps { cell, cells_under, open_with, paste_at, press_keys }

// Every shelter starts on the first boat. The ids count down to 1, so that none is its boat's
// place.
fn with_boats(names: [Text]) -> Sheet {
  var sheet = small_sheet()
  sheet.boats =
    List.filled_by(names.size, at => Boat { id: names.size - at, name: names[at], limit: 1000 })
  for edit shelter in sheet.shelters { shelter.boat_id = names.size }
  sheet
}

test "a boat's name that's typed on its cell picks that boat" with test_tabs {
  tab = open_with(with_boats(["Esperança", "Estrela", "Sofala"]))
  tab.click(cell(0, :boat))
  press_keys(tab, "Estrela")
  tab.press("tab")
  expect cells_under(tab, :boat)[0] == "Estrela"
}

test "a stray key doesn't take a shelter off its boat" with test_tabs {
  tab = open_with(with_boats(["Heron", "Egret"]))
  tab.click(cell(0, :boat))
  press_keys(tab, "2")
  tab.click(cell(1, :name))
  expect cells_under(tab, :boat)[0] == "Heron"
}

test "boats that are known by numbers are pasted and copied by those" with test_tabs {
  tab = open_with(with_boats(["1", "2"]))
  paste_at(tab, 0, :boat, "2\n2\n1")
  expect cells_under(tab, :boat) == ["2", "2", "1"]
  tab.click(cell(2, :boat))
  tab.press("control+c")
  expect tab.copied() == "1\r\n"
}
