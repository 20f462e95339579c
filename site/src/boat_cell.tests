import random
import test_tabs
import ./fixtures { with_boats }
import ./sheet { Name, Shelter }
import ./steps { cell, cells_under, open_with, paste_at, press_keys, saved_sheet }

test "a boat's name that's typed on its cell picks that boat" with test_tabs {
  tab = open_with(with_boats(["Esperança", "Estrela", "Sofala"]))
  tab.click(cell(0, :boat))
  press_keys(tab, "Estrela")
  tab.press("tab")
  expect cells_under(tab, :boat)[0] == "Estrela"
}

test "boats that are known by numbers are pasted and copied by those" with test_tabs {
  tab = open_with(with_boats(["1", "2"]))
  paste_at(tab, 0, :boat, "2\n2\n1")
  expect cells_under(tab, :boat) == ["2", "2", "1"]
  tab.click(cell(2, :boat))
  tab.press("control+c")
  expect tab.copied() == "1\r\n"
}

// Some of these begin others, some are other boats' ids, and some have accents or spaces.
const awkward_names: List<Text> = [
  "Boat 1", "Boat 2", "Boat 12", "1", "2", "3", "Búzi", "Boa", "Oásis", "Urema",
]

test "in any fleet, what a boat's cell shows is what it copies and what picks it" with test_tabs {
  set_time_limit(240s)
  var rng = random.new(each(1, 2))
  drawn = List.filled_by(3, _ => awkward_names[rng.below(awkward_names.size)])

  // The first boat is there again for a second trip.
  var sheet = with_boats(drawn + [drawn[0]])
  sheet.shelters = sheet.boats.map(boat => Shelter { id: boat.id, name: "Camp", boat_id: boat.id })
    + [Shelter { id: 8, name: "Typed" }, Shelter { id: 9, name: "Pasted" }]
  tab = open_with(sheet)
  for at, boat in sheet.boats {
    shown = cells_under(tab, :boat)[at]
    tab.click(cell(4, :boat))
    press_keys(tab, shown)
    tab.press("enter")
    paste_at(tab, 5, :boat, shown)
    for shelter in saved_sheet(tab).shelters[4..] {
      expect (shown, shelter.boat_id) == (shown, some(boat.id))
    }

    tab.click(cell(at, :boat))
    tab.press("control+c")
    expect tab.copied() == "{shown}\r\n"
  }
}

test "case, accents and spaces don't matter, and a letter that only one boat has will do" {
  fleet = with_boats(["Esperança", "Estrela", "Búzi", "12"]).boat_labels()
  found = [" ESPERANCA ", "b", "e", "Est", "1"].map(text => read_boat(text, fleet)?.id)
  expect found == [some(4), some(2), none, none, none]
}

test "any boat's label reads back, however its name repeats" (names: List<Name>) {
  fleet = with_boats(names.flat_map(name => [name, name, "{name} (2)"])).boat_labels()
  for boat in fleet { expect read_boat(boat.text, fleet) == boat }
}
