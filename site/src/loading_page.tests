import test_tabs { css }
import ./fixtures { large_sheet, small_sheet }
import ./plan { Plan }
import ./sheet { Sheet }
import ./steps { open_small, open_with, overtype }

with test_tabs

test "each boat has a list of its stops, with totals" {
  tab = open_small()
  tab.click("Loading lists")
  expect tab.texts(css(".paper h2")) == ["Loading list: Heron", "Loading list: Egret"]
  expect tab.texts(css(".summary"))
    == ["Load 560 kg. The limit is 1,000 kg.", "Load 185 kg. The limit is 300 kg."]
  expect tab.texts(css("th"))[2..6]
    == ["Maize 50 kg sacks", "Beans 25 kg sacks", "Oil 20 kg cartons", "Soap 10 kg cartons"]
  expect tab.texts(css("tbody td")).chunks(8).map(row => row.join("|")) == [
    "School 100 people|Mar 1|5|–|–|2|270 kg|",
    "Church 200 people|Mar 2|4|2|2|–|290 kg|",
    "Total||9 sacks|2 sacks|2 cartons|2 cartons|560 kg|",
    "Clinic Population unknown, 100 assumed|Mar 4|3|1|–|1|185 kg|",
    "Total||3 sacks|1 sack|0 cartons|1 carton|185 kg|",
  ]
}

test "a printout has the typed allocations, and none of the controls" {
  tab = open_small()
  overtype(tab, 2, :maize_send, "6")
  tab.click("Loading lists")
  expect tab.is_visible("Print loading lists") and tab.is_visible("Undo")
  tab.set_printing(true)
  expect tab.texts(css(".summary"))[1] == "Load 300 kg. The limit is 300 kg."
  expect not tab.is_visible("Print loading lists") and not tab.is_visible("Undo")
}

test "a sheet with no boats has no lists" {
  tab = open_with(Sheet { ..small_sheet(), boats: [] })
  tab.click("Loading lists")
  expect tab.has_text(css(".empty"), "There's nothing to load.")
}

test "a district's lists print each shelter's own packs, under its own boat" {
  set_time_limit(120s)
  shares = Plan(large_sheet())
  tab = open_with(shares.sheet)
  tab.click("Loading lists")
  tab.set_printing(true)
  for position, boat in shares.sheet.boats {
    var expected = List<Text>()
    for at, shelter in shares.sheet.shelters {
      if shelter.boat_id != boat.id { continue }
      packs = Supply.all
        .map(supply => shares.line(at, supply).packs)
        .map(count => if count == 0 { "–" } else { "{count}" })
      day = shelter.reachable_on?.day else 0
      expected.push("{shelter.name} {shelter.people else 0} people|Mar {day}|{packs.join("|")}")
    }

    paper = ".paper:nth-of-type({position + 1})"
    rows = tab.texts(css("{paper} tbody tr:not(:last-child) td")).chunks(8)
    expect tab.texts(css("{paper} h2")) == ["Loading list: {boat.name}"]
    expect rows.map(row => row[..6].join("|")).sorted() == expected.sorted()
  }
}

test "the lists follow an Undo that's made while they're shown" {
  tab = open_small()
  tab.click("Loading lists")
  before = tab.texts(css(".paper"))
  tab.click("Ration sheet")
  overtype(tab, 0, :boat, "Egret")
  tab.click("Loading lists")
  expect tab.texts(css(".paper")) != before
  tab.click("Undo")
  expect tab.texts(css(".paper")) == before
}

test "a boat's second trip has a list with its own title" {
  var sheet = small_sheet()
  sheet.boats[1].name = "Heron"
  tab = open_with(sheet)
  tab.click("Loading lists")
  expect tab.texts(css(".paper h2")) == ["Loading list: Heron", "Loading list: Heron (2)"]
}

// The table's headings are all that the browser repeats on a list's later sheets of paper.
test "the headings of a list's table name its boat" {
  tab = open_small()
  tab.click("Loading lists")
  expect tab.texts(css("thead th:first-child")) == ["Stops of Heron", "Stops of Egret"]
}
