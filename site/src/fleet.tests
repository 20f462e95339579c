import test_tabs { css }
import ./fixtures { small_sheet }
import ./sheet { Boat }
import ./steps { cells_under, download_csv, enter, open_small, open_with, overtype }

with test_tabs

test "each boat shows its load, and draws it by supply" {
  tab = open_small()
  expect tab.texts(css(".load p"))
    == ["560 kg to load, 440 kg spare", "185 kg to load, 115 kg spare"]
  widths = Supply.all.map(
    supply => tab.attribute(css(".boat:first-of-type .{supply.name}"), "style") else ""
  )
  expect widths == ["width: 45%;", "width: 5%;", "width: 4%;", "width: 2%;"]
}

test "a lower limit moves sacks to the other boat" {
  tab = open_small()
  enter(tab, "Limit of Egret", "100")
  expect cells_under(tab, :maize_send) == ["5", "6", "1"]
  expect tab.texts(css(".load p"))[1] == "85 kg to load, 15 kg spare"
}

test "a boat with typed packs can't be shrunk below them, or removed" {
  tab = open_small()
  overtype(tab, 2, :maize_send, "6")
  enter(tab, "Limit of Egret", "299")
  tab.click("Remove Egret")
  expect tab.count(css(".toast")) == 2
  expect tab.texts(css(".load p"))[1] == "300 kg to load, 0 kg spare"
}

test "a new boat doesn't inherit a removed one's shelters" {
  tab = open_small()
  tab.click("Remove Heron")
  for _ in 0..3 { tab.click("Add boat") }
  enter(tab, "Name of Boat 7", "Ibis")
  expect cells_under(tab, :boat) == ["no boat", "no boat", "Egret"]
  overtype(tab, 0, :boat, "Ibis")
  expect cells_under(tab, :maize_send) == ["0", "0", "5"]
  enter(tab, "Limit of Ibis", "60")
  expect cells_under(tab, :maize_send) == ["1", "0", "5"]
}

test "however names repeat, each boat is called one thing everywhere, and no other is" {
  set_time_limit(240s)
  var sheet = small_sheet()
  names = each(["Heron", "Heron", "Heron"], ["Búzi (2)", "Búzi", "buzi "])
  sheet.boats = List.filled_by(3, id => Boat { id, name: names[id], limit: 200 })
  for at in 0..3 { sheet.shelters[at].boat_id = at }
  tab = open_with(sheet)
  called = cells_under(tab, :boat)
  expect Set.of(called).size == 3

  tab.click("Loading lists")
  expect tab.texts(css(".paper h2")) == called.map(name => "Loading list: {name}")
  expect tab.texts(css("thead th:first-child")) == called.map(name => "Stops of {name}")

  csv = download_csv(tab).text()
  tab.click("Ration sheet")
  for at, name in called {
    expect csv.lines()[at + 1].contains(",{name},")
    expect tab.value("Name of {name}") == name or tab.is_visible("Listed as {name}")
    overtype(tab, at, :maize_send, "5")
    expect tab.has_text(css(".toast"), "250 kg on {name},")
  }
}
