import test_tabs { BrowserTab, css, open_tab }
import ./example { example_sheet }
import ./fixtures { march, marked, sailed_example }
import ./steps {
  Heading, cell, cells_under, maize, mark, open_with, overtype, sacks, saved_sheet, start_round,
}

with test_tabs

// The example's rows.
const school = 0
const church = 1
const market = 2
const mission = 3
const camp = 4
const clinic = 5
const ridge = 6

fn ask_to_merge(tab: BrowserTab, row: Int, into: Str) {
  tab.click(cell(row, :name))
  tab.click("Merge into…")
  tab.type("Shelter that stays", into)
}

fn merge_row(tab: BrowserTab, row: Int, into: Str) {
  ask_to_merge(tab, row, into)
  tab.click("Merge")
}

fn totals(tab: BrowserTab) -> Text { tab.texts(css(".merge dd")).join("|") }
fn alerts(tab: BrowserTab) -> List<Text> { tab.texts(css(".merge .alert")) }
fn selected(tab: BrowserTab) -> Text { tab.texts(css(".detail h3")).join("|") }

fn row_of(tab: BrowserTab, name: Str) -> Int {
  cells_under(tab, :name).find(name) else panic("that shelter is in the grid")
}

// All that's entered in a row, but for its allocations.
fn entries(tab: BrowserTab, row: Int) -> Text {
  headings: List<Heading> = [
    :name, :people, :delivery, :boat, :maize_stock, :beans_stock, :oil_stock, :soap_stock,
  ]
  headings.flat_map(heading => tab.texts(cell(row, heading))).join("|")
}

test "the other shelters are offered in the sheet's order, with none picked" {
  tab = open_tab("/")
  tab.click("People")
  ask_to_merge(tab, row_of(tab, "Bandua church"), "Grudja clinic")
  tab.press("escape")
  tab.click("Merge into…")
  expect tab.texts(css(".merge option")) == [
    "Pick a shelter", "Guara-Guara school", "Búzi town market", "Estaquinha mission",
    "Inharongue camp", "Grudja clinic", "Munamícua ridge",
  ]
  expect tab.value("Shelter that stays") == "" and totals(tab) == "" and tab.is_disabled("Merge")
}

test "the ridge is merged into the clinic as one step, after a look that changes nothing" {
  set_time_limit(120s)
  tab = open_tab("/")
  ask_to_merge(tab, ridge, "Grudja clinic")
  expect tab.texts(css(".merge h3")) == ["Grudja clinic will have"]
  expect tab.texts(css(".merge dt")) == ["People", "Maize", "Beans", "Oil", "Soap"]
  expect totals(tab) == "245|210 kg|55 kg|24 kg|15 kg" and alerts(tab) == []
  tab.click("Cancel")
  expect tab.is_disabled("Undo") and cells_under(tab, :name).size == 7

  merge_row(tab, ridge, "Grudja clinic")
  expect tab.count(css(".merge")) == 0 and selected(tab) == "Grudja clinic"
  expect entries(tab, 5) == "Grudja clinic|245|Mar 4|Canoa|210|55|24|15"
  expect maize(tab) == "46, 12, 0, 29, 14, 9"
  expect cells_under(tab, :maize_cover)[5] == "2.1 → 7.5"
  tab.click("Shortfalls")
  expect tab.texts(css(".missing tbody tr"))[0]
    .starts_with("Grudja clinic 245 people 2 sacks missing")
  tab.click("Loading lists")
  expect tab.count(css(".paper:last-of-type .signature")) == 1
  expect tab.is_visible("Load 599 kg. The limit is 600 kg.")

  after = saved_sheet(tab)
  tab.click("Undo")
  expect saved_sheet(tab) == example_sheet(march(1)) and tab.is_disabled("Undo")
  tab.click("Redo")
  tab.reload()
  expect saved_sheet(tab) == after and maize(tab) == "46, 12, 0, 29, 14, 9"
}

test "the clinic merged into the ridge has the ridge's day" {
  tab = open_tab("/")
  merge_row(tab, clinic, "Munamícua ridge")
  expect entries(tab, 5) == "Munamícua ridge|245|Mar 3|Canoa|210|55|24|15"
  expect maize(tab) == "46, 12, 0, 29, 13, 10" and selected(tab) == "Munamícua ridge"
  expect tab.texts(css(".supply-card .badge")).all(badge => badge.ends_with(" short"))
  tab.click("Loading lists")
  expect tab.is_visible("Load 588 kg. The limit is 600 kg.")
}

test "in a sorted grid, the shelter that stays is selected in its new place" {
  set_time_limit(120s)
  tab = open_tab("/")
  tab.click("People")
  merge_row(tab, row_of(tab, "Estaquinha mission"), "Bandua church")
  expect selected(tab) == "Bandua church"
  expect cells_under(tab, :people) == ["95", "150", "480", "640", "730", "unknown"]
  expect tab.is_visible("33 sacks short: boat full.")

  tab.reload()
  expect entries(tab, church) == "Bandua church|730|Mar 2|Esperança|900|185|200|60"
  expect maize(tab) == "37, 31, 0, 21, 6, 3"
  expect tab.texts(css(".supply-card p"))[0] == "98 sacks to send, 12 left over"
  tab.click("Loading lists")
  expect tab.is_visible("Load 3,999 kg. The limit is 4,000 kg.")
}

test "she's told that the closing shelter's typed allocation goes, and the other's stays" {
  set_time_limit(120s)
  tab = open_tab("/")
  overtype(tab, mission, :maize_send, "5")
  overtype(tab, church, :beans_send, "2")
  before = saved_sheet(tab)
  ask_to_merge(tab, mission, "Bandua church")
  expect alerts(tab) == [
    "The typed allocation for Estaquinha mission will go with its row, and won't be carried over: 5 sacks of maize.",
  ]
  tab.click("Merge")
  expect tab.texts(css(".packs.typed")) == ["typed 2"]
  expect cells_under(tab, :beans_send)[church] == "typed 2" and maize(tab) == "38, 32, 0, 21, 6, 3"
  tab.click("Undo")
  expect saved_sheet(tab) == before and cells_under(tab, :maize_send)[mission] == "typed 5"
}

test "every allocation that goes is named, even a typed 0" {
  var sheet = example_sheet(march(1))
  sheet.shelters[ridge].typed.beans = 0
  sheet.shelters[ridge].typed.soap = 1
  tab = open_with(sheet)
  ask_to_merge(tab, ridge, "Grudja clinic")
  expect alerts(tab) == [
    "The typed allocations for Munamícua ridge will go with its row, and won't be carried over: 0 sacks of beans, 1 carton of soap.",
  ]
}

test "a merged stock is an estimate if either part was" {
  set_time_limit(120s)
  tab = open_with(marked(example_sheet(march(1)), [1, 2, 3]))
  start_round(tab, "2027-03-05")
  overtype(tab, clinic, :maize_stock, "240")
  overtype(tab, clinic, :oil_stock, "36")
  overtype(tab, ridge, :maize_stock, "148")
  ask_to_merge(tab, ridge, "Grudja clinic")
  expect totals(tab) == "245|388 kg|estimate 71.2 kg|estimate 53.5 kg|estimate 20.3 kg"
  tab.click("Merge")
  expect entries(tab, clinic)
    == "Grudja clinic|245|no day|Canoa|388|71.2 estimate|53.5 estimate|20.3 estimate"
}

test "an empty shelter brings only its stock" {
  tab = open_tab("/")
  overtype(tab, market, :people, "0")
  merge_row(tab, market, "Guara-Guara school")
  expect entries(tab, school) == "Guara-Guara school|640|Mar 1|Esperança|2,600|370|120|130"
  expect maize(tab) == "20, 22, 35, 17, 6, 3" and selected(tab) == "Guara-Guara school"
}

test "a merge is refused past a limit, and made at it" {
  set_time_limit(120s)
  (heading, too_much, most, reason, total) = each(
    (Heading.people, "99906", "99905", "100,001 people, over the limit of 100,000", "100,000"),
    (
      Heading.maize_stock,
      "999850.01",
      "999850",
      "1,000,000.01 kg of maize, over the limit of 1,000,000 kg",
      "1,000,000",
    ),
  )
  tab = open_tab("/")
  overtype(tab, clinic, heading, too_much)
  before = saved_sheet(tab)
  ask_to_merge(tab, ridge, "Grudja clinic")
  expect alerts(tab) == ["Grudja clinic would have {reason}."]
  expect tab.is_disabled("Merge") and totals(tab) == ""
  tab.click("Cancel")
  expect saved_sheet(tab) == before

  overtype(tab, clinic, heading, most)
  merge_row(tab, ridge, "Grudja clinic")
  expect cells_under(tab, heading)[clinic] == total
}

test "of two shelters with one name, only the one that's picked changes" {
  set_time_limit(120s)
  (into, label) = each(
    (church, "Grudja clinic (1 of 2): 310 people, Esperança"),
    (clinic, "Grudja clinic (2 of 2): 150 people, Canoa"),
  )
  tab = open_tab("/")
  overtype(tab, church, :name, "Grudja clinic")
  var sheet = saved_sheet(tab)
  merge_row(tab, ridge, label)
  after = saved_sheet(tab)
  expect after.shelters[into].people == if into == church { 405 } else { 245 }
  expect tab.texts(css(".detail p"))[0] == if into == church { "405 people" } else { "245 people" }
  sheet.shelters[into] = after.shelters[into]
  expect after.shelters == sheet.shelters[..ridge]
}

test "shelters whose names only look alike are told apart, even if nothing else differs" {
  names: List<Text> = ["Ridge", "Búzi camp", "Mill", "buzi  camp ", "Búzi camp"]
  shelters = List.filled_by(names.size, id => Shelter { id, name: names[id] })
  tab = open_with(Sheet { counted_on: march(1), shelters })
  tab.click("Merge into…")
  expect tab.texts(css(".merge option"))[1..] == [
    "Búzi camp (1 of 3): population unknown, no boat",
    "Mill",
    "buzi camp (2 of 3): population unknown, no boat",
    "Búzi camp (3 of 3): population unknown, no boat",
  ]
}

test "with one shelter, there's no merge to offer" {
  tab = open_tab("/")
  for button in ["New", "Empty sheet", "Replace", "Add shelter"] { tab.click(button) }
  expect tab.is_visible("Remove shelter") and not tab.is_visible("Merge into…")
  tab.click("Add shelter")
  expect tab.is_visible("Merge into…")
}
