import test_tabs { BrowserTab, css, open_blank_tab, open_tab }
import ./example { example_sheet }
import ./fixtures {
  boa_viagem, camp, canoa, church, clinic, esperanca, large_sheet, march, marked, market, mission,
  ridge, sailed_example, school,
}
import ./steps {
  Heading, cell, cells_under, open_with, overtype, press_keys, replace_with, saved_sheet, sort_by,
  start_round, store_sheet, warehouse,
}

with test_tabs

fn ask_to_merge(tab: BrowserTab, row: Int, into: Str) {
  tab.click(cell(row, :name))
  tab.click("Merge into…")
  tab.type("Shelter that stays", into)
}

fn merge_row(tab: BrowserTab, row: Int, into: Str) {
  ask_to_merge(tab, row, into)
  tab.click("Merge")
}

fn totals(tab: BrowserTab) -> Text { tab.texts(css(".merge dd")).join("|") }
fn alerts(tab: BrowserTab) -> List<Text> { tab.texts(css(".merge .alert")) }
fn selected(tab: BrowserTab) -> Text { tab.texts(css(".detail h3")).join("|") }

fn row_of(tab: BrowserTab, name: Str) -> Int {
  cells_under(tab, :name).find(name) else panic("that shelter is in the grid")
}

// All that's entered in a row, but for its allocations.
fn entries(tab: BrowserTab, row: Int) -> Text {
  headings: List<Heading> = [
    :name, :people, :delivery, :boat, :maize_stock, :beans_stock, :oil_stock, :soap_stock,
  ]
  headings.flat_map(heading => tab.texts(cell(row, heading))).join("|")
}

test "the other shelters are offered in the sheet's order, with none picked" {
  tab = open_tab("/")
  sort_by(tab, :people)
  ask_to_merge(tab, row_of(tab, "Bandua church"), "Grudja clinic")
  tab.press("escape")
  tab.click("Merge into…")
  expect tab.texts(css(".merge option")) == [
    "Pick a shelter", "Guara-Guara school", "Búzi town market", "Estaquinha mission",
    "Inharongue camp", "Grudja clinic", "Munamícua ridge",
  ]
  expect tab.value("Shelter that stays") == "" and totals(tab) == "" and tab.is_disabled("Merge")
}

test "the ridge is merged into the clinic as one step, after a look that changes nothing" {
  set_time_limit(120s)
  tab = open_tab("/")
  ask_to_merge(tab, ridge, "Grudja clinic")
  expect tab.texts(css(".merge h3")) == ["Grudja clinic will have"]
  expect tab.texts(css(".merge dt")) == ["People", "Maize", "Beans", "Oil", "Soap"]
  expect totals(tab) == "245|210 kg|55 kg|24 kg|15 kg" and alerts(tab) == []
  tab.click("Cancel")
  expect tab.is_disabled("Undo") and cells_under(tab, :name).size == 7

  merge_row(tab, ridge, "Grudja clinic")
  expect tab.count(css(".merge")) == 0 and selected(tab) == "Grudja clinic"
  expect entries(tab, 5) == "Grudja clinic|245|Mar 4|Canoa|210|55|24|15"
  expect cells_under(tab, :maize_send) == ["46", "12", "0", "29", "14", "9"]
  expect cells_under(tab, :maize_cover)[5] == "2.1 → 7.5"
  tab.click("Shortfalls")
  expect tab.texts(css(".missing tbody tr"))[0]
    .starts_with("Grudja clinic 245 people 2 sacks missing")
  tab.click("Loading lists")
  expect tab.count(css(".paper:last-of-type .signature")) == 1
  expect tab.is_visible("Load 599 kg. The limit is 600 kg.")

  after = saved_sheet(tab)
  tab.click("Undo")
  expect saved_sheet(tab) == example_sheet(march(1)) and tab.is_disabled("Undo")
  tab.click("Redo")
  tab.reload()
  expect saved_sheet(tab) == after
  expect cells_under(tab, :maize_send) == ["46", "12", "0", "29", "14", "9"]
}

test "the clinic merged into the ridge has the ridge's day" {
  tab = open_tab("/")
  merge_row(tab, clinic, "Munamícua ridge")
  expect entries(tab, 5) == "Munamícua ridge|245|Mar 3|Canoa|210|55|24|15"
  expect cells_under(tab, :maize_send) == ["46", "12", "0", "29", "13", "10"]
  expect selected(tab) == "Munamícua ridge"
  expect tab.texts(css(".supply-card .badge")).all(badge => badge.ends_with(" short"))
  tab.click("Loading lists")
  expect tab.is_visible("Load 588 kg. The limit is 600 kg.")
}

test "in a sorted grid, the shelter that stays is selected in its new place" {
  set_time_limit(120s)
  tab = open_tab("/")
  sort_by(tab, :people)
  merge_row(tab, row_of(tab, "Estaquinha mission"), "Bandua church")
  expect selected(tab) == "Bandua church"
  expect cells_under(tab, :people) == ["95", "150", "480", "640", "730", "unknown"]
  expect tab.is_visible("33 sacks short: boat full.")

  tab.reload()
  expect entries(tab, church) == "Bandua church|730|Mar 2|Esperança|900|185|200|60"
  expect cells_under(tab, :maize_send) == ["37", "31", "0", "21", "6", "3"]
  expect tab.texts(css(".supply-card p"))[0] == "98 sacks to send, 12 left over"
  tab.click("Loading lists")
  expect tab.is_visible("Load 3,999 kg. The limit is 4,000 kg.")
}

test "she's told that the closing shelter's typed allocation goes, and the other's stays" {
  set_time_limit(120s)
  tab = open_tab("/")
  overtype(tab, mission, :maize_send, "5")
  overtype(tab, church, :beans_send, "2")
  before = saved_sheet(tab)
  ask_to_merge(tab, mission, "Bandua church")
  expect alerts(tab) == [
    "The typed allocation for Estaquinha mission will go with its row, and won't be carried over: 5 sacks of maize.",
  ]
  tab.click("Merge")
  expect tab.texts(css(".packs.typed")) == ["typed 2"]
  expect cells_under(tab, :beans_send)[church] == "typed 2"
  expect cells_under(tab, :maize_send) == ["38", "32", "0", "21", "6", "3"]
  tab.click("Undo")
  expect saved_sheet(tab) == before and cells_under(tab, :maize_send)[mission] == "typed 5"
}

test "every allocation that goes is named, even a typed 0" {
  var sheet = example_sheet(march(1))
  sheet.shelters[ridge].typed.beans = 0
  sheet.shelters[ridge].typed.soap = 1
  tab = open_with(sheet)
  ask_to_merge(tab, ridge, "Grudja clinic")
  expect alerts(tab) == [
    "The typed allocations for Munamícua ridge will go with its row, and won't be carried over: 0 sacks of beans, 1 carton of soap.",
  ]
}

test "a merged stock is an estimate if either part was" {
  set_time_limit(120s)
  tab = open_with(marked(example_sheet(march(1)), [esperanca, boa_viagem, canoa]))
  start_round(tab, "2027-03-05")
  overtype(tab, clinic, :maize_stock, "240")
  overtype(tab, clinic, :oil_stock, "36")
  overtype(tab, ridge, :maize_stock, "148")
  ask_to_merge(tab, ridge, "Grudja clinic")
  expect totals(tab) == "245|388 kg|estimate 71.2 kg|estimate 53.5 kg|estimate 20.3 kg"
  tab.click("Merge")
  expect entries(tab, clinic)
    == "Grudja clinic|245|no day|Canoa|388|71.2 estimate|53.5 estimate|20.3 estimate"
}

test "an empty shelter brings only its stock" {
  tab = open_tab("/")
  overtype(tab, market, :people, "0")
  merge_row(tab, market, "Guara-Guara school")
  expect entries(tab, school) == "Guara-Guara school|640|Mar 1|Esperança|2,600|370|120|130"
  expect cells_under(tab, :maize_send) == ["20", "22", "35", "17", "6", "3"]
  expect selected(tab) == "Guara-Guara school"
}

test "a merge is refused past a limit, and made at it" {
  set_time_limit(120s)
  (heading, too_much, most, reason, total) = each(
    (Heading.people, "99906", "99905", "100,001 people, over the limit of 100,000", "100,000"),
    (
      Heading.maize_stock,
      "999850.01",
      "999850",
      "1,000,000.01 kg of maize, over the limit of 1,000,000 kg",
      "1,000,000",
    ),
  )
  tab = open_tab("/")
  overtype(tab, clinic, heading, too_much)
  before = saved_sheet(tab)
  ask_to_merge(tab, ridge, "Grudja clinic")
  expect alerts(tab) == ["Grudja clinic would have {reason}."]
  expect tab.is_disabled("Merge") and totals(tab) == ""
  tab.click("Cancel")
  expect saved_sheet(tab) == before

  overtype(tab, clinic, heading, most)
  merge_row(tab, ridge, "Grudja clinic")
  expect cells_under(tab, heading)[clinic] == total
}

test "of two shelters with one name, only the one that's picked changes" {
  set_time_limit(120s)
  (into, label) = each(
    (church, "Grudja clinic (1 of 2): 310 people, Esperança"),
    (clinic, "Grudja clinic (2 of 2): 150 people, Canoa"),
  )
  tab = open_tab("/")
  overtype(tab, church, :name, "Grudja clinic")
  var sheet = saved_sheet(tab)
  merge_row(tab, ridge, label)
  after = saved_sheet(tab)
  expect after.shelters[into].people == if into == church { 405 } else { 245 }
  expect tab.texts(css(".detail p"))[0] == if into == church { "405 people" } else { "245 people" }
  sheet.shelters[into] = after.shelters[into]
  expect after.shelters == sheet.shelters[..ridge]
}

test "shelters whose names only look alike are told apart, even if nothing else differs" {
  names: List<Text> = ["Ridge", "Búzi camp", "Mill", "buzi  camp ", "Búzi camp"]
  shelters = List.filled_by(names.size, id => Shelter { id, name: names[id] })
  tab = open_with(Sheet { counted_on: march(1), shelters })
  tab.click("Merge into…")
  expect tab.texts(css(".merge option"))[1..] == [
    "Búzi camp (1 of 3): population unknown, no boat",
    "Mill",
    "buzi camp (2 of 3): population unknown, no boat",
    "Búzi camp (3 of 3): population unknown, no boat",
  ]
}

test "with one shelter, there's no merge to offer" {
  tab = open_tab("/")
  replace_with(tab, "Empty sheet")
  tab.click("Add shelter")
  expect tab.is_visible("Remove shelter") and not tab.is_visible("Merge into…")
  tab.click("Add shelter")
  expect tab.is_visible("Merge into…")
}

test "an unknown population has to be typed first, whichever shelter has it" {
  (from, into) = each((camp, "Guara-Guara school"), (school, "Inharongue camp"))
  tab = open_tab("/")
  ask_to_merge(tab, from, into)
  expect alerts(tab) == [
    "The population of Inharongue camp is unknown, so the people can't be added up. Type a figure for it first.",
  ]
  expect tab.is_disabled("Merge") and totals(tab) == ""
  tab.click("Cancel")
  overtype(tab, camp, :people, "200")
  ask_to_merge(tab, from, into)
  expect totals(tab) == "840|650 kg|200 kg|110 kg|30 kg"
}

test "an empty shelter that takes in an unknown population is listed for attention" {
  tab = open_tab("/")
  overtype(tab, school, :people, "0")
  ask_to_merge(tab, camp, "Guara-Guara school")
  expect totals(tab) == "unknown|650 kg|200 kg|110 kg|30 kg"
  tab.click("Merge")
  expect cells_under(tab, :people)[school] == "unknown"
  expect tab.has_text(css(".concerns", showing: "Guara-Guara school"), "Population unknown.")
}

test "a stop that's aboard can't close, and keeps its packs when it takes another in" {
  tab = open_with(sailed_example())
  (shelves, aboard) = (warehouse(tab), cells_under(tab, :maize_send)[..mission].list())
  tab.click("Merge into…")
  expect alerts(tab) == [
    "The packs for Guara-Guara school have left on Esperança, so it can't be merged into another until a round has delivered them.",
  ]
  tab.type("Shelter that stays", "Bandua church")
  expect tab.is_disabled("Merge") and totals(tab) == ""
  tab.click("Cancel")

  merge_row(tab, mission, "Guara-Guara school")
  expect entries(tab, school) == "Guara-Guara school|1,060|Mar 1|Esperança has left|550|310|250|35"
  expect warehouse(tab) == shelves and cells_under(tab, :maize_send)[..mission] == aboard
}

test "a merge is made from the keyboard, and leaves the cursor on the shelter that stays" {
  set_time_limit(120s)
  tab = open_tab("/")
  tab.focus(css("[role=grid]"))
  tab.press("down")

  // The headings' eight sort buttons and "Remove shelter" come first.
  for _ in 0..10 { tab.press("tab") }
  tab.press("enter")
  expect tab.is_focused("Shelter that stays")
  tab.press("escape")
  expect tab.is_focused("Merge into…") and tab.is_disabled("Undo")

  for key in ["enter", "down", "down", "down", "tab", "tab", "enter"] { tab.press(key) }
  expect selected(tab) == "Estaquinha mission" and tab.is_focused(css("[role=grid]"))
  expect entries(tab, 2) == "Estaquinha mission|730|Mar 2|Boa Viagem|900|185|200|60"
  tab.press("ctrl+z")
  expect saved_sheet(tab) == example_sheet(march(1))
}

test "when the last two shelters are merged, the focus isn't lost with the button" {
  var sheet = example_sheet(march(1))
  sheet.shelters.truncate(2)
  tab = open_with(sheet)
  merge_row(tab, school, "Bandua church")
  expect not tab.is_visible("Merge into…") and tab.is_focused(css("[role=grid]"))
  expect selected(tab) == "Bandua church"
}

test "a figure that's still being typed is part of the merge" {
  tab = open_tab("/")
  tab.click(cell(ridge, :people))
  press_keys(tab, "100")
  tab.click("Merge into…")
  tab.type("Shelter that stays", "Grudja clinic")
  expect totals(tab) == "250|210 kg|55 kg|24 kg|15 kg"
}

test "on a small phone, a district's shelters can be merged, however long their names" {
  set_time_limit(120s)
  var sheet = large_sheet()
  name = "Escola" + "Primária".repeat(12)
  sheet.shelters[0].name = "Nhamatanda".repeat(8)
  sheet.shelters[0].typed.maize = 1
  sheet.shelters[119].name = name
  tab = open_blank_tab()
  tab.add_touch_screen()
  tab.resize(320, 568)
  tab.visit("/")
  store_sheet(tab, sheet)
  tab.tap("Merge into…")
  tab.type("Shelter that stays", name)
  box = tab.bounding_box(css(".merge"))
  expect box.x >= 0.0 and box.x + box.width <= 320.0
  expect tab.count(css(".merge option")) == 120 and not tab.overflows_horizontally(css(".merge"))
  tab.tap("Merge")
  expect saved_sheet(tab).shelters.size == 119 and selected(tab) == name
  expect not tab.overflows_horizontally(css("html"))
}

test "a merge isn't made if another tab has changed either shelter unheard" {
  (row, name) = each((ridge, "Munamícua ridge"), (clinic, "Grudja clinic"))
  tab = open_tab("/")
  ask_to_merge(tab, ridge, "Grudja clinic")
  var theirs = example_sheet(march(1))
  theirs.shelters[row].typed.maize = 1
  store_sheet(tab, theirs, is_heard: false)
  tab.click("Merge")
  expect alerts(tab) == ["{name} has been changed or removed in another tab."]
  expect saved_sheet(tab) == theirs and tab.is_disabled("Merge")
}

test "a merge keeps what another tab has saved unheard for the other shelters" {
  tab = open_tab("/")
  ask_to_merge(tab, ridge, "Grudja clinic")
  var theirs = example_sheet(march(1))
  _ = theirs.shelters.remove(school)
  store_sheet(tab, theirs, is_heard: false)
  tab.click("Merge")
  expect cells_under(tab, :people) == ["310", "480", "420", "unknown", "245"]
  expect selected(tab) == "Grudja clinic"
  tab.click("Undo")
  expect saved_sheet(tab) == theirs
}

test "two tabs can't both merge the same people, and a changed shelter can be picked again" {
  set_time_limit(120s)
  (first, second, third) = (open_tab("/"), open_tab("/"), open_tab("/"))
  ask_to_merge(first, ridge, "Grudja clinic")
  ask_to_merge(second, ridge, "Bandua church")
  ask_to_merge(third, mission, "Grudja clinic")
  first.click("Merge")
  expect alerts(second) == ["Munamícua ridge has been changed or removed in another tab."]
  expect alerts(third) == ["Grudja clinic has been changed or removed in another tab."]
  expect second.is_disabled("Merge") and third.is_disabled("Merge")
  expect third.value("Shelter that stays") == ""

  third.type("Shelter that stays", "Grudja clinic")
  third.click("Merge")
  expect cells_under(first, :people) == ["640", "310", "480", "unknown", "665"]
}
