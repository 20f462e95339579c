import test_tabs { css, open_tab }
import ./example { example_sheet }
import ./fixtures { church, march, school, small_sheet }
import ./sheet { Shelter, Terms }
import ./steps {
  Heading, cell, cells_under, enter, open_small, open_with, overtype, paste_at, replace_with,
  saved_sheet, store_sheet, store_text,
}
import ./supplies { BySupply, Supply }

with test_tabs

test "the sheet is still there after a reload" {
  tab = open_small()
  enter(tab, "Name of this sheet", "Púnguè")
  overtype(tab, 0, :maize_send, "1")
  tab.reload()
  expect tab.value("Name of this sheet") == "Púnguè"
  expect cells_under(tab, :maize_send) == ["typed 1", "7", "4"]
}

test "an edit can be undone and redone, and a refused one isn't a step" {
  tab = open_small()
  overtype(tab, 0, :maize_send, "1")
  overtype(tab, 1, :maize_send, "99")
  tab.press("ctrl+z")
  expect cells_under(tab, :maize_send) == ["5", "4", "3"] and tab.is_disabled("Undo")
  tab.click("Redo")
  expect cells_under(tab, :maize_send) == ["typed 1", "7", "4"]
  overtype(tab, 0, :maize_send, "2")
  for (keys, typed) in [("ctrl+z", 1), ("ctrl+shift+z", 2)] {
    tab.press(keys)
    expect cells_under(tab, :maize_send)[0] == "typed {typed}"
  }
}

test "two tabs can't type the same sacks twice, or undo each other's work" {
  first = open_small()
  second = open_tab("/")
  overtype(first, 0, :maize_send, "8")
  overtype(second, 1, :maize_send, "8")
  overtype(second, 1, :maize_send, "3")
  expect cells_under(first, :maize_send) == ["typed 8", "typed 3", "1"]
  expect first.is_disabled("Undo")
}

test "the page says when the saved sheet is damaged" {
  tab = open_tab("/")
  store_text(tab, "not a sheet")
  tab.reload()
  expect tab.is_visible("The saved sheet couldn't be read, so this is the example.")
}

test "a saved sheet that has no plan counts as damaged" {
  var sheet = small_sheet()
  sheet.shelters[0].typed.maize = 13
  tab = open_with(sheet)
  expect tab.is_visible("The saved sheet couldn't be read, so this is the example.")
  expect cells_under(tab, :name).size == 7
}

test "edits stay on the screen when the browser can't save them" {
  tab = open_small()
  tab.set_storage_full(true)
  overtype(tab, 0, :maize_send, "8")
  overtype(tab, 1, :maize_send, "3")
  expect cells_under(tab, :maize_send) == ["typed 8", "typed 3", "1"]
}

fn typed_sheet() -> Sheet {
  var sheet = small_sheet()
  sheet.shelters[1].typed = BySupply { maize: 3, beans: 1, oil: 4, soap: 0 }
  sheet.shelters[2].typed.maize = 1
  sheet
}

test "each of a supply's cells and fields changes its own figure, and nothing else" {
  set_time_limit(120s)
  var sheet = typed_sheet()
  tab = open_with(sheet)
  for supply in Supply.all {
    stock = Int(Heading.maize_stock) + 3 * Int(supply)
    overtype(tab, 1, Heading.all[stock], "77")
    enter(tab, "{supply.label} in the warehouse", "40")
    enter(tab, "{supply.label} in each {supply.pack}", "12.5")
    enter(tab, "{supply.label} daily ration", "33")
    sheet.shelters[1].stock.at(supply) = 77
    sheet.terms.at(supply) = Terms { warehouse: 40, pack: 12.5, ration: 33 }
    expect saved_sheet(tab) == sheet

    overtype(tab, 1, Heading.all[stock + 1], "2")
    sheet.shelters[1].typed.at(supply) = 2
    expect saved_sheet(tab) == sheet
  }
}

test "a paste changes just the cells under it, and is one step for Undo and Redo" {
  tab = open_with(typed_sheet())
  paste_at(tab, 1, :name, "Mill\t90\t5/3/2027\tEgret\t8\nFarm\t\t6/3/2027\tHeron\t9")
  var moved = typed_sheet()
  moved.shelters[1] = Shelter {
    ..moved.shelters[1],
    name: "Mill",
    people: 90,
    reachable_on: march(5),
    boat_id: 4,
  }

  moved.shelters[2] = Shelter {
    ..moved.shelters[2],
    name: "Farm",
    reachable_on: march(6),
    boat_id: 7,
  }

  moved.shelters[1].stock.maize = 8
  moved.shelters[2].stock.maize = 9
  expect saved_sheet(tab) == moved

  paste_at(tab, 0, :maize_send, "2\n\n0")
  var retyped = copy moved
  retyped.shelters[0].typed.maize = 2
  retyped.shelters[1].typed.maize = none
  retyped.shelters[2].typed.maize = 0
  expect saved_sheet(tab) == retyped

  for (button, sheet) in [
    ("Undo", moved),
    ("Undo", typed_sheet()),
    ("Redo", moved),
    ("Redo", retyped),
  ] {
    tab.click(button)
    expect saved_sheet(tab) == sheet
  }
}

test "a yes to removing the clinic doesn't remove a shelter that has taken its id" {
  first = open_small()
  second = open_tab("/")
  first.click(cell(2, :name))
  first.click("Remove shelter")
  replace_with(second, "Example sheet")
  first.click("Remove")
  expect saved_sheet(first).shelters.size == 7
  expect first.is_visible("Not changed. Clinic has been changed or removed in another tab.")
}

test "Undo after a new sheet brings back what another tab saved while this one slept" {
  tab = open_small()
  store_sheet(tab, typed_sheet(), is_heard: false)
  replace_with(tab, "Empty sheet")
  tab.click("Undo")
  expect saved_sheet(tab) == typed_sheet()
}

test "no button loses what another tab has saved unheard" {
  set_time_limit(240s)
  button = each(
    "Add shelter",
    "Add boat",
    "Remove Egret",
    "Clear 5 typed allocations",
    "Remove shelter",
    "New",
    "Undo",
  )
  tab = open_with(typed_sheet())
  enter(tab, "Days to cover", "9")

  // Its shelters have the same ids, and are other places.
  var theirs = typed_sheet()
  for edit shelter in theirs.shelters { shelter.name = "Farm {shelter.id}" }
  store_sheet(tab, theirs, is_heard: false)

  if button == "New" { replace_with(tab, "Example sheet") } else { tab.click(button) }
  if button == "Remove shelter" { tab.click("Remove") }
  farms = saved_sheet(tab).shelters.count(shelter => shelter.name.starts_with("Farm"))
  expect farms == if button == "New" { 0 } else { 3 }
  if tab.is_enabled("Undo") { tab.click("Undo") }
  expect saved_sheet(tab) == theirs
}

test "Redo doesn't save over what another tab has saved unheard" {
  set_time_limit(120s)
  tab = open_tab("/")
  enter(tab, "Days to cover", "9")
  tab.click("Undo")
  var theirs = example_sheet(march(1))
  theirs.shelters[school].people = 1200
  store_sheet(tab, theirs, is_heard: false)

  if each(true, false) {
    tab.click("Redo")
  } else {
    tab.press_in(css("[role=grid]"), "ctrl+shift+z")
  }

  expect saved_sheet(tab) == theirs and tab.value("Days to cover") == "14"
  expect cells_under(tab, :maize_send) == ["60", "5", "0", "25", "11", "6", "3"]
}

test "the browser asks before edits that it couldn't save are thrown away" {
  tab = open_small()
  tab.set_storage_full(true)
  overtype(tab, 0, :maize_send, "8")
  tab.click("Dismiss")
  tab.reload()
  expect tab.browser_messages() == ["Leave site?"]

  // It doesn't ask again once a save has worked.
  overtype(tab, 0, :maize_send, "8")
  tab.set_storage_full(false)
  overtype(tab, 1, :maize_send, "3")
  tab.reload()
  expect tab.browser_messages().size == 1
  expect cells_under(tab, :maize_send) == ["typed 8", "typed 3", "1"]
}

test "typing the figure that's already there is no step, and leaves Redo on offer" {
  tab = open_tab("/")
  overtype(tab, school, :people, "700")
  tab.click("Undo")
  overtype(tab, school, :people, "640")
  expect tab.is_disabled("Undo") and tab.is_enabled("Redo")
  overtype(tab, church, :people, "300")
  expect tab.is_disabled("Redo")
}
