import test_tabs { open_tab }
import ./fixtures { small_sheet }
import ./steps { cells_under, enter, open_small, open_with, overtype }

with test_tabs

test "the sheet is still there after a reload" {
  tab = open_small()
  enter(tab, "Name of this sheet", "Púnguè")
  overtype(tab, 0, :maize_send, "1")
  tab.reload()
  expect tab.value("Name of this sheet") == "Púnguè"
  expect cells_under(tab, :maize_send) == ["typed 1", "7", "4"]
}

test "an edit can be undone and redone, and a refused one isn't a step" {
  tab = open_small()
  overtype(tab, 0, :maize_send, "1")
  overtype(tab, 1, :maize_send, "99")
  tab.press("ctrl+z")
  expect cells_under(tab, :maize_send) == ["5", "4", "3"] and tab.is_disabled("Undo")
  tab.click("Redo")
  expect cells_under(tab, :maize_send) == ["typed 1", "7", "4"]
}

test "two tabs can't type the same sacks twice, or undo each other's work" {
  first = open_small()
  second = open_tab("/")
  overtype(first, 0, :maize_send, "8")
  overtype(second, 1, :maize_send, "8")
  overtype(second, 1, :maize_send, "3")
  expect cells_under(first, :maize_send) == ["typed 8", "typed 3", "1"]
  expect first.is_disabled("Undo")
}

test "the page says when the saved sheet is damaged" {
  tab = open_tab("/")
  tab.store(:unsent, "ration-sheet", "not a sheet")
  tab.reload()
  expect tab.is_visible("The saved sheet couldn't be read, so this is the example.")
}

test "a saved sheet that has no plan counts as damaged" {
  var sheet = small_sheet()
  sheet.shelters[0].typed.maize = 13
  tab = open_with(sheet)
  expect tab.is_visible("The saved sheet couldn't be read, so this is the example.")
  expect cells_under(tab, :name).size == 7
}

test "edits stay on the screen when the browser can't save them" {
  tab = open_small()
  tab.set_storage_full(true)
  overtype(tab, 0, :maize_send, "8")
  overtype(tab, 1, :maize_send, "3")
  expect cells_under(tab, :maize_send) == ["typed 8", "typed 3", "1"]
}
