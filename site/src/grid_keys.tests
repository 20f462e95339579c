import test_tabs { css, open_tab }
import ./example { example_sheet }
import ./fixtures { church, clinic, march, market, ridge, school }
import ./steps {
  cell, cells_under, current_cell, editor, press_each, press_keys, saved_sheet, sort_by,
}

with test_tabs

test "Up and Down end an entry, and each figure is one step for Undo" {
  set_time_limit(120s)
  (row, first, key, second) = each((school, "250", "down", "60"), (church, "60", "up", "250"))
  tab = open_tab("/")
  tab.click(cell(row, :maize_stock))
  press_keys(tab, first)
  tab.press(key)
  press_keys(tab, second)
  tab.press("enter")
  expect cells_under(tab, :maize_stock) == ["250", "60", "2,300", "250", "350", "60", "150"]
  expect cells_under(tab, :maize_send) == ["42", "21", "0", "26", "12", "6", "3"]

  tab.click("Undo")
  expect cells_under(tab, :maize_stock)[..2]
    == if row == school { ["250", "650"] } else { ["300", "60"] }
  tab.click("Undo")
  expect saved_sheet(tab) == example_sheet(march(1))
}

test "Left and Right end an entry that was begun by typing" {
  tab = open_tab("/")
  tab.click(cell(clinic, :people))
  for (text, key) in [("200", "right"), ("5/3", "left"), ("180", "enter")] {
    press_keys(tab, text)
    tab.press(key)
  }

  expect (cells_under(tab, :people)[clinic], cells_under(tab, :delivery)[clinic])
    == ("180", "Mar 5")
  expect cells_under(tab, :maize_send) == ["46", "13", "0", "29", "14", "5", "3"]
}

test "Left moves within an entry that was opened, and Down ends it" {
  tab = open_tab("/")
  tab.click(cell(church, :people))
  press_each(tab, ["F2", "end", "left", "5", "down"])
  expect cells_under(tab, :people)[church] == "3,150"
  expect tab.count(current_cell(market, :people)) == 1
}

test "Down in the last row saves the entry, and stays there" {
  tab = open_tab("/")
  tab.click(cell(ridge, :people))
  press_each(tab, ["1", "0", "0", "down"])
  expect cells_under(tab, :people)[ridge] == "100"
  expect tab.count(current_cell(ridge, :people)) == 1
}

test "an arrow leaves a bad entry open with the reason, as Enter does" {
  set_time_limit(120s)
  tab = open_tab("/")
  tab.click(cell(school, :maize_stock))
  press_each(tab, ["a", "b", "c", each("enter", "down", "right")])
  expect tab.value(editor()) == "abc" and tab.is_focused(editor())
  expect tab.texts(css(".grid-news")) == [
    "Maize kg on hand: Give from 0 to 1,000,000 kg, with at most two decimals, such as 2300 or 12.5.",
  ]
  expect tab.count(current_cell(school, :maize_stock)) == 1 and tab.is_disabled("Undo")
}

test "Down goes to the shelter that was below, though saving moves the rows" {
  tab = open_tab("/")
  sort_by(tab, :people)
  tab.click(cell(0, :people))
  press_each(tab, ["9", "0", "0", "down", "1", "6", "0", "enter"])
  expect saved_sheet(tab).shelters.map(shelter => shelter.people else 0)
    == [640, 310, 480, 420, 0, 160, 900]
  tab.reload()
  expect cells_under(tab, :maize_send) == ["46", "12", "0", "29", "14", "1", "8"]
}

test "an arrow with Ctrl or Shift ends an entry as a plain one does" {
  tab = open_tab("/")
  tab.click(cell(school, :people))
  for (text, key) in [("700", "ctrl+down"), ("300", "shift+right"), ("3/3", "enter")] {
    press_keys(tab, text)
    tab.press(key)
  }

  expect cells_under(tab, :people)[..2] == ["700", "300"]
  expect cells_under(tab, :delivery)[church] == "Mar 3"
  expect cells_under(tab, :maize_send) == ["49", "11", "0", "28", "13", "6", "3"]
}

test "Down moves on from an entry that the sheet refuses, which is no step for Undo" {
  tab = open_tab("/")
  tab.click(cell(school, :maize_send))
  press_each(tab, ["5", "0", "0", "down"])
  expect tab.is_visible(
    "Not changed. Typed maize would come to 500 sacks, with only 110 in the warehouse."
  )
  press_each(tab, ["5", "enter"])
  expect cells_under(tab, :maize_send) == ["49", "typed 5", "0", "32", "15", "6", "3"]
  tab.click("Undo")
  expect saved_sheet(tab) == example_sheet(march(1)) and tab.is_disabled("Undo")
}
