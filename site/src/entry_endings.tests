// Every test of how an entry in the grid ends goes here, under the heading that fits, if its answer
// was worked out by hand. One that's compared with a model goes in entry_model.tests.
import test_tabs { BrowserTab, css, open_tab, role }
import ./example { example_sheet }
import ./fixtures { camp, church, clinic, march, market, ridge, school, with_boats }
import ./steps {
  Heading, cell, cells_under, click_slowly, current_cell, double_tap, editor, header, open_small,
  open_with, open_with_touch, overtype, press_each, press_keys, saved_sheet, sort_button, sort_by,
  store_sheet, swipe_from, take_refusal,
}

with test_tabs

// Ended by a key

test "Up and Down end an entry, and each figure is one step for Undo" {
  set_time_limit(120s)
  (row, first, key, second) = each((school, "250", "down", "60"), (church, "60", "up", "250"))
  tab = open_tab("/")
  tab.click(cell(row, :maize_stock))
  press_keys(tab, first)
  tab.press(key)
  press_keys(tab, second)
  tab.press("enter")
  expect cells_under(tab, :maize_stock) == ["250", "60", "2,300", "250", "350", "60", "150"]
  expect cells_under(tab, :maize_send) == ["42", "21", "0", "26", "12", "6", "3"]

  tab.click("Undo")
  expect cells_under(tab, :maize_stock)[..2]
    == if row == school { ["250", "650"] } else { ["300", "60"] }
  tab.click("Undo")
  expect saved_sheet(tab) == example_sheet(march(1))
}

test "Left and Right end an entry that was begun by typing" {
  tab = open_tab("/")
  tab.click(cell(clinic, :people))
  for (text, key) in [("200", "right"), ("5/3", "left"), ("180", "enter")] {
    press_keys(tab, text)
    tab.press(key)
  }

  expect (cells_under(tab, :people)[clinic], cells_under(tab, :delivery)[clinic])
    == ("180", "Mar 5")
  expect cells_under(tab, :maize_send) == ["46", "13", "0", "29", "14", "5", "3"]
}

test "Left moves within an entry that was opened, and Down ends it" {
  tab = open_tab("/")
  tab.click(cell(church, :people))
  press_each(tab, ["F2", "end", "left", "5", "down"])
  expect cells_under(tab, :people)[church] == "3,150"
  expect tab.count(current_cell(market, :people)) == 1
}

test "Down in the last row saves the entry, and stays there" {
  tab = open_tab("/")
  tab.click(cell(ridge, :people))
  press_each(tab, ["1", "0", "0", "down"])
  expect cells_under(tab, :people)[ridge] == "100"
  expect tab.count(current_cell(ridge, :people)) == 1
}

test "Down goes to the shelter that was below, though saving moves the rows" {
  tab = open_tab("/")
  sort_by(tab, :people)
  tab.click(cell(0, :people))
  press_each(tab, ["9", "0", "0", "down", "1", "6", "0", "enter"])
  expect saved_sheet(tab).shelters.map(shelter => shelter.people else 0)
    == [640, 310, 480, 420, 0, 160, 900]
  tab.reload()
  expect cells_under(tab, :maize_send) == ["46", "12", "0", "29", "14", "1", "8"]
}

test "an arrow with Ctrl or Shift ends an entry as a plain one does" {
  tab = open_tab("/")
  tab.click(cell(school, :people))
  for (text, key) in [("700", "ctrl+down"), ("300", "shift+right"), ("3/3", "enter")] {
    press_keys(tab, text)
    tab.press(key)
  }

  expect cells_under(tab, :people)[..2] == ["700", "300"]
  expect cells_under(tab, :delivery)[church] == "Mar 3"
  expect cells_under(tab, :maize_send) == ["49", "11", "0", "28", "13", "6", "3"]
}

test "Down moves on from an entry that the sheet refuses, which is no step for Undo" {
  tab = open_tab("/")
  tab.click(cell(school, :maize_send))
  press_each(tab, ["5", "0", "0", "down"])
  expect tab.is_visible(
    "Not changed. Typed maize would come to 500 sacks, with only 110 in the warehouse."
  )
  press_each(tab, ["5", "enter"])
  expect cells_under(tab, :maize_send) == ["49", "typed 5", "0", "32", "15", "6", "3"]
  tab.click("Undo")
  expect saved_sheet(tab) == example_sheet(march(1)) and tab.is_disabled("Undo")
}

// Ended by a click or a touch

// The ridge is first and the clinic second, until the ridge's 400 kg are saved.
fn type_for_the_ridge() -> BrowserTab {
  tab = open_tab("/")
  sort_by(tab, :maize_cover)
  expect cells_under(tab, :name)[..2] == ["Munamícua ridge", "Grudja clinic"]
  tab.click(cell(0, :maize_stock))
  press_keys(tab, "400")
  tab
}

test "a click goes to the shelter that she pressed, though saving moves the rows" {
  set_time_limit(120s)
  tab = type_for_the_ridge()
  target = cell(1, :maize_stock)
  if each(false, true) { click_slowly(tab, target) } else { tab.click(target) }
  press_each(tab, ["7", "5", "enter"])
  expect tab.attribute(header(:maize_cover), "aria-sort") == "ascending"
  tab.reload()
  expect cells_under(tab, :maize_stock) == ["300", "650", "2,300", "250", "350", "75", "400"]
  expect cells_under(tab, :maize_send) == ["46", "13", "0", "29", "14", "8", "0"]
}

test "a double click opens the shelter that she first pressed" {
  tab = type_for_the_ridge()
  tab.double_click(cell(1, :maize_stock))
  expect tab.value(editor()) == "60.00"
  expect tab.texts(css(".detail h3")) == ["Grudja clinic"]
}

test "a click goes to the shelter that she pressed in a grid that's sorted by people" {
  tab = open_tab("/")
  sort_by(tab, :people)
  tab.click(cell(0, :people))
  press_keys(tab, "900")
  click_slowly(tab, cell(1, :people))
  press_each(tab, ["1", "6", "0", "enter"])
  tab.reload()
  expect cells_under(tab, :people) == ["640", "310", "480", "420", "unknown", "160", "900"]
  expect cells_under(tab, :maize_send) == ["46", "12", "0", "29", "14", "1", "8"]
}

test "a drag that begins by ending an entry still selects a block, and can shrink it again" {
  tab = open_tab("/")
  tab.click(cell(0, :people))
  press_keys(tab, "700")
  tab.hover(cell(2, :people))
  tab.pointer_down()
  for (row, selected) in [(4, 3), (2, 1), (3, 2)] {
    tab.point_at(cell(row, :people), 20.0, 20.0)
    expect tab.count(css(".rations td[aria-selected='true']")) == selected
  }

  tab.pointer_up()
  expect cells_under(tab, :people)[0] == "700"
}

test "a double click within an entry selects its text, and leaves it open" {
  tab = type_for_the_ridge()
  tab.double_click(editor())
  press_each(tab, ["9", "enter"])
  tab.reload()
  expect cells_under(tab, :maize_stock) == ["300", "650", "2,300", "250", "350", "60", "9"]
}

// On a phone, she types the camp's people, and then taps the clinic's or swipes from there.
fn touch_after_typing(text: Str, is_swipe: Bool) -> BrowserTab {
  tab = open_with_touch(390)
  double_tap(tab, cell(camp, :people))
  expect tab.is_focused(editor())
  press_keys(tab, text)
  if is_swipe { swipe_from(tab, cell(clinic, :people)) } else { tab.tap(cell(clinic, :people)) }
  tab
}

test "a tap or a swipe on another row saves a good entry" {
  set_time_limit(120s)
  tab = touch_after_typing("900", is_swipe: each(false, true))
  expect cells_under(tab, :people)[camp] == "900" and tab.count(css(".toast")) == 0
  expect cells_under(tab, :maize_send) == ["41", "10", "0", "17", "33", "6", "3"]
}

// Ended in the list of boats

test "a boat can be picked from the list, by the keys or by the mouse" {
  tab = open_with(with_boats(["Heron", "Egret"]))
  tab.click(cell(0, :boat))
  for key in ["enter", "down", "down", "enter", "down", "enter", "down", "down", "escape"] {
    tab.press(key)
  }

  expect cells_under(tab, :boat) == ["Egret", "Heron", "Heron"]
  tab.double_click(cell(2, :boat))
  tab.click(role(:option, "Egret"))
  expect cells_under(tab, :boat) == ["Egret", "Heron", "Egret"]
  for key in ["enter", "down", "tab", "left", "e", "escape"] { tab.press(key) }
  expect cells_under(tab, :boat) == ["Egret", "Heron", "Heron"]
}

test "a boat that Enter would pick is picked however she leaves its cell, except by Escape" {
  set_time_limit(240s)
  way = each("enter", "tab", "escape", "click", "click outside", "tap", "swipe")
  tab = open_with(with_boats(["Heron", "Egret"]))
  tab.click(cell(0, :boat))
  press_each(tab, ["enter", "down", "down"])
  match way {
    "click" => tab.click(cell(2, :name))
    "click outside" => tab.click("Days to cover")
    "tap" => tab.tap(cell(2, :name))
    "swipe" => swipe_from(tab, cell(2, :name))
    else => tab.press(way)
  }

  expect cells_under(tab, :boat)
    == [if way == "escape" { "Heron" } else { "Egret" }, "Heron", "Heron"]
}

test "a stray key doesn't take a shelter off its boat" {
  tab = open_with(with_boats(["Heron", "Egret"]))
  tab.click(cell(0, :boat))
  press_keys(tab, "2")
  tab.click(cell(1, :name))
  expect cells_under(tab, :boat)[0] == "Heron"
}

// Ended, but not kept

test "an arrow leaves a bad entry open with the reason, as Enter does" {
  set_time_limit(120s)
  tab = open_tab("/")
  tab.click(cell(school, :maize_stock))
  press_each(tab, ["a", "b", "c", each("enter", "down", "right")])
  expect tab.value(editor()) == "abc" and tab.is_focused(editor())
  expect tab.texts(css(".grid-news")) == [
    "Maize kg on hand: Give from 0 to 1,000,000 kg, with at most two decimals, such as 2300 or 12.5.",
  ]
  expect tab.count(current_cell(school, :maize_stock)) == 1 and tab.is_disabled("Undo")
}

test "a click away from a refused entry says what was wanted, and Escape doesn't" {
  set_time_limit(120s)
  tab = open_small()
  (heading, wanted) = each(
    (
      Heading.delivery,
      "Give the day, month and year in that order, such as 05/03/2027 for 5 March.",
    ),
    (Heading.people, "Give a whole number from 0 to 100,000, such as 1200."),
    (Heading.oil_send, "Give a whole number from 0 to 100,000, such as 12."),
    (
      Heading.oil_stock,
      "Give from 0 to 1,000,000 kg, with at most two decimals, such as 2300 or 12.5.",
    ),
  )
  overtype(tab, 0, heading, "3/13")
  tab.press("escape")
  expect tab.count(css(".toast")) == 0

  tab.double_click(cell(0, heading))
  tab.type(editor(), "3/13")
  tab.click(cell(1, :name))
  expect tab.is_visible("“3/13” wasn't kept. {wanted}") and tab.is_disabled("Undo")
}

test "a refused population isn't dropped in silence on the way to the loading lists" {
  tab = open_small()
  tab.click(cell(0, :people))
  press_keys(tab, "1.200")
  tab.click("Loading lists")
  expect tab.is_visible("“1.200” wasn't kept. Give a whole number from 0 to 100,000, such as 1200.")
}

test "wherever she clicks next, an entry is kept, or she's told once that it wasn't" {
  set_time_limit(240s)
  tab = open_small()
  targets: List<Text> = [
    "Pack by pack", "Loading lists", "Shortfalls", "Add shelter", "Add boat", "Days to cover",
    cell(1, :name), sort_button(:delivery),
  ]
  for at, target in targets {
    for (heading, text) in [(Heading.people, "{at}"), (Heading.all[1 + at % 5], "x{at}")] {
      tab.click(cell(0, heading))
      press_keys(tab, text)
      tab.click(target)
      expect tab.count(css(".toast"), showing: "“{text}” wasn't kept.")
        == if text.starts_with("x") { 1 } else { 0 }
      expect saved_sheet(tab).shelters[0].people == at
      tab.click("Ration sheet")
      tab.click(cell(1, :name))
    }
  }
}

test "a tap or a swipe on another row says that a bad entry wasn't kept" {
  set_time_limit(120s)
  tab = touch_after_typing("abc", is_swipe: each(false, true))
  expect cells_under(tab, :people)[camp] == "unknown"
  expect take_refusal(tab)
    == "“abc” wasn't kept. Give a whole number from 0 to 100,000, such as 1200."
}

test "a blank name stays open at Enter, and a click drops it and says so" {
  set_time_limit(120s)
  (target, news, toasts) = each(
    (cell(church, :people), "“ ” wasn't kept.", ""),
    ("Days to cover", "", "“ ” wasn't kept. Shelter: This can't be blank. ×"),
  )
  tab = open_tab("/")
  overtype(tab, school, :name, " ")
  expect tab.is_focused(editor()) and tab.is_visible("Shelter: This can't be blank.")
  tab.click(target)
  expect tab.texts(css(".grid-news")).join("|") == news
  expect tab.texts(css(".toast")).join("|") == toasts
  expect cells_under(tab, :name)[school] == "Guara-Guara school" and tab.is_disabled("Undo")
}

test "an entry whose shelter is removed in another tab isn't dropped in silence" {
  tab = open_tab("/")
  tab.click(cell(school, :people))
  press_keys(tab, "700")
  var theirs = example_sheet(march(1))
  _ = theirs.shelters.remove(school)
  store_sheet(tab, theirs)
  expect take_refusal(tab).starts_with("“700” wasn't kept.") and saved_sheet(tab) == theirs
}
