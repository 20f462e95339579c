import test_tabs { BrowserTab, css, open_tab }
import ./fixtures { camp, church, clinic, school }
import ./steps {
  cell, cells_under, click_slowly, double_tap, editor, header, open_with_touch, overtype,
  press_each, press_keys, sort_by, swipe_from, take_refusal,
}

with test_tabs

// The ridge is first and the clinic second, until the ridge's 400 kg are saved.
fn type_for_the_ridge() -> BrowserTab {
  tab = open_tab("/")
  sort_by(tab, :maize_cover)
  expect cells_under(tab, :name)[..2] == ["Munamícua ridge", "Grudja clinic"]
  tab.click(cell(0, :maize_stock))
  press_keys(tab, "400")
  tab
}

test "a click goes to the shelter that she pressed, though saving moves the rows" {
  set_time_limit(120s)
  tab = type_for_the_ridge()
  target = cell(1, :maize_stock)
  if each(false, true) { click_slowly(tab, target) } else { tab.click(target) }
  press_each(tab, ["7", "5", "enter"])
  expect tab.attribute(header(:maize_cover), "aria-sort") == "ascending"
  tab.reload()
  expect cells_under(tab, :maize_stock) == ["300", "650", "2,300", "250", "350", "75", "400"]
  expect cells_under(tab, :maize_send) == ["46", "13", "0", "29", "14", "8", "0"]
}

test "a double click opens the shelter that she first pressed" {
  tab = type_for_the_ridge()
  tab.double_click(cell(1, :maize_stock))
  expect tab.value(editor()) == "60.00"
  expect tab.texts(css(".detail h3")) == ["Grudja clinic"]
}

test "a click goes to the shelter that she pressed in a grid that's sorted by people" {
  tab = open_tab("/")
  sort_by(tab, :people)
  tab.click(cell(0, :people))
  press_keys(tab, "900")
  click_slowly(tab, cell(1, :people))
  press_each(tab, ["1", "6", "0", "enter"])
  tab.reload()
  expect cells_under(tab, :people) == ["640", "310", "480", "420", "unknown", "160", "900"]
  expect cells_under(tab, :maize_send) == ["46", "12", "0", "29", "14", "1", "8"]
}

test "a drag that begins by ending an entry still selects a block, and can shrink it again" {
  tab = open_tab("/")
  tab.click(cell(0, :people))
  press_keys(tab, "700")
  tab.hover(cell(2, :people))
  tab.pointer_down()
  for (row, selected) in [(4, 3), (2, 1), (3, 2)] {
    tab.point_at(cell(row, :people), 20.0, 20.0)
    expect tab.count(css(".rations td[aria-selected='true']")) == selected
  }

  tab.pointer_up()
  expect cells_under(tab, :people)[0] == "700"
}

test "a double click within an entry selects its text, and leaves it open" {
  tab = type_for_the_ridge()
  tab.double_click(editor())
  press_each(tab, ["9", "enter"])
  tab.reload()
  expect cells_under(tab, :maize_stock) == ["300", "650", "2,300", "250", "350", "60", "9"]
}

// On a phone, she types the camp's people, and then taps the clinic's or swipes from there.
fn touch_after_typing(text: Str, is_swipe: Bool) -> BrowserTab {
  tab = open_with_touch(390)
  double_tap(tab, cell(camp, :people))
  expect tab.is_focused(editor())
  press_keys(tab, text)
  if is_swipe { swipe_from(tab, cell(clinic, :people)) } else { tab.tap(cell(clinic, :people)) }
  tab
}

test "a tap or a swipe on another row saves a good entry" {
  set_time_limit(120s)
  tab = touch_after_typing("900", is_swipe: each(false, true))
  expect cells_under(tab, :people)[camp] == "900" and tab.count(css(".toast")) == 0
  expect cells_under(tab, :maize_send) == ["41", "10", "0", "17", "33", "6", "3"]
}

test "a tap or a swipe on another row says that a bad entry wasn't kept" {
  set_time_limit(120s)
  tab = touch_after_typing("abc", is_swipe: each(false, true))
  expect cells_under(tab, :people)[camp] == "unknown"
  expect take_refusal(tab)
    == "“abc” wasn't kept. Give a whole number from 0 to 100,000, such as 1200."
}

test "a blank name stays open at Enter, and a click drops it and says so" {
  set_time_limit(120s)
  (target, news, toasts) = each(
    (cell(church, :people), "“ ” wasn't kept.", ""),
    ("Days to cover", "", "“ ” wasn't kept. Shelter: This can't be blank. ×"),
  )
  tab = open_tab("/")
  overtype(tab, school, :name, " ")
  expect tab.is_focused(editor()) and tab.is_visible("Shelter: This can't be blank.")
  tab.click(target)
  expect tab.texts(css(".grid-news")).join("|") == news
  expect tab.texts(css(".toast")).join("|") == toasts
  expect cells_under(tab, :name)[school] == "Guara-Guara school" and tab.is_disabled("Undo")
}
