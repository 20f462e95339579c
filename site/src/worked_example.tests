// The example in README.md, step by step. If a figure changes here, change it there too.
import test_tabs { css, open_tab }
import ./steps { cells_under, enter, overtype, press_keys, replace_with }

test "the example in README.md gives the figures that it shows" with test_tabs {
  set_time_limit(240s)
  tab = open_tab("/")
  replace_with(tab, "Empty sheet")
  enter(tab, "Stock counted on", "2027-03-01")
  enter(tab, "Days to cover", "10")
  enter(tab, "Maize in the warehouse", "12")
  for supply in ["Beans", "Oil", "Soap"] { enter(tab, "{supply} daily ration", "0") }
  tab.click("Add boat")
  enter(tab, "Name of Boat 1", "Heron")
  enter(tab, "Limit of Heron", "1000")
  for row in [["School", "125", "1/3/2027", "", "100"], ["Church", "", "3/3/2027", "", "100"]] {
    tab.click("Add shelter")
    for text in row {
      press_keys(tab, text)
      tab.press("right")
    }
  }

  expect cells_under(tab, :people) == ["125", "unknown"]
  expect cells_under(tab, :boat) == ["Heron", "Heron"]
  expect cells_under(tab, :maize_send) == ["4", "8"]
  expect cells_under(tab, :maize_cover) == ["2.0 → 6.0", "1.0 → 6.0"]
  expect tab.texts(css(".concerns p")) == [
    "Population unknown. It's planned as 250 people until you type a count.",
    "It goes 1.0 days without maize before it can be reached.",
  ]

  overtype(tab, 0, :maize_send, "6")
  expect cells_under(tab, :maize_send) == ["typed 6", "6"]
  expect cells_under(tab, :maize_cover) == ["2.0 → 8.0", "1.0 → 5.0"]

  tab.click("Loading lists")
  expect tab.texts(css(".summary")) == ["Load 600 kg. The limit is 1,000 kg."]
  expect tab.texts(css("tbody td")).chunks(8).map(row => "{row[0]}|{row[1]}|{row[2]}|{row[6]}") == [
    "School 125 people|Mar 1|6|300 kg",
    "Church Population unknown, 250 assumed|Mar 3|6|300 kg",
    "Total||12 sacks|600 kg",
  ]
  expect tab.is_visible("Print loading lists")

  tab.click("Shortfalls")
  expect tab.texts(css(".summary")) == [
    "Until a boat comes, 1 shelter is missing 2 sacks of maize.",
    "To last 10 days, 2 shelters need another 600 kg after this delivery.",
  ]
  expect tab.texts(css(".shortfalls tbody td:nth-child(2)")) == [
    "10 sacks runs out on Mar 6, warehouse empty",
    "2 sacks runs out on Mar 9, typed by hand",
    "12 sacks",
  ]
  expect tab.is_visible("Print shortfalls")
}
