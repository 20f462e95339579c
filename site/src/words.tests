import test_tabs { css }
import ./fixtures { small_sheet }
import ./steps { cells_under, open_small, open_with, overtype }

with test_tabs

test "a delivery day with a mistyped year shows that year" {
  tab = open_small()
  overtype(tab, 0, :delivery, "5/3/26")
  overtype(tab, 1, :delivery, "5/3/28")
  expect cells_under(tab, :delivery) == ["Mar 5, 2026", "Mar 5, 2028", "Mar 4"]
}

test "no two days look alike, in the grid or on a loading list" {
  set_time_limit(120s)
  var sheet = small_sheet()
  offsets = [-730, -365, -183, -182, -181, -1, 0, 4, 180, 182, 183, 184, 365, 366, 370, 36_525]
  sheet.terms.maize.warehouse = 100
  sheet.shelters = offsets.map(days => Shelter {
    ..sheet.shelters[0],
    id: days,
    reachable_on: sheet.counted_on.plus_days(days),
  })

  for edit shelter in sheet.shelters { shelter.typed.maize = 1 }

  tab = open_with(sheet)
  expect Set.of(cells_under(tab, :delivery)).size == offsets.size

  // A day that has passed is listed as the day of the count.
  tab.click("Loading lists")
  listed = tab.texts(css("tbody tr:not(:last-child) td:nth-child(2)"))
  expect Set.of(listed).size == offsets.count(days => days >= 0)
}
