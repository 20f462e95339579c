import test_tabs
import ./steps { cells_under, open_small, overtype }

with test_tabs

test "a delivery day with a mistyped year shows that year" {
  tab = open_small()
  overtype(tab, 0, :delivery, "5/3/26")
  overtype(tab, 1, :delivery, "5/3/28")
  expect cells_under(tab, :delivery) == ["Mar 5, 2026", "Mar 5, 2028", "Mar 4"]
}
