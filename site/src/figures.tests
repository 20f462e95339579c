import test_tabs
import ./steps { cells_under, maize, open_example, overtype }

test "in English, a population can have a thousands comma" with test_tabs {
  tab = open_example("en-US")
  overtype(tab, 0, :people, "1,200")
  expect maize(tab) == "60, 5, 0, 25, 11, 6, 3"
  expect cells_under(tab, :maize_cover)[0] == "0.6 → 6.8"
}

test "in English, a stock can have a thousands comma" with test_tabs {
  tab = open_example("en-US")
  overtype(tab, 0, :maize_stock, "2,300")
  expect maize(tab) == "22, 20, 5, 36, 18, 6, 3"
}

test "in Portuguese, a stock can have a decimal comma or a point" with test_tabs {
  set_time_limit(120s)
  tab = open_example("pt-MZ")
  overtype(tab, 0, :maize_stock, each("12,5", "12.5"))
  expect cells_under(tab, :maize_stock)[0] == "12.5"
  expect maize(tab) == "49, 11, 0, 28, 13, 6, 3"
}
