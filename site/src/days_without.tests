// What the page says of the days between the end of a shelter's stock and its delivery.
import test_tabs { css }
import ./fixtures { ridge_sheet }
import ./steps { cells_under, maize, open_with }

with test_tabs

test "eight days without maize are seven sacks missing, and the cover isn't green" {
  tab = open_with(ridge_sheet())
  expect maize(tab) == "1" and cells_under(tab, :maize_cover) == ["1.0 → 10.2"]
  expect tab.texts(css(".supply-card .badge"))
    == ["7 sacks missing", "None short", "None short", "None short"]
  expect tab.texts(css(".cover-days b.covered")) == ["10.0", "10.0", "10.0"]
}
