import test_tabs { css }
import ./steps { cells_under, enter, open_example, open_small, overtype }

with test_tabs

test "each card says what goes, what stays and what's short" {
  tab = open_small()
  expect tab.texts(css(".supply-card p")) == [
    "12 sacks to send, 0 left over", "3 sacks to send, 0 left over",
    "2 cartons to send, 7 left over", "3 cartons to send, 0 left over",
  ]
  expect tab.texts(css(".supply-card .badge"))
    == ["2 sacks missing", "15 sacks short", "4 sacks short", "None short", "None short"]
}

test "the stock, the ration and the pack size each change the shares" {
  tab = open_small()
  enter(tab, "Oil in each carton", "12.5")
  expect cells_under(tab, :oil_send) == ["0", "4", "0"]
  enter(tab, "Oil daily ration", "50")
  expect cells_under(tab, :oil_send) == ["1", "5", "1"]
  enter(tab, "Oil in the warehouse", "5")
  expect cells_under(tab, :oil_send) == ["1", "4", "0"]
}

test "a setting that would break a typed allocation is refused, and its field goes back" {
  set_time_limit(120s)
  tab = open_small()
  overtype(tab, 2, :maize_send, "6")
  (field, text) = each(("Maize in the warehouse", "5"), ("Maize in each sack", "51"))
  before = tab.value(field)
  enter(tab, field, text)
  expect tab.has_text(css(".toast"), "Not changed.") and tab.value(field) == before
  expect cells_under(tab, :maize_send) == ["4", "2", "typed 6"]
}

test "a warehouse of 50000 or 100000 cartons shows whole, on a laptop and a phone" {
  tab = open_example("en-US")
  for figure in ["50000", "100000"] {
    enter(tab, "Oil in the warehouse", figure)
    for width in [1280, 390] {
      tab.resize(width, 800)
      expect tab.value("Oil in the warehouse") == figure
      expect not tab.overflows_horizontally("Oil in the warehouse")
    }
  }
}
