import test_tabs { css }
import ./steps { clear, open_small, overtype }

with test_tabs

test "an uncounted shelter is listed until it's counted and reached in time" {
  tab = open_small()
  expect tab.is_visible("1 needs attention") and tab.texts(css(".concerns h3")) == ["Clinic"]
  expect tab.texts(css(".concerns p")) == [
    "Population unknown. It's planned as 100 people until you type a count.",
    "It goes 2.0 days without maize before it can be reached.",
  ]
  overtype(tab, 2, :people, "34")
  expect tab.texts(css(".concerns p"))
    == ["It goes 0.1 days without maize before it can be reached."]
  overtype(tab, 2, :people, "33")
  expect tab.is_visible("No shelter lacks a count, a boat or a delivery in time.")
}

test "a shelter that loses its boat and its day is listed" {
  tab = open_small()
  clear(tab, 1, :boat)
  clear(tab, 1, :delivery)
  expect tab.is_visible("2 need attention")
  expect tab.texts(css(".concerns p"))[..2]
    == ["It has no boat, so nothing is sent.", "It has no delivery day, so nothing is sent."]
}
