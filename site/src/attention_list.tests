import test_tabs { css }
import ./fixtures { school }
import ./steps { cells_under, clear, open_example, open_small, overtype }

with test_tabs

test "an uncounted shelter is listed until it's counted and reached in time" {
  tab = open_small()
  expect tab.is_visible("1 needs attention") and tab.texts(css(".concerns h3")) == ["Clinic"]
  expect tab.texts(css(".concerns p")) == [
    "Population unknown. It's planned as 100 people until you type a count.",
    "It goes 2.0 days without maize before it can be reached.",
  ]
  overtype(tab, 2, :people, "34")
  expect tab.texts(css(".concerns p"))
    == ["It goes 0.1 days without maize before it can be reached."]
  overtype(tab, 2, :people, "33")
  expect tab.is_visible("No shelter lacks a count, a boat or a delivery in time.")
}

test "a shelter that loses its boat and its day is listed" {
  tab = open_small()
  clear(tab, 1, :boat)
  clear(tab, 1, :delivery)
  expect tab.is_visible("2 need attention")
  expect tab.texts(css(".concerns p"))[..2]
    == ["It has no boat, so nothing is sent.", "It has no delivery day, so nothing is sent."]
}

test "sacks that are typed for an empty school are listed, and its stop has a warning, until they're freed" {
  tab = open_example("en-US")
  overtype(tab, school, :maize_send, "60")
  overtype(tab, school, :people, "0")
  expect cells_under(tab, :maize_send) == ["typed 60", "8", "0", "23", "10", "6", "3"]
  expect tab.texts(css(".concerns"))[0]
    == "Guara-Guara school It has 0 people, but is still sent the 60 sacks of maize that you typed."
  tab.click("Loading lists")
  tab.set_printing(true)
  expect tab.texts(css("td:has(.caution)"))
    == ["Guara-Guara school 0 people Nobody is here. Check before loading."]
  expect tab.count(css(".paper:first-of-type .caution")) == 1
  tab.set_printing(false)

  for typed in ["", "0"] {
    tab.click("Ration sheet")
    if typed == "" {
      clear(tab, school, :maize_send)
    } else {
      overtype(tab, school, :maize_send, typed)
    }

    sacks = if typed == "" { "0" } else { "typed 0" }
    expect cells_under(tab, :maize_send) == [sacks, "22", "8", "35", "17", "6", "3"]
    expect tab.texts(css(".concerns h3")) == ["Inharongue camp", "Grudja clinic"]
    tab.click("Loading lists")
    expect not tab.has_text(css("main"), "Guara-Guara") and tab.count(css(".caution")) == 0
  }
}

test "the notice of an empty shelter names each supply that's typed for it, and no other" {
  tab = open_small()
  overtype(tab, 1, :people, "0")
  overtype(tab, 1, :beans_send, "1")
  overtype(tab, 1, :oil_send, "0")
  overtype(tab, 1, :soap_send, "2")
  expect tab.texts(css(".concerns p"))[0]
    == "It has 0 people, but is still sent the 1 sack of beans and 2 cartons of soap that you typed."
}
