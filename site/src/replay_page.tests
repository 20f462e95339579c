import test_tabs { css, wait }
import ./steps { enter, open_small }

with test_tabs

test "the slider goes through the packs in the order that they were shared" {
  tab = open_small()
  tab.click("Pack by pack")
  for count, opening in [
    "Each shelter starts",
    "A carton of soap goes to School. At 0.0 days",
    "A sack of beans goes to Church. At 1.0 days",
    "A sack of maize goes to Clinic. At 1.0 days",
  ] {
    tab.type("Packs shared", "{count}")
    expect tab.has_text(css(".caption"), opening)
  }

  expect tab.texts(css(".maize .level > b")) == ["0 sacks", "0 sacks", "1 sack"]
  expect tab.texts(css(".latest .cover-days")) == ["1.0 → 4.0"]
}

test "playing starts over, can be paused, and ends at the plan" {
  tab = open_small()
  tab.click("Pack by pack")
  tab.click("Play")
  wait(550ms)
  tab.click("Pause")
  wait(1s)
  expect tab.is_visible("Pack 5 of 20")
  tab.click("Play")
  wait(2s)
  expect tab.is_visible("Play") and tab.is_visible("Pack 20 of 20")
  expect tab.texts(css(".maize .level > b")) == ["5 sacks", "4 sacks", "3 sacks"]
}

test "an Undo that shortens the plan brings the slider back with it" {
  tab = open_small()
  enter(tab, "Maize in the warehouse", "15")
  tab.click("Pack by pack")
  tab.type("Packs shared", "22")
  tab.click("Undo")
  expect tab.is_visible("Pack 20 of 20")
}
