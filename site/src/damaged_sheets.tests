import test_tabs { BrowserTab, css, open_tab }
import ./steps { cells_under, maize, overtype }

with test_tabs

// What the notices' buttons download.
fn offered(tab: BrowserTab) -> List<Text> {
  before = tab.downloads().size
  for at in 0..tab.count(css(".damaged")) {
    tab.click(css(".damaged:nth-child({at + 1}) button", text: "Download the damaged sheet"))
  }

  tab.downloads()[before..].map(file => file.text())
}

test "a damaged sheet is offered through edits and reloads, until it's dismissed" {
  tab = open_tab("/")
  tab.store(:unsent, "ration-sheet", "broken text")
  tab.reload()
  expect maize(tab) == "46, 12, 0, 29, 14, 6, 3"
  expect tab.is_visible("The saved sheet couldn't be read, so this is the example.")

  overtype(tab, 0, :people, "1200")
  tab.reload()
  expect cells_under(tab, :people)[0] == "1,200"
  expect tab.has_text(css("main"), "The saved sheet couldn't be read")
  expect offered(tab) == ["broken text"]

  tab.click("Dismiss this notice")
  tab.reload()
  expect not tab.has_text(css("main"), "The saved sheet couldn't be read")
  expect cells_under(tab, :people)[0] == "1,200"

  tab.store(:unsent, "ration-sheet", "broken again")
  tab.reload()
  expect offered(tab) == ["broken again"]
}
