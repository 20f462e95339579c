import random
import test_tabs { BrowserTab, css, open_tab, wait }
import ./fixtures { example_maize, school, small_sheet }
import ./sheet_file { write_sheet }
import ./steps { cells_under, enter, overtype, saved_sheet, storage_key, store_sheet, store_text }

with test_tabs

// What the notices' buttons download.
fn offered(tab: BrowserTab) -> List<Text> {
  wait(2s)  // Chromium drops the eleventh download in a second.
  before = tab.downloads().size
  for at in 0..tab.count(css(".damaged")) {
    tab.click(css(".damaged:nth-child({at + 1}) button", text: "Download the damaged sheet"))
  }

  tab.downloads()[before..].map(file => file.text())
}

test "a damaged sheet is offered through edits and reloads, until it's dismissed" {
  set_time_limit(120s)
  tab = open_tab("/")
  store_text(tab, "broken text")
  tab.reload()
  expect cells_under(tab, :maize_send) == example_maize
  expect tab.is_visible("The saved sheet couldn't be read, so this is the example.")

  overtype(tab, school, :people, "1200")
  tab.reload()
  expect cells_under(tab, :people)[school] == "1,200"
  expect tab.has_text(css("main"), "The saved sheet couldn't be read")
  expect offered(tab) == ["broken text"]

  tab.click("Dismiss this notice")
  tab.reload()
  expect not tab.has_text(css("main"), "The saved sheet couldn't be read")
  expect cells_under(tab, :people)[school] == "1,200"

  store_text(tab, "broken again")
  tab.reload()
  expect offered(tab) == ["broken again"]
}

fn damaged_texts() -> List<Text> {
  whole = write_sheet(small_sheet())
  [
    "",
    " \r\n",
    "\u{feff}Búzi\u{0} 🌽\r\n",
    whole.first_bytes(200),
    whole.replace(`"id":2`, `"id":1`),
  ]
}

test "whatever two tabs do, each offers just the damaged texts that nobody has dismissed" {
  set_time_limit(240s)
  var rng = random.new(each(1, 2))
  tabs = [open_tab("/"), open_tab("/")]
  texts = damaged_texts()
  var waiting = Set<Text>(), is_saved_over = true
  for step in 0..24 {
    tab = tabs[rng.below(2)]
    match rng.below(6) {
      0 | 1 if is_saved_over => {
        text = texts[rng.below(texts.size)]
        store_text(tab, text)
        waiting.add(text)
        is_saved_over = false
      }
      2 => tab.reload()
      3 => if offered(tab).last() is some(text) {
        tab.click(css(".damaged:nth-child({waiting.size}) button", text: "Dismiss this notice"))
        _ = waiting.swap_remove(text)
      }
      else => {
        enter(tab, "Days to cover", "{20 + step}")
        is_saved_over = true
      }
    }

    for other in tabs {
      expect offered(other).sorted() == texts.filter(text => waiting.has(text)).sorted()
    }
  }
}

test "any number of damaged sheets are each offered, byte for byte" {
  set_time_limit(120s)
  tab = open_tab("/")
  for text in damaged_texts() {
    store_text(tab, text, is_heard: false)
    tab.click("Add boat")
  }

  expect offered(tab).sorted() == damaged_texts().sorted()
  tab.reload()
  expect offered(tab).sorted() == damaged_texts().sorted()
}

test "one that's dismissed before any edit stays away, and the same damage brings it back" {
  set_time_limit(120s)
  tab = open_tab("/")
  for _ in 0..2 {
    store_text(tab, "broken text")
    expect offered(tab) == ["broken text"]
    tab.click("Dismiss this notice")
    expect offered(tab) == []
    tab.reload()
    tab.click("Add boat")
    expect offered(tab) == []
  }

  expect tab.stored(:unsent, "{storage_key}.dismissed") == "broken text"
}

test "dismissing doesn't lose a sheet that another tab has saved unheard" {
  tab = open_tab("/")
  store_text(tab, "broken text")
  store_sheet(tab, small_sheet(), is_heard: false)
  tab.click("Dismiss this notice")
  expect saved_sheet(tab) == small_sheet()
}

test "with storage full, the text is still offered, and dismissing it doesn't lose her edits" {
  tab = open_tab("/")
  store_text(tab, "broken text")
  tab.set_storage_full(true)
  overtype(tab, school, :people, "1200")
  expect offered(tab) == ["broken text"]
  tab.click("Dismiss this notice")
  expect offered(tab) == [] and cells_under(tab, :people)[school] == "1,200"
}

test "the notice is printed only while the example stands in for the damaged sheet" {
  tab = open_tab("/")
  store_text(tab, "broken text")
  for printed in ["The saved sheet couldn't be read, so this is the example.", ""] {
    tab.set_printing(true)
    expect tab.texts(css(".damaged")).join("") == printed
    tab.set_printing(false)
    tab.click("Add boat")
  }
}

test "damage that Undo comes upon is offered too" {
  tab = open_tab("/")
  tab.click("Add boat")
  store_text(tab, "broken text", is_heard: false)
  tab.click("Undo")
  expect offered(tab) == ["broken text"]
}
