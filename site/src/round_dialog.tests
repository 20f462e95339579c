import test_tabs { BrowserTab, css, open_tab }
import ./example { example_sheet }
import ./fixtures { camp, canoa, clinic, esperanca, large_sheet, march, marked, ridge, ridge_sheet }
import ./steps {
  ask_for_round, cell, cells_under, download_sheet, enter, figures_under, mark, open_with, overtype,
  replace_with, replace_with_file, saved_sheet, start_round, store_sheet, unmark, warehouse,
}

with test_tabs

test "after every boat has delivered, the stock is carried forward and the clinic is served again" {
  set_time_limit(120s)
  tab = open_tab("/")
  for boat in ["Esperança", "Boa Viagem", "Canoa"] { mark(tab, boat) }
  start_round(tab, "2027-03-05")
  expect warehouse(tab) == "0, 0, 13, 0" and tab.value("Stock counted on") == "2027-03-05"
  expect figures_under(tab, :maize_stock) == ["1,576", "754", "1,532", "1,028", "650", "240", "148"]
  expect figures_under(tab, :soap_stock) == ["31.6", "26.4", "81.2", "19.8", "15", "11", "9.3"]
  expect cells_under(tab, :delivery).all(day => day == "no day") and not tab.is_visible("Has left")
  expect cells_under(tab, :people)[camp] == "unknown"
  expect tab.has_text(css("#attention"), "Population unknown.")
  tab.click("Loading lists")
  expect tab.has_text(css(".empty"), "There's nothing to load.")

  tab.click("Ration sheet")
  enter(tab, "Maize in the warehouse", "100")
  overtype(tab, clinic, :delivery, "6/3")
  tab.click("Loading lists")
  expect tab.texts(css(".paper h2")) == ["Loading list: Canoa"]
  expect tab.texts(css("tbody td"))[..7].join("|")
    == "Grudja clinic 150 people|Mar 6|11|–|1|–|568 kg"
}

fn two_boats_out() -> Sheet { marked(example_sheet(march(1)), [esperanca, canoa]) }

test "it lists what will be delivered, names the boat that isn't marked, and can be cancelled" {
  tab = open_with(two_boats_out())
  tab.click("Next round")
  expect tab.texts(css(".round li b")) == ["Guara-Guara school", "Búzi town market"]
  expect tab.count(css(".round .alert")) == 0
  tab.type("Date of the round", "2027-03-03")
  expect tab.texts(css(".round li b"))
    == ["Guara-Guara school", "Búzi town market", "Bandua church", "Munamícua ridge"]
  expect tab.texts(css(".round li small"))[3] == "Canoa, Mar 3, 228 kg"
  expect tab.texts(css(".round .alert"))
    == ["Boa Viagem has a stop due by then, but isn't marked as left, so it will deliver nothing."]
  tab.click("Cancel")
  expect saved_sheet(tab) == two_boats_out() and tab.is_disabled("Undo")
  expect tab.count(css(".round")) == 0
}

fn expect_third_of_march(tab: BrowserTab) {
  expect warehouse(tab) == "43, 7, 17, 5"
  expect figures_under(tab, :maize_send) == ["0", "0", "0", "29", "14", "6", "0"]
  expect figures_under(tab, :maize_stock) == ["2,088", "1,002", "1,916", "0", "150", "0", "224"]
  expect cells_under(tab, :delivery)[3] == "Mar 2"
  expect tab.texts(css(".load p")).filter(text => text.starts_with("Has left"))
    == ["Has left with 371 kg aboard"]
}

test "a later stop stays aboard, after a reload and in a file, and can be returned" {
  set_time_limit(120s)
  tab = open_with(two_boats_out())
  start_round(tab, "2027-03-03")
  expect_third_of_march(tab)
  sheet = saved_sheet(tab)
  tab.reload()
  expect_third_of_march(tab)

  file = download_sheet(tab)
  replace_with(tab, "Empty sheet")
  replace_with_file(tab, file.body)
  expect_third_of_march(tab)
  expect saved_sheet(tab) == sheet
  unmark(tab, "Canoa")
  expect warehouse(tab) == "49, 8, 19, 6"
}

test "another round delivers the stop that stayed aboard" {
  tab = open_with(two_boats_out())
  start_round(tab, "2027-03-03")
  start_round(tab, "2027-03-04")
  sheet = saved_sheet(tab)
  expect sheet.shelters[clinic].stock.maize == 300 and sheet.shelters[ridge].stock.oil == 19.87
  expect not tab.is_visible("Has left")
}

test "a round is one step for Undo" {
  set_time_limit(120s)
  tab = open_with(ridge_sheet())
  mark(tab, "Heron")
  for (date, maize, beans) in [("09", "0", "12"), ("10", "50", "6"), ("11", "10", "0")] {
    start_round(tab, "2027-03-{date}")
    expect figures_under(tab, :maize_stock) == [maize]
    expect figures_under(tab, :beans_stock) == [beans]
    expect tab.is_visible("Has left") == (date == "09") and warehouse(tab) == "99, 100, 100, 100"
    tab.click("Undo")
    expect saved_sheet(tab) == marked(ridge_sheet(), [1])
  }
}

test "a round is refused before the count, with no date, or with too much stock" {
  var sheet = marked(ridge_sheet(), [1])
  sheet.shelters[0].stock.maize = 1_000_000
  sheet.shelters[0].reachable_on = march(1)
  tab = open_with(sheet)
  tab.click("Next round")
  for (date, reason) in [
    ("2027-02-28", "The round can't be before the count, which was on March 1, 2027."),
    ("", "The round needs a real date, with a four-digit year."),
    ("2027-03-02", "Ridge would have 1,000,010 kg of maize, over the limit of 1,000,000 kg."),
  ] {
    tab.type("Date of the round", date)
    expect tab.is_visible(reason) and tab.is_disabled("Start the round")
  }

  tab.type("Date of the round", "2027-03-03")
  expect tab.is_enabled("Start the round")
}

test "a boat can be loaded again on the same day" {
  set_time_limit(120s)
  var sheet = ridge_sheet()
  sheet.shelters[0].reachable_on = march(1)
  sheet.boats[0].limit = 200
  tab = open_with(sheet)
  expect figures_under(tab, :maize_send) == ["4"] and tab.is_visible("4 sacks short")
  mark(tab, "Heron")
  start_round(tab, "2027-03-01")
  expect figures_under(tab, :maize_stock) == ["240"] and warehouse(tab) == "96, 100, 100, 100"
  overtype(tab, 0, :delivery, "1/3")
  expect figures_under(tab, :maize_send) == ["4"]
  expect cells_under(tab, :maize_cover) == ["6.0 → 11.0"]
  expect tab.texts(css(".supply-card .badge")).all(badge => badge == "None short")
}

test "it offers today, and not the count's day or the last one that was typed" {
  tab = open_with(Sheet { ..ridge_sheet(), counted_on: Date { year: 2027, month: 2, day: 20 } })
  ask_for_round(tab, "2027-03-09")
  tab.press("escape")
  tab.click("Next round")
  expect tab.value("Date of the round") == "2027-03-01"
  expect tab.is_visible("No stop will count as delivered.")
}

test "a stop that another tab has marked unheard is listed before it's delivered" {
  tab = open_with(ridge_sheet())
  ask_for_round(tab, "2027-03-10")
  store_sheet(tab, marked(ridge_sheet(), [1]), is_heard: false)
  tab.click("Start the round")
  expect saved_sheet(tab) == marked(ridge_sheet(), [1])
  expect tab.texts(css(".round li b")) == ["Ridge"]
  tab.click("Start the round")
  expect figures_under(tab, :maize_stock) == ["50"]
}

test "on a small phone, a district's round can be read and confirmed, and every screen fits" {
  set_time_limit(120s)
  tab = open_with(marked(large_sheet(), [0, 1, 2]))
  tab.resize(320, 640)
  ask_for_round(tab, "2027-03-02")
  expect tab.count(css(".round li")) == 60 and not tab.overflows_horizontally(css(".round"))
  tab.click("Start the round")
  expect saved_sheet(tab).shelters.count(shelter => shelter.is_aboard()) == 30
  for screen in ["Pack by pack", "Loading lists", "Shortfalls", "Ration sheet"] {
    tab.click(screen)
    expect not tab.overflows_horizontally(css("html"))
  }
}

test "packs aboard for a day past the target add no cover, but a round delivers them" {
  set_time_limit(120s)
  tab = open_tab("/")
  mark(tab, "Canoa")
  overtype(tab, clinic, :delivery, "15/3")
  expect cells_under(tab, :maize_send)[clinic] == "6 aboard"
  expect cells_under(tab, :maize_cover)[clinic] == "1.0 → 1.0"
  tab.click(cell(clinic, :name))
  expect tab.texts(css(".detail p"))[1..3] == [
    "Runs out on Mar 2. The delivery comes after the days to cover.",
    "16 sacks short: not reachable in time.",
  ]
  start_round(tab, "2027-03-16")
  expect figures_under(tab, :maize_stock) == ["0", "0", "0", "0", "0", "240", "0"]
  expect warehouse(tab) == "101, 21, 37, 10"
}
