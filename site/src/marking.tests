// Marking a boat as left, and what the page then shows.
import test_tabs { css, open_tab }
import ./fixtures {
  camp, church, egret, esperanca, example_maize, heron, march, marked, market, mission, ridge,
  sailed_example, school, small_sheet,
}
import ./steps {
  cells_under, download_csv, enter, figures_under, mark, open_small, open_with, overtype,
  replace_with_file, saved_sheet, store_sheet, store_text, take_refusal, unmark, warehouse,
}

with test_tabs

test "once Esperança has left, a larger camp shares only the 52 sacks that remain" {
  set_time_limit(120s)
  tab = open_tab("/")
  mark(tab, "Esperança")
  expect warehouse(tab) == "52, 10, 20, 7"
  expect figures_under(tab, :maize_send) == example_maize
  overtype(tab, camp, :people, "900")
  expect figures_under(tab, :maize_send) == ["46", "12", "0", "16", "30", "4", "2"]
  expect tab.texts(css(".load p"))[0] == "Has left with 3,660 kg aboard"
  unmark(tab, "Esperança")
  expect warehouse(tab) == "110, 24, 40, 12"
  expect figures_under(tab, :maize_send) == ["41", "10", "0", "17", "33", "6", "3"]
  expect not tab.is_visible("Has left")
}

test "what was typed outlasts marking, clearing and unmarking" {
  set_time_limit(120s)
  tab = open_tab("/")
  overtype(tab, school, :maize_send, "60")
  overtype(tab, mission, :maize_send, "5")
  mark(tab, "Esperança")
  expect warehouse(tab) == "42, 10, 29, 7"
  tab.click("Clear 1 typed allocation")
  expect figures_under(tab, :maize_send) == ["60", "8", "0", "23", "10", "6", "3"]
  unmark(tab, "Esperança")
  expect tab.value("Maize in the warehouse") == "110"
  expect saved_sheet(tab).shelters[..market].map(shelter => shelter.typed.maize) == [60, none]
}

test "packs aren't returned to a warehouse that's at its limit" {
  tab = open_with(sailed_example())
  enter(tab, "Maize in the warehouse", "100000")
  unmark(tab, "Esperança")
  expect take_refusal(tab)
    == "Not changed. The warehouse would have 100,058 sacks of maize, over the limit of 100,000."
  expect saved_sheet(tab).shelters == sailed_example().shelters
}

test "a list says that its boat has left, on paper too, and marking is one step for Undo" {
  tab = open_small()
  tab.click("Loading lists")
  rows = tab.texts(css("tbody td"))
  tab.click("Mark as left: Heron")
  expect tab.is_visible("Not left after all") and tab.is_visible("Mark as left")
  tab.set_printing(true)
  expect tab.texts(css(".summary"))
    == ["Has left with 560 kg aboard. The limit is 1,000 kg.", "Load 185 kg. The limit is 300 kg."]
  expect tab.texts(css("tbody td")) == rows
  expect not tab.is_visible("Not left after all") and not tab.is_visible("Mark as left")
  tab.set_printing(false)
  tab.click("Undo")
  expect saved_sheet(tab) == small_sheet()
}

test "a double click marks a boat, and doesn't unmark it again" {
  tab = open_small()
  tab.click("Loading lists")
  tab.double_click("Mark as left: Heron")
  expect saved_sheet(tab) == marked(small_sheet(), [heron])
}

test "a boat isn't marked or unmarked on a sheet that another tab has changed unheard" {
  set_time_limit(120s)
  tab = open_with(marked(small_sheet(), [egret]))
  tab.click("Loading lists")
  var theirs = marked(small_sheet(), [egret])
  theirs.shelters[school].people = 500
  store_sheet(tab, theirs, is_heard: false)
  tab.click(each("Mark as left: Heron", "Not left after all: Egret"))
  expect take_refusal(tab) == "Not changed. The sheet was changed in another tab, so look again."
  expect saved_sheet(tab) == theirs and tab.is_visible("500 people")
}

test "two tabs that each mark a boat take each pack from the warehouse once" {
  first = open_small()
  second = open_tab("/")
  mark(first, "Heron")
  mark(second, "Egret")
  expect warehouse(first) == "0, 0, 7, 0" and figures_under(first, :maize_send) == ["5", "4", "3"]
}

test "the grid, the cards and the spreadsheet tell what's aboard from what's to send" {
  var sheet = sailed_example()
  sheet.shelters[school].typed.maize = 46
  sheet.shelters[ridge].boat_id = esperanca
  tab = open_with(sheet)
  expect cells_under(tab, :maize_send)
    == ["typed 46 aboard", "12 aboard", "0 aboard", "29", "14", "9", "0"]
  left = "Esperança has left"
  expect cells_under(tab, :boat) == [left, left, left, "Boa Viagem", "Boa Viagem", "Canoa", left]
  expect tab.texts(css(".supply-card p"))[..2]
    == ["58 sacks aboard", "52 sacks to send, 0 left over"]
  tab.resize(1280, 800)
  expect not tab.overflows_horizontally(css(".rations, .rations td"))

  csv = download_csv(tab).text()
  expect csv.lines().map(line => line.cut_last(',').1 else "")
    == ["Aboard", "yes", "yes", "yes", "no", "no", "no", "no"]
}

test "the playback starts with what's aboard, even if that's everything" {
  set_time_limit(120s)
  (boats, maize, count) = each(
    ([heron, heron], "5 sacks, 4 sacks, 0 sacks", "Pack 0 of 5"),
    ([heron, egret], "5 sacks, 4 sacks, 3 sacks", "Pack 0 of 0"),
  )
  tab = open_with(marked(small_sheet(), boats))
  tab.click("Pack by pack")
  tab.type("Packs shared", "0")
  expect tab.texts(css(".maize .level > b")).join(", ") == maize and tab.is_visible(count)
  expect tab.texts(css(".caption"))
    == ["Each shelter starts with its stock, and any packs that are aboard or that you typed."]
}

test "a warning about a stop that's aboard doesn't say that she typed its packs" {
  var sheet = marked(small_sheet(), [heron])
  sheet.shelters[school].people = 0
  sheet.shelters[church].reachable_on = march(11)
  tab = open_with(sheet)
  expect tab.texts(css(".concerns p"))[..2] == [
    "It has 0 people, but is still sent the 5 sacks of maize and 2 cartons of soap aboard its boat.",
    "It can't be reached within the days to cover, and its boat has left.",
  ]
  tab.click("Loading lists")
  expect tab.is_visible("Nobody is here. Check before unloading.")
}

// The small sheet, as the page saved it before boats could be marked.
const older_sheet = """
  \{"title":"Test river","counted_on":"2027-03-01","target_days":10,"stand_in":100,"terms":\{
  "maize":\{"warehouse":12,"ration":500.0,"pack":50.00},
  "beans":\{"warehouse":3,"ration":50.0,"pack":25.00},
  "oil":\{"warehouse":9,"ration":40.0,"pack":20.00},
  "soap":\{"warehouse":3,"ration":20.0,"pack":10.00}},
  "boats":[\{"id":7,"name":"Heron","limit":1000.00},\{"id":4,"name":"Egret","limit":300.00}],
  "shelters":[\{"id":1,"name":"School","people":100,"reachable_on":"2027-03-01","boat_id":7,
  "stock":\{"maize":100.00,"beans":25.00,"oil":40.00,"soap":0.00},"typed":\{}},
  \{"id":2,"name":"Church","people":200,"reachable_on":"2027-03-02","boat_id":7,
  "stock":\{"maize":400.00,"beans":10.00,"oil":40.00,"soap":60.00},"typed":\{}},
  \{"id":3,"name":"Clinic","reachable_on":"2027-03-04","boat_id":4,
  "stock":\{"maize":50.00,"beans":15.00,"oil":48.00,"soap":10.00},"typed":\{}}]}
  """

test "an older sheet, saved or downloaded, has its old figures and can have a boat marked" {
  set_time_limit(120s)
  tab = open_tab("/")
  if each(true, false) {
    store_text(tab, older_sheet)
    tab.reload()
  } else {
    replace_with_file(tab, older_sheet)
  }

  expect cells_under(tab, :maize_send) == ["5", "4", "3"]
  expect cells_under(tab, :maize_stock) == ["100", "400", "50"]
  mark(tab, "Heron")
  expect saved_sheet(tab) == marked(small_sheet(), [heron])
}

test "a boat can be marked while the browser can't save, and earlier edits stay" {
  tab = open_small()
  tab.set_storage_full(true)
  overtype(tab, school, :maize_send, "8")
  tab.click("Dismiss")
  mark(tab, "Heron")
  expect cells_under(tab, :maize_send)[school] == "typed 8 aboard"
}
