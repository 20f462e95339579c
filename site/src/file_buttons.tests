import test_tabs { BrowserTab, css, open_tab, wait }
import ./fixtures { church, school, small_sheet }
import ./steps {
  ask_for_new, cells_under, choose_file, download_csv, download_sheet, enter, open_small, overtype,
  replace_with, replace_with_file, saved_sheet,
}

with test_tabs

test "a downloaded sheet opens on another device" {
  tab = open_small()
  overtype(tab, 0, :maize_send, "1")
  file = download_sheet(tab)
  expect file.name == "rations-2027-03-01.json"

  other = open_tab("/", browser: "laptop")
  replace_with_file(other, file.body)
  expect cells_under(other, :maize_send) == ["typed 1", "7", "4"]

  // The same file can be chosen again.
  other.click("Undo")
  replace_with_file(other, file.body)
  expect cells_under(other, :maize_send) == ["typed 1", "7", "4"]
}

test "a file that isn't a sheet changes nothing" {
  tab = open_small()
  choose_file(tab, "[]")
  expect tab.is_visible("That file isn't a ration sheet, or it's damaged.")
  expect cells_under(tab, :maize_send) == ["5", "4", "3"]
}

test "the spreadsheet has each shelter's packs and shortfalls" {
  tab = open_small()
  text = download_csv(tab).text().replace("\"", "")
  lines = text.lines()
  expect lines[0].contains("Boat,Maize sacks to send,Maize sacks short,Beans")
  expect lines[1..] == [
    "School,100,2027-03-01,Heron,5,3,0,1,0,0,2,0,0,0,0,0,no",
    "Church,200,2027-03-02,Heron,4,8,2,2,2,0,0,0,0,0,0,0,no",
    "Clinic,unknown,2027-03-04,Egret,3,4,1,1,0,0,1,0,2,0,0,0,no",
  ]
}

test "replacing the sheet can be declined or undone" {
  tab = open_small()
  ask_for_new(tab, "Example sheet")
  tab.click("Cancel")
  expect cells_under(tab, :name).size == 3
  replace_with(tab, "Example sheet")
  expect cells_under(tab, :name).size == 7
  tab.click("Undo")
  expect cells_under(tab, :name).size == 3
}

// Renames the school, and returns the question that's asked about replacing the sheet.
fn ask_to_replace(tab: BrowserTab, replacement: Str) -> Text {
  overtype(tab, school, :name, "Escola")
  if replacement == "Open" {
    choose_file(tab, write_sheet(small_sheet()))
  } else {
    ask_for_new(tab, replacement)
  }

  tab.texts(css("dialog p")).join(" ")
}

test "the question tells her to download the sheet, and gives Undo's limits" {
  set_time_limit(120s)
  expect ask_to_replace(open_tab("/"), each("Empty sheet", "Example sheet", "Open"))
    == "Download the present sheet first to keep it. Undo goes back at most 200 steps, and not past closing or reloading this page, or a change in another tab."
}

test "the question's heading doesn't run into its text" {
  tab = open_tab("/")
  _ = ask_to_replace(tab, "Empty sheet")
  expect not tab.bounding_box(css("dialog h2")).overlaps(tab.bounding_box(css("dialog p")))
}

test "Undo brings a replaced sheet back from just as many steps as the question says" {
  set_time_limit(300s)
  tab = open_tab("/")
  question = ask_to_replace(tab, "Empty sheet")
  renamed = saved_sheet(tab)
  [steps] =
    question.words().list().filter_map(word => word.to_int()) else panic("it gives no limit")
  tab.click("Replace")
  for at in 1..steps { enter(tab, "Days to cover", "{1 + at % 2}") }
  for _ in 0..steps { tab.click("Undo") }
  expect saved_sheet(tab) == renamed and tab.is_disabled("Undo")
}

test "whatever stops Undo from bringing a replaced sheet back, the question has warned of" {
  set_time_limit(120s)
  tab = open_tab("/")
  question = ask_to_replace(tab, "Empty sheet")
  tab.click("Replace")
  happening =
    each("reload", "a change in another tab", "opening a tab", "a night", "another screen")
  match happening {
    "reload" => tab.reload()
    "a change in another tab" => open_tab("/").click("Add boat")
    "opening a tab" => _ = open_tab("/")
    "a night" => wait(24h)
    else => tab.click("Loading lists")
  }

  expect (happening, tab.is_disabled("Undo")) == (happening, question.contains(happening))
}

test "an empty sheet can be filled in as far as a loading list" {
  tab = open_small()
  replace_with(tab, "Empty sheet")
  expect tab.is_visible("Add a shelter, and then type along its row.")
  enter(tab, "Stock counted on", "2027-03-01")
  enter(tab, "Maize in the warehouse", "30")
  tab.click("Add boat")
  enter(tab, "Limit of Boat 1", "2000")
  tab.click("Add shelter")
  overtype(tab, 0, :people, "125")
  overtype(tab, 0, :delivery, "2027-03-03")
  tab.click("Loading lists")
  expect tab.texts(css(".summary")) == ["Load 600 kg. The limit is 2,000 kg."]
}

test "the spreadsheet quotes an awkward name, and keeps one from being taken for a formula" {
  tab = open_tab("/")
  overtype(tab, school, :name, `Escola "A", Búzi`)
  overtype(tab, church, :name, "=1+1")
  file = download_csv(tab)
  expect file.name == "rations-2027-03-01.csv" and file.body.starts_with("\u{feff}")
  rows = file.text().lines()[1..]
  expect rows[school]
    == `"Escola ""A"", Búzi",640,2027-03-01,Esperança,46,20,7,9,8,0,5,7,0,0,0,0,no`
  expect rows[church].starts_with(`"'=1+1",`)
}
