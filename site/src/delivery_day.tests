import test_tabs { BrowserTab }
import time { Date }
import ./fixtures { march }
import ./steps { cells_under, maize, open_example, overtype, paste_at, saved_sheet }

fn saved_days(tab: BrowserTab) -> List<Date?> {
  saved_sheet(tab).shelters.map(shelter => shelter.reachable_on)
}

test "5 March is 5 March, however it's typed" with test_tabs {
  set_time_limit(240s)
  tab = open_example(each("pt-MZ", "en-GB", "en-US"))
  for text in ["05/03/2027", "5/3", "5/3/27", "05-03-2027", "05.03.2027", "5 Mar", "2027-03-05"] {
    expect maize(tab) == "46, 12, 0, 29, 14, 6, 3"
    overtype(tab, 0, :delivery, text)
    expect maize(tab) == "37, 15, 0, 33, 16, 6, 3"
    expect cells_under(tab, :maize_cover)[0] == "1.1 → 11.2"
    expect saved_days(tab)[0] == march(5)
    tab.click("Undo")
  }
}

test "pasted days are read day first" with test_tabs {
  set_time_limit(120s)
  tab = open_example(each("pt-MZ", "en-GB", "en-US"))
  paste_at(tab, 0, :delivery, "02/03/2027\n13/03/2027")
  expect maize(tab) == "51, 1, 0, 33, 16, 6, 3"
  days = saved_days(tab)
  expect days[0] == march(2) and days[1] == march(13)
}

test "a paste with a month-first day in it changes neither row" with test_tabs {
  set_time_limit(120s)
  tab = open_example(each("pt-MZ", "en-GB", "en-US"))
  before = cells_under(tab, :delivery)
  paste_at(tab, 0, :delivery, "02/03/2027\n03/13/2027")
  expect cells_under(tab, :delivery) == before and tab.is_disabled("Undo")
}
