import random
import test_tabs { BrowserTab }
import time { Date }
import ./fixtures { large_sheet, march }
import ./steps { cells_under, maize, open_example, open_with, overtype, paste_at, saved_sheet }

table Separator | text: Str {
  slash         | "/"
  hyphen        | "-"
  dot           | "."
}

type Year = last | last_two_digits | first

data Spelling { separator: Separator, year: Year, is_padded: Bool }

fn spell(date: Date, spelling: Spelling) -> Text {
  width = if spelling.is_padded { 2 } else { 1 }
  (day, month) = (date.day.zero_pad(width), date.month.zero_pad(width))
  parts = match spelling.year {
    :last => [day, month, date.year.zero_pad(4)]
    :last_two_digits => [day, month, (date.year % 100).zero_pad(2)]
    :first => [date.year.zero_pad(4), month, day]
  }

  parts.join(spelling.separator.text)
}

fn saved_days(tab: BrowserTab) -> List<Date?> {
  saved_sheet(tab).shelters.map(shelter => shelter.reachable_on)
}

test "5 March is 5 March, however it's typed" with test_tabs {
  set_time_limit(240s)
  tab = open_example(each("pt-MZ", "en-GB", "en-US"))
  for text in ["05/03/2027", "5/3", "5/3/27", "05-03-2027", "05.03.2027", "5 Mar", "2027-03-05"] {
    expect maize(tab) == "46, 12, 0, 29, 14, 6, 3"
    overtype(tab, 0, :delivery, text)
    expect maize(tab) == "37, 15, 0, 33, 16, 6, 3"
    expect cells_under(tab, :maize_cover)[0] == "1.1 → 11.2"
    expect saved_days(tab)[0] == march(5)
    tab.click("Undo")
  }
}

test "pasted days are read day first" with test_tabs {
  set_time_limit(120s)
  tab = open_example(each("pt-MZ", "en-GB", "en-US"))
  paste_at(tab, 0, :delivery, "02/03/2027\n13/03/2027")
  expect maize(tab) == "51, 1, 0, 33, 16, 6, 3"
  days = saved_days(tab)
  expect days[0] == march(2) and days[1] == march(13)
}

test "a paste with a month-first day in it changes neither row" with test_tabs {
  set_time_limit(120s)
  tab = open_example(each("pt-MZ", "en-GB", "en-US"))
  before = cells_under(tab, :delivery)
  paste_at(tab, 0, :delivery, "02/03/2027\n03/13/2027")
  expect cells_under(tab, :delivery) == before and tab.is_disabled("Undo")
}

// These write the month first, the day first and the year first, and some aren't English.
test "any day that's written in numbers lands on that day, in any browser" with test_tabs {
  set_time_limit(240s)
  sheet = large_sheet()
  tab = open_with(sheet, each("pt-MZ", "en-US", "en-GB", "en-ZA", "en-CA", "ja"))
  var rng = random.new(1)
  days = sheet.shelters.map(_ => Date.from_day_number(march(1).day_number() + rng.below(1500)))
  lines = days.map(day => {
    separator = Separator.all[rng.below(3)]
    spell(day, Spelling { separator, year: Year.all[rng.below(3)], is_padded: rng.below(2) == 0 })
  })

  paste_at(tab, 0, :delivery, lines.join("\n"))
  for at, saved in saved_days(tab) { expect (lines[at], saved) == (lines[at], some(days[at])) }
}
