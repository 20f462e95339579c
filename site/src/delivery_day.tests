import random
import test_tabs { BrowserTab, css, wait }
import time { Date }
import ./fixtures { church, clinic, example_maize, large_sheet, march, school }
import ./steps { cells_under, header, open_example, open_with, overtype, paste_at, saved_sheet }

const refusal = "Next delivery dd/mm/yyyy: Give the day, month and year in that order, such as 05/03/2027 for 5 March."

table Separator | text: Str {
  slash         | "/"
  hyphen        | "-"
  dot           | "."
}

type Year = last | last_two_digits | first

data Spelling { separator: Separator, year: Year, is_padded: Bool }

fn spell(year: Int, month: Int, day: Int, spelling: Spelling) -> Text {
  width = if spelling.is_padded { 2 } else { 1 }
  (day_text, month_text) = (day.zero_pad(width), month.zero_pad(width))
  parts = match spelling.year {
    :last => [day_text, month_text, year.zero_pad(4)]
    :last_two_digits => [day_text, month_text, (year % 100).zero_pad(2)]
    :first => [year.zero_pad(4), month_text, day_text]
  }

  parts.join(spelling.separator.text)
}

fn saved_days(tab: BrowserTab) -> List<Date?> {
  saved_sheet(tab).shelters.map(shelter => shelter.reachable_on)
}

test "numbers are a day and then a month, or else they're refused" (spelling: Spelling) {
  for day in 0..=32 {
    for month in 0..=32 {
      expect read_day(spell(2028, month, day, spelling), march(1)) == Date.of(2028, month, day)
    }
  }
}

test "any day that the grid copies reads back" (cell: DayCell) {
  expect DayCell.from_stand_in(cell.stand_in()) == cell
}

test "a month in words may come first or second" {
  text = each("Mar 5", "5 March 2027", "March 5, 2027", "5-Mar-27", "Fri 5th March")
  expect read_day(text, march(1)) == march(5)
}

test "every month's name is known, in full or cut short" {
  names = "January February March April May June July August September October November December"
  for at, name in names.words().list() {
    expect read_day("5 {name} 2027", march(1)) == Date.of(2027, at + 1, 5)
    expect read_day("{name.first_bytes(3)} 5 27", march(1)) == Date.of(2027, at + 1, 5)
  }
}

test "a weekday has to fit its date" {
  for at, name in ["Monday", "Tuesday", "Wednesday", "Thursday", "Friday", "Saturday", "Sunday"] {
    expect read_day("{name} {at + 1}/3", march(1)) == march(at + 1)
    expect read_day("{name} {at + 2}/3", march(1)) is none
  }
}

test "what's partial, doubtful or more than a day is refused" {
  text = each(
    "5",
    "Mar",
    "Mar 2027",
    "5 Ma",
    "5 Marx",
    "5/3/7",
    "005/3",
    "5:3",
    "5/3/27 10",
    "2027-13-03",
  )
  expect read_day(text, march(1)) is none
}

test "a two-digit year is refused where it could be in either century" {
  years = ["00", "37", "38", "47", "48", "99"].map(year => read_day("5/3/{year}", march(1))?.year)
  expect years == [some(2000), some(2037), none, none, some(1948), some(1999)]
}

test "a day that could be in either of two years needs its year" {
  expect read_day(each("15/12", "15 Dec"), march(1)) is none
  expect read_day("31/8", march(1)) == Date.of(2027, 8, 31)
  expect read_day("Tue 15 Dec", march(1)) == Date.of(2026, 12, 15)

  december = Date { year: 2027, month: 12, day: 30 }
  expect read_day("3/1", december) is none
  expect read_day("Mon 3/1", december) == Date.of(2028, 1, 3)
}

test "the page gives the order before anything is typed" with test_tabs {
  tab = open_example("en-US")
  expect tab.has_text(header(:delivery), "dd/mm/yyyy")
  expect tab.is_visible("Type a delivery as day/month/year")
}

test "5 March is 5 March, however it's typed" with test_tabs {
  set_time_limit(240s)
  tab = open_example(each("pt-MZ", "en-GB", "en-US"))
  for text in ["05/03/2027", "5/3", "5/3/27", "05-03-2027", "05.03.2027", "5 Mar", "2027-03-05"] {
    expect cells_under(tab, :maize_send) == example_maize
    overtype(tab, school, :delivery, text)
    expect cells_under(tab, :maize_send) == ["37", "15", "0", "33", "16", "6", "3"]
    expect cells_under(tab, :maize_cover)[school] == "1.1 → 11.2"
    expect saved_days(tab)[school] == march(5)
    tab.click("Undo")
  }
}

test "pasted days are read day first" with test_tabs {
  set_time_limit(120s)
  tab = open_example(each("pt-MZ", "en-GB", "en-US"))
  paste_at(tab, school, :delivery, "02/03/2027\n13/03/2027")
  expect cells_under(tab, :maize_send) == ["51", "1", "0", "33", "16", "6", "3"]
  days = saved_days(tab)
  expect days[0] == march(2) and days[1] == march(13)
}

test "a paste with a month-first day in it changes neither row" with test_tabs {
  set_time_limit(120s)
  tab = open_example(each("pt-MZ", "en-GB", "en-US"))
  before = cells_under(tab, :delivery)
  paste_at(tab, school, :delivery, "02/03/2027\n03/13/2027")
  expect tab.is_visible("Nothing was changed. In Bandua church, {refusal}")
  expect cells_under(tab, :delivery) == before and tab.is_disabled("Undo")
}

test "what isn't a date is refused, with the order and an example" with test_tabs {
  set_time_limit(120s)
  tab = open_example(each("pt-MZ", "en-GB", "en-US"))
  before = cells_under(tab, :delivery)
  for text in ["03/13/2027", "31/02/2027"] {
    overtype(tab, school, :delivery, text)
    expect tab.is_visible(refusal)
    tab.press("escape")
    expect cells_under(tab, :delivery) == before and tab.is_disabled("Undo")
    expect cells_under(tab, :maize_send) == example_maize
  }
}

// These write the month first, the day first and the year first, and some aren't English.
test "any day that's written in numbers lands on that day, in any browser" with test_tabs {
  set_time_limit(240s)
  sheet = large_sheet()
  tab = open_with(sheet, each("pt-MZ", "en-US", "en-GB", "en-ZA", "en-CA", "ja"))
  var rng = random.new(1)
  days = sheet.shelters.map(_ => Date.from_day_number(march(1).day_number() + rng.below(1500)))
  lines = days.map(day => {
    separator = Separator.all[rng.below(3)]
    spelling = Spelling { separator, year: Year.all[rng.below(3)], is_padded: rng.below(2) == 0 }
    spell(day.year, day.month, day.day, spelling)
  })

  paste_at(tab, 0, :delivery, lines.join("\n"))
  for at, saved in saved_days(tab) { expect (lines[at], saved) == (lines[at], some(days[at])) }
}

// On 1 March the year of 1 September is in doubt, and on 2 March it isn't.
test "a page that's left open overnight fills in the year from the new day" with test_tabs {
  set_time_limit(120s)
  tab = open_example("pt-MZ")
  overtype(tab, school, :delivery, "1/9")
  expect tab.is_visible(refusal)
  tab.press("escape")
  wait(24h)
  overtype(tab, school, :delivery, "1/9")
  expect saved_days(tab)[school] == Date.of(2027, 9, 1)
}

test "10 to 12 March isn't a day in 2012" {
  text = each("10-12 Mar", "Mar 10-12", "10/12 March", "10-12/03", "10 Mar - 12 Mar")
  expect read_day(text, march(1)) is none
}

type DayOfMonth = Int where 1 <= it <= 28
type Month = Int where 1 <= it <= 12

test "no span of days, and no choice of two, is taken for one day" (
  first: DayOfMonth,
  last: DayOfMonth,
  month: Month,
) {
  name = months[month - 1].first_bytes(3)
  for mark in ["-", " - ", "–", "/", " to "] {
    span = "{first}{mark}{last.zero_pad(2)}"
    for text in [
      "{span} {name}",
      "{span}-{name}",
      "{name} {span}",
      "{span} {name} 2027",
      "{first}th{mark}{last}th of {name}",
      "{first} {name}{mark}{last} {name}",
      "{first}/{month}{mark}{last}/{month}",
    ] {
      expect (text, read_day(text, march(1))) is (_, none)
    }

    // With slashes all through, it's how a day, a month and a year are written.
    expect mark == "/" or read_day("{span}/{month.zero_pad(2)}", march(1)) is none
  }
}

test "one day is still read, with its month in words and any year" (day: DayOfMonth, month: Month) {
  name = months[month - 1].first_bytes(3)
  for year in ["28", "2028"] {
    for (one, two) in [(" ", " "), (" ", ", "), ("-", "-"), ("/", "/"), (". ", " '")] {
      expect read_day("{day}{one}{name}{two}{year}", march(1)) == Date.of(2028, month, day)
      expect read_day("{name}{one}{day}{two}{year}", march(1)) == Date.of(2028, month, day)
    }
  }
}

test "in Portuguese, days are pasted with small words, a weekday and a short year" with test_tabs {
  tab = open_example("pt-MZ")
  paste_at(tab, church, :delivery, "5th of March\n6 de mar de 2027\n(Sun) 7/3\n8 Mar ’27")
  expect saved_days(tab)[church..clinic] == [5, 6, 7, 8].map(day => some(march(day)))
  expect cells_under(tab, :maize_send) == ["51", "15", "0", "23", "12", "6", "3"]
}

test "a month in another language is read only as far as it's spelled in English" with test_tabs {
  tab = open_example("en-US")
  for (text, day) in [("1er mar", 1), ("7 mar del 2027", 7)] {
    overtype(tab, church, :delivery, text)
    expect saved_days(tab)[church] == march(day)
  }

  overtype(tab, church, :delivery, "5 de março")
  expect tab.is_visible(refusal) and saved_days(tab)[church] == march(7)
}
