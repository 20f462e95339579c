// How a typed or pasted delivery day is read.
import fields
import text_search
import time { Date }
import ./figures { in_ascii }

// The grid would read a bare Date in the browser's order. Given this, it edits the stand-in's
// `text`, and leaves the reading to us.
pub data DayCell { value: Date?, today: Date }

pub data DayEntry { text: Text?, today: Date }
pub DayEntry is fields.Fields

pub DayCell is StandIn {
  rejection = "Give the day, month and year in that order, such as 05/03/2027 for 5 March."

  // The text is like 2027-03-05, which sorts by date and can't be misread once it's copied.
  fn stand_in(self) -> DayEntry { DayEntry { text: @value.map(day => "{day}"), today: @today } }

  fn from_stand_in(take entry: DayEntry) -> DayCell? {
    today = entry.today
    text = entry.text else return DayCell { value: none, today }
    DayCell { value: try read_day(text, today), today }
  }
}

const months: List<Text> = [
  "january", "february", "march", "april", "may", "june", "july", "august", "september", "october",
  "november", "december",
]

const weekdays: List<Text> = [
  "monday", "tuesday", "wednesday", "thursday", "friday", "saturday", "sunday",
]

// These say nothing about the day: the "th of" in 5th of March, and its like in French, Portuguese
// and Spanish. A month may be cut short, and is then often the same in those languages, so 1er mar,
// 6 de mar de 2027 and 7 mar del 2027 are all read, though março isn't.
const fillers: List<Text> = ["st", "nd", "rd", "th", "er", "of", "de", "del"]

const dashes = "-‐‑–—"

// An apostrophe comes before a short year, as in 8 Mar ’27, and brackets go round a weekday, as in
// (Sun) 7/3. The rest are the spaces and marks that dates are written with.
const separators = " \t\r\n\u{a0}\u{2009}\u{202f}/\u{ff0f}.,'’(){dashes}"

// Refuses text that could be more than one day. It uses no port, so no browser's language can
// change its answer.
fn read_day(text: Str, today: Date) -> Date? uses nothing {
  parts = try take_apart(text)
  if parts.is_span() { return none }
  (numbers, words) = (parts.numbers, parts.words())
  var days = days_for(numbers, today).filter(day => falls_on(day, words))

  // A word may begin a month's name, which then goes in the middle, as its number would.
  for word in words {
    for index, month in months {
      if numbers.is_empty() or not month.starts_with(word) { continue }
      var with_month = copy numbers, others = copy words
      with_month.insert(1, "{index + 1}")
      others.swap_remove(word)
      days += days_for(with_month, today).filter(day => falls_on(day, others))
    }
  }

  if days is [only] { only } else { none }
}

// `gaps` has the text before, between and after the numbers, with every dash as a hyphen.
type Parts { numbers: List<Text>, gaps: List<Text> }

// This is none if the text has a character that no day is written with.
fn take_apart(text: Str) -> Parts? {
  var numbers = List<Text>(), gaps: List<Text> = [""], was_digit = false
  for c in text_search.fold(in_ascii(text)).chars {
    is_digit = c is '0'..='9'
    if is_digit and not was_digit {
      numbers.push("")
      gaps.push("")
    }

    if is_digit {
      numbers[numbers.size - 1].push_char(c)
    } else if c is 'a'..='z' or separators.contains("{c}") {
      gaps[gaps.size - 1].push_char(if dashes.contains("{c}") { '-' } else { c })
    } else {
      return none
    }

    was_digit = is_digit
  }

  Parts { numbers, gaps }
}

fn Parts.words(self) -> Set<Text> {
  var letters = ""
  for c in @gaps.join(" ").chars {
    letters.push_char(if c is 'a'..='z' { c } else { ' ' })
  }

  Set.of(letters.words().list().map(word => "{word}").filter(word => not fillers.has(word)))
}

// Whether two days are written, as in 10-12 Mar, where the last number could pass for a year.
fn Parts.is_span(self) -> Bool {
  if @numbers.any(number => number.size == 4) { return false }

  match @gaps {
    // As in 10-12/03.
    [_, first, second, _] => first.has('-') and not second.has('-')
    // As in 10-12 Mar, or Mar 10-12.
    [before, between, after] => names_a_month(after)
      or (names_a_month(before) and has_joiner(between) and not has_joiner(before))
    else => false
  }
}

fn has_joiner(piece: Str) -> Bool { piece.has('-') or piece.has('/') }
fn names_a_month(piece: Str) -> Bool { months.any(month => piece.contains(month.first_bytes(3))) }

// Numbers are day, month, year, unless they begin with a four-digit year.
fn days_for(numbers: [Text], today: Date) -> List<Date> {
  match numbers {
    [year, month, day] if year.size == 4 => in_years(day, month, years_for(year, today))
    [day, month, year] => in_years(day, month, years_for(year, today))
    [day, month] => without_year(day, month, today)
    else => []
  }
}

// Two digits reach up to 20 years ahead. Past 10, they could be in the century before too.
fn years_for(digits: Str, today: Date) -> List<Int> {
  number = digits.to_int() else return []
  if digits.size == 4 { return [number] }
  if digits.size != 2 { return [] }

  latest = today.year + 20
  year = latest - (latest - number).floor_mod(100)
  if year > today.year + 10 { [year - 100, year] } else { [year] }
}

// It's in this year. If that's over half a year away, it could be in the nearer year too.
fn without_year(day: Str, month: Str, today: Date) -> List<Date> {
  [date] = in_years(day, month, [today.year]) else return []
  if time.days_between(today, date).abs() <= 183 { return [date] }
  in_years(day, month, [today.year, if date < today { today.year + 1 } else { today.year - 1 }])
}

fn in_years(day: Str, month: Str, years: [Int]) -> List<Date> {
  if day.size > 2 or month.size > 2 { return [] }
  years.filter_map(year => Date.of(year, try month.to_int(), try day.to_int()))
}

fn falls_on(day: Date, words: Set<Text>) -> Bool {
  words.all(word => weekdays[day.weekday() - 1].starts_with(word))
}
