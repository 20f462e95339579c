// How a typed or pasted delivery day is read.
import fields
import messages
import time { Date }
import extra/typed_date

// Numbers are day, month, year, unless they begin with a four-digit year. `today` fills in a year
// that's short or missing. This uses no port, so no browser's language can change its answer.
fn read_day(text: Str, today: Date) -> Date? uses nothing {
  with Intl = messages.English {} {
    if typed_date.possible_dates(text, today, month_first: false) is [only] { only } else { none }
  }
}

// The grid would read a bare Date in the browser's order. Given this, it edits the stand-in's
// `text`, and leaves the reading to us.
pub data DayCell { value: Date?, today: Date }

pub data DayEntry { text: Text?, today: Date }
pub DayEntry is fields.Fields

pub DayCell is StandIn {
  rejection = "Give the day, month and year in that order, such as 05/03/2027 for 5 March."

  // The text is like 2027-03-05, which sorts by date and can't be misread once it's copied.
  fn stand_in(self) -> DayEntry { DayEntry { text: @value.map(day => "{day}"), today: @today } }

  fn from_stand_in(take entry: DayEntry) -> DayCell? {
    today = entry.today
    text = entry.text else return DayCell { value: none, today }
    DayCell { value: try read_day(text, today), today }
  }
}
