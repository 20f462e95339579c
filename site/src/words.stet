// How the page writes its figures, dates and names.
import locale
import time { Date }
import ./cover { day, in_days }
import ./sheet { Sheet, Shelter, label_key }
import ./supplies { Kg, Supply }

pub fn days(seconds: Int) -> Text { locale.number(in_days(seconds) else return "–", decimals: 1) }

// A gap is rounded up, so that a short one doesn't read as none.
pub fn gap_days(seconds: Int) -> Text { days(seconds + day / 10 - 1) }

pub fn kg(weight: Kg) -> Text { "{kg_figure(weight)} kg" }
pub fn kg_figure(weight: Kg) -> Text { locale.number(F64(weight.units) / 100.0) }

pub fn packs(count: Int, supply: Supply) -> Text {
  "{locale.number(count)} {if count == 1 { supply.pack } else { supply.packs }}"
}

pub fn packs_of(count: Int, supply: Supply) -> Text { "{packs(count, supply)} of {supply.name}" }

pub fn people(count: Int) -> Text {
  if count == 1 { "1 person" } else { "{locale.number(count)} people" }
}

pub fn population(shelter: Shelter, sheet: Sheet) -> Text {
  people(
    shelter.people else return "Population unknown, {locale.number(sheet.assumed_people)} assumed"
  )
}

// What each shelter is called in a list to pick from, by its id. Those that share a name are
// numbered, since they may be alike in all else too.
pub fn shelter_labels(sheet: Sheet) -> Map<Int, Text> {
  var by_name = Map<Text, List<Shelter>>()
  for shelter in sheet.shelters {
    // A browser draws a run of spaces as one.
    by_name.get_or_insert(label_key(shelter.name).words().list().join(" "), []).push(shelter)
  }

  var labels = Map<Int, Text>()
  for _, namesakes in by_name {
    for at, shelter in namesakes {
      labels[shelter.id] = if namesakes.size == 1 {
        shelter.name
      } else {
        "{shelter.name} ({at + 1} of {namesakes.size}): {particulars(shelter, sheet)}"
      }
    }
  }

  labels
}

fn particulars(shelter: Shelter, sheet: Sheet) -> Text {
  count = shelter.people.map(people) else "population unknown"
  "{count}, {sheet.boat_name(shelter.boat_id) else "no boat"}"
}

// Within this many days of the count, a date can't be misread without its year.
const near_days = 180

pub fn short_date(date: Date, sheet: Sheet) -> Text {
  is_near = time.days_between(sheet.counted_on, date).abs() <= near_days
  locale.date(date, if is_near { :month_and_day } else { :medium })
}

pub fn when(seconds: Int, sheet: Sheet) -> Text {
  whole_days = seconds / day
  if whole_days <= near_days and sheet.counted_on.plus_days(whole_days) is some(date) {
    return "on {short_date(date, sheet)}"
  }

  "in {days(seconds)} days"
}

pub fn count_age(sheet: Sheet, today: Date) -> Text? {
  age = time.days_between(sheet.counted_on, today)
  if age == 0 { return none }
  span = age.abs().with_noun("day", "days")
  if age > 0 { "The count was {span} ago" } else { "The count is {span} ahead" }
}

pub fn boat_for(stop: Shelter, sheet: Sheet) -> Text {
  sheet.boat_name(stop.boat_id) else panic("a stop has a boat")
}

// This is none if nothing is typed for the closing shelter.
pub fn typed_that_goes(closing: Shelter) -> Text? {
  typed = Supply.all.filter_map(supply => packs_of(try closing.typed.at(supply), supply))
  if typed.is_empty() { return none }
  noun = if typed.size == 1 { "allocation" } else { "allocations" }
  "The typed {noun} for {closing.name} will go with its row, and won't be carried over: {typed.join(", ")}."
}
