// Carrying a sheet forward to the morning of its next round.
import time { Date }
import ./cover { DayCount, Need, store_on }
import ./loading { LoadingList, Stop }
import ./plan { fixing_less_leaves_a_plan, has_a_plan }
import ./sheet { Sheet, Shelter, no_packs, nothing_typed }
import ./supplies { Kg, Supply, Weight }

// Why there can't be a round on some date.
pub type RoundRefusal = before_count | too_much_stock(shelter: Shelter, supply: Supply, stock: Kg)

// Its packs are aboard, and its list gives this day or an earlier one.
spec fn lands_by(date: Date, shelter: Shelter) -> Bool {
  shelter.is_aboard() and shelter.reachable_on is some(day) and day <= date
}

// What handing out the rations a day at a time leaves, in whole hundredths of a kilogram.
spec fn left_on(date: Date, shelter: Shelter, supply: Supply, sheet: Sheet) -> Int {
  need = Need {
    people: shelter.people else sheet.assumed_people,
    ration: sheet.terms.at(supply).ration,
    on_hand: shelter.stock.at(supply),
    pack: sheet.terms.at(supply).pack,
    arrival: sheet.arrival_at(shelter) else 0,
  }

  store_on(need, shelter.aboard.at(supply), max(0, time.days_between(sheet.counted_on, date))) / 100
}

spec fn is_carried(before: Shelter, after: Shelter, sheet: Sheet, date: Date) -> Bool {
  restocked = Shelter { ..before, stock: after.stock, is_estimate: after.is_estimate }
  served = Shelter { ..restocked, reachable_on: none, typed: nothing_typed, aboard: no_packs }
  after == (if lands_by(date, before) { served } else { restocked }) and every supply: Supply {
    after.stock.at(supply).units == left_on(date, before, supply, sheet)
      and after.is_estimate.at(supply)
        == (before.is_estimate.at(supply) or after.stock.at(supply) != before.stock.at(supply))
  }
}

// What a shelter has on hand and aboard never grows, and falls by no more than the rations and the
// rounding. This says nothing of when packs land, so it doesn't rest on that rule.
spec fn is_accounted_for(before: Shelter, after: Shelter, sheet: Sheet, days: Int) -> Bool {
  every supply: Supply {
    terms = sheet.terms.at(supply)

    // These are in tenths of a gram.
    had = (before.stock.at(supply).units + before.aboard.at(supply) * terms.pack.units) * 100
    has = (after.stock.at(supply).units + after.aboard.at(supply) * terms.pack.units) * 100
    rations = days * (before.people else sheet.assumed_people) * terms.ration.units
    had - rations - 100 < has <= had
  }
}

// Whether a shelter's packs are aboard, and listed for this many days after the count or fewer.
fn is_delivered(shelter: Shelter, sheet: Sheet, days: DayCount) -> Bool {
  shelter.is_aboard() and sheet.arrival_at(shelter) is some(arrival) and arrival <= days
}

fn stock_after(shelter: Shelter, supply: Supply, sheet: Sheet, days: DayCount) -> Kg {
  sheet.need_of(shelter, supply).left_after(days, shelter.aboard.at(supply))
}

fn carried_forward(shelter: Shelter, sheet: Sheet, days: DayCount) -> Shelter fails RoundRefusal {
  claim if succeeds and (shelter.reachable_on is not none or not shelter.is_aboard()) {
    is_accounted_for(shelter, result, sheet, days)
  }

  var next = copy shelter
  for supply in Supply.all {
    stock = stock_after(shelter, supply, sheet, days)
    next.stock.at(supply) =
      Weight.of(stock) else fail RoundRefusal.too_much_stock(shelter, supply, stock)
    if stock != shelter.stock.at(supply) { next.is_estimate.at(supply) = true }
  }

  if not is_delivered(shelter, sheet, days) { return next }
  Shelter { ..next, reachable_on: none, typed: nothing_typed, aboard: no_packs }
}

pub fn next_round(sheet: Sheet, date: Date) -> Sheet fails RoundRefusal {
  claim fails
    == (date < sheet.counted_on or any shelter in sheet.shelters {
      any supply: Supply { left_on(date, shelter, supply, sheet) > 1_000_000 * 100 }
    })

  claim if succeeds {
    result == Sheet { ..sheet, counted_on: date, shelters: result.shelters }
      and result.shelters.size == sheet.shelters.size
      and every at, shelter in sheet.shelters {
        is_carried(shelter, result.shelters[at], sheet, date)
      }
  }

  claim never panics
  claim if succeeds and has_a_plan(sheet) { has_a_plan(result) }
  claim if succeeds and has_a_plan(sheet) {
    every at, shelter in sheet.shelters {
      is_accounted_for(
        shelter,
        result.shelters[at],
        sheet,
        time.days_between(sheet.counted_on, date),
      )
    }
  }

  if date < sheet.counted_on { fail RoundRefusal.before_count }
  days = date.day_number() - sheet.counted_on.day_number()
  var shelters = List<Shelter>()
  for shelter in sheet.shelters { shelters.push(carried_forward(shelter, sheet, days)) }
  next = Sheet { ..sheet, counted_on: date, shelters }
  proof if has_a_plan(sheet) { fixing_less_leaves_a_plan(sheet, next) }
  next
}

// The stops that a round on this date counts as delivered, boat by boat.
pub fn stops_delivered(lists: [LoadingList], date: Date) -> List<Stop> {
  claim every stop: Stop {
    result.has(stop)
      == (stop.shelter.is_aboard()
        and stop.date <= date
        and any list in lists { list.stops.has(stop) })
  }

  lists.flat_map(list => list.stops.filter(stop => stop.shelter.is_aboard() and stop.date <= date))
}

// The lists that have a stop due by this date, but whose boats aren't marked as left.
pub fn lists_overdue(lists: [LoadingList], date: Date) -> List<LoadingList> {
  lists.filter(list => list.stops.any(stop => not stop.shelter.is_aboard() and stop.date <= date))
}
