// Carrying a sheet forward to the morning of its next round.
import time { Date }
import ./cover { DayCount, Need }
import ./loading { LoadingList, Stop }
import ./sheet { Sheet, Shelter, no_packs, nothing_typed }
import ./supplies { Kg, Supply, Weight }

// Why there can't be a round on some date.
pub type Obstacle = before_count | too_much_stock(shelter: Shelter, supply: Supply, stock: Kg)

// Whether a shelter's packs are aboard, and listed for this many days after the count or fewer.
fn is_delivered(shelter: Shelter, sheet: Sheet, days: DayCount) -> Bool {
  shelter.is_aboard() and sheet.arrival_at(shelter) is some(arrival) and arrival <= days
}

fn stock_after(shelter: Shelter, supply: Supply, sheet: Sheet, days: DayCount) -> Kg {
  terms = sheet.terms.at(supply)
  need = Need {
    people: sheet.people_at(shelter),
    ration: terms.ration,
    on_hand: shelter.stock.at(supply),
    pack: terms.pack,
    arrival: sheet.arrival_at(shelter) else 0,
  }

  need.left_after(days, shelter.aboard.at(supply))
}

fn carried_forward(shelter: Shelter, sheet: Sheet, days: DayCount) -> Shelter fails Obstacle {
  var next = copy shelter
  for supply in Supply.all {
    stock = stock_after(shelter, supply, sheet, days)
    next.stock.at(supply) =
      Weight.of(stock) else fail Obstacle.too_much_stock(shelter, supply, stock)
    if stock != shelter.stock.at(supply) { next.is_estimate.at(supply) = true }
  }

  if not is_delivered(shelter, sheet, days) { return next }
  Shelter { ..next, reachable_on: none, typed: nothing_typed, aboard: no_packs }
}

pub fn next_round(sheet: Sheet, date: Date) -> Sheet fails Obstacle {
  if date < sheet.counted_on { fail Obstacle.before_count }
  days = date.day_number() - sheet.counted_on.day_number()
  var shelters = List<Shelter>()
  for shelter in sheet.shelters { shelters.push(carried_forward(shelter, sheet, days)) }
  Sheet { ..sheet, counted_on: date, shelters }
}

// The stops that a round on this date counts as delivered, boat by boat.
pub fn stops_delivered(lists: [LoadingList], date: Date) -> List<Stop> {
  lists.flat_map(list => list.stops.filter(stop => stop.shelter.is_aboard() and stop.date <= date))
}

// The lists that have a stop due by this date, but whose boats aren't marked as left.
pub fn lists_overdue(lists: [LoadingList], date: Date) -> List<LoadingList> {
  lists.filter(list => list.stops.any(stop => not stop.shelter.is_aboard() and stop.date <= date))
}
