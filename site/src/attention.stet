// What the sharing can't mend, and the coordinator has to know.
import ./outlook { Forecast }
import ./plan { Plan }
import ./sheet { Sheet, Shelter }
import ./supplies { BySupply, Packs, Supply, by_supply }

pub type Concern =
  | uncounted
  | no_boat
  | no_day
  | day_passed
  | too_late
  // Each supply that runs out before the boat comes, with the time spent without it.
  | goes_without(List<(Supply, Int)>)
  // What's still sent to a shelter of 0 people, since it's typed or aboard.
  | packs_for_nobody(BySupply<Packs>)

pub data Notice { shelter: Shelter, concerns: List<Concern> }

// What keeps a shelter from getting a share is named, unless nobody is there.
spec fn names_obstacles(found: [Concern], shelter: Shelter, sheet: Sheet) -> Bool {
  is_too_late = sheet.arrival_at(shelter) is some(arrival) and arrival >= sheet.target_days
  shelter.people == 0
    or (found.has(:no_boat) == (sheet.boat_of(shelter) is none)
      and found.has(:no_day) == (shelter.reachable_on is none)
      and found.has(:too_late) == is_too_late)
}

// The shelters that need attention, in the sheet's order.
pub fn notices(plan: Plan) -> List<Notice> {
  claim every shelter in plan.sheet.shelters {
    if shelter.people is none {
      any notice in result {
        notice.shelter == shelter and notice.concerns.has(:uncounted)
      }
    }
  }

  claim every notice in result { names_obstacles(notice.concerns, notice.shelter, plan.sheet) }
  claim every shelter in plan.sheet.shelters {
    names_obstacles([], shelter, plan.sheet) or any notice in result { notice.shelter == shelter }
  }

  // No pack goes where there's nobody to use it without her being told.
  claim every at, shelter in plan.sheet.shelters {
    sent = by_supply(supply => plan.line_for(at, supply).packs)
    if shelter.people == 0 and (any supply: Supply { sent.at(supply) > 0 }) {
      any notice in result {
        notice.shelter == shelter and notice.concerns.has(:packs_for_nobody(sent))
      }
    }
  }

  claim never panics except [prelude.Slice.sum]

  outlook.forecasts(plan)
    .map(forecast => Notice { shelter: forecast.shelter, concerns: concerns(plan.sheet, forecast) })
    .filter(notice => not notice.concerns.is_empty())
}

fn concerns(sheet: Sheet, forecast: Forecast) -> List<Concern> {
  claim result.has(:uncounted) == (forecast.shelter.people is none)
  claim names_obstacles(result, forecast.shelter, sheet)
  claim every sent: BySupply<Packs> {
    result.has(:packs_for_nobody(sent))
      == (forecast.shelter.people == 0
        and (every supply: Supply { sent.at(supply) == forecast.outlooks.at(supply).packs })
        and (any supply: Supply { sent.at(supply) > 0 }))
  }

  shelter = forecast.shelter
  var found = List<Concern>()
  if shelter.people is none { found.push(:uncounted) }
  if shelter.people == 0 {
    sent = by_supply(supply => forecast.outlooks.at(supply).packs)
    if Supply.all.any(supply => sent.at(supply) > 0) { found.push(:packs_for_nobody(sent)) }
    return found
  }

  if sheet.boat_of(shelter) is none { found.push(:no_boat) }
  if day_concern(sheet, shelter) is some(concern) { found.push(concern) }

  gaps = Supply.all
    .map(supply => (supply, forecast.outlooks.at(supply).gap))
    .filter(((_, gap)) => gap > 0)
  if not gaps.is_empty() { found.push(:goes_without(gaps)) }
  found
}

fn day_concern(sheet: Sheet, shelter: Shelter) -> Concern? {
  reachable_on = shelter.reachable_on else return :no_day
  if reachable_on < sheet.counted_on { return :day_passed }
  if sheet.is_reached_too_late(shelter) { :too_late } else { none }
}
