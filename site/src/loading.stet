// What goes on each boat, and where it comes off.
import time { Date }
import ./plan { Plan, packs_are_sent_or_aboard }
import ./sharing { Line }
import ./sheet { Boat, Sheet, Shelter }
import ./supplies { BySupply, Kg, Packs, Supply, by_supply }

part proofs/loading

pub data Stop { shelter: Shelter, date: Date, packs: BySupply<Packs>, weight: Kg }
pub data LoadingList { boat: Boat, stops: List<Stop>, weight: Kg }

pub fn LoadingList.packs(self, supply: Supply) -> Int {
  claim result == packs_in(@stops, supply)

  @stops.sum(stop => stop.packs.at(supply))
}

spec fn packs_in(stops: [Stop], supply: Supply) -> Int { stops.sum(stop => stop.packs.at(supply)) }

// What a stop's packs would weigh on a scale, in hundredths of a kilogram.
spec fn true_weight(stop: Stop, sheet: Sheet) -> Int {
  sheet.terms.maize.pack.units * stop.packs.maize
    + sheet.terms.beans.pack.units * stop.packs.beans
    + sheet.terms.oil.pack.units * stop.packs.oil
    + sheet.terms.soap.pack.units * stop.packs.soap
}

spec fn gets_packs(plan: Plan, at: Int) -> Bool {
  any supply: Supply { plan.line_for(at, supply).packs > 0 }
}

// A stop has one shelter's packs, their weight, and its day, or the count's if that has passed.
spec fn is_stop_for(stop: Stop, plan: Plan, at: Int) -> Bool {
  stop.shelter == plan.sheet.shelters[at]
    and (every supply: Supply { stop.packs.at(supply) == plan.line_for(at, supply).packs })
    and stop.weight.units == true_weight(stop, plan.sheet)
    and stop.shelter.reachable_on is some(date)
    and stop.date == if date < plan.sheet.counted_on { plan.sheet.counted_on } else { date }
}

// The stops are just the shelters that get packs by this boat, each once.
spec fn are_stops_of(stops: [Stop], plan: Plan, boat_id: Int) -> Bool {
  stops.all_distinct(stop => stop.shelter.id)
    and (every stop in stops {
      stop.shelter.boat_id == boat_id and any at in 0..plan.sheet.shelters.size {
        gets_packs(plan, at) and is_stop_for(stop, plan, at)
      }
    })
    and (every at, shelter in plan.sheet.shelters {
      if shelter.boat_id == boat_id and gets_packs(plan, at) {
        any stop in stops { is_stop_for(stop, plan, at) }
      }
    })
}

// A list for each boat that carries something.
pub fn loading_lists(plan: Plan) -> List<LoadingList> {
  claim result.all_distinct(list => list.boat.id)
  claim every list in result {
    plan.sheet.boats.has(list.boat) and are_stops_of(list.stops, plan, list.boat.id)
  }

  claim every at, shelter in plan.sheet.shelters {
    if gets_packs(plan, at) {
      any list in result { shelter.boat_id == list.boat.id }
    }
  }

  claim every list in result { is_in_order(list.stops) }
  claim every list in result { list.weight <= list.boat.limit }

  // A crew that loads every row has just the weight in the heading aboard.
  claim every list in result {
    list.stops.sum(stop => true_weight(stop, plan.sheet)) == list.weight.units
  }

  // Between them, the lists have just what's aboard and what the plan takes from the warehouse.
  claim every supply: Supply {
    result.sum(list => packs_in(list.stops, supply))
      == sharing.sent(plan.lines, supply) + plan.sheet.afloat(supply)
  }

  claim never panics except [prelude.Slice.sum]

  proof packs_have_a_boat(plan)
  var lists = List<LoadingList>()
  for at, boat in plan.sheet.boats {
    invariant every list in lists { plan.sheet.boats[..at].has(list.boat) }
    invariant every row, shelter in plan.sheet.shelters {
      if gets_packs(plan, row) and plan.sheet.boat_of(shelter) is some(position) and position < at {
        any list in lists { shelter.boat_id == list.boat.id }
      }
    }

    invariant every supply: Supply {
      lists.sum(list => packs_in(list.stops, supply)) == sent_on_first(plan.lines, supply, at)
    }

    proof one_more_boat(plan.lines, at)
    stops = stops_of(plan, at)
    if not stops.is_empty() {
      lists.push(LoadingList { boat, stops, weight: plan.load(at) })
    }
  }

  lists
}

spec fn is_in_order(stops: [Stop]) -> Bool {
  every at in 1..stops.size { stops[at - 1].date <= stops[at].date }
}

fn stops_of(plan: Plan, boat: Size) -> List<Stop> {
  proved require boat < plan.sheet.boats.size
  claim are_stops_of(result, plan, plan.sheet.boats[boat].id)
  claim is_in_order(result)
  claim result.sum(stop => true_weight(stop, plan.sheet)) == sharing.carried(plan.lines, boat)
  claim every supply: Supply {
    packs_in(result, supply) == sent_on(plan.lines, supply, boat)
  }

  var stops = List<Stop>()
  for at, shelter in plan.sheet.shelters {
    invariant stops.sum(stop => true_weight(stop, plan.sheet))
      == sharing.carried(plan.lines[..at * 4], boat)
    invariant every supply: Supply {
      packs_in(stops, supply) == sent_on(plan.lines[..at * 4], supply, boat)
    }

    invariant stops.all_distinct(stop => stop.shelter.id)
    invariant every stop in stops {
      stop.shelter.boat_id == plan.sheet.boats[boat].id
        and any row in 0..at { gets_packs(plan, row) and is_stop_for(stop, plan, row) }
    }

    invariant every row in 0..at {
      if plan.sheet.shelters[row].boat_id == plan.sheet.boats[boat].id and gets_packs(plan, row) {
        any stop in stops { is_stop_for(stop, plan, row) }
      }
    }

    proof one_more_shelter(plan, at, boat)
    if plan.sheet.boat_of(shelter) == boat and stop_for(plan, at) is some(stop) { stops.push(stop) }
  }

  stops.sorted_by(stop => stop.date)
}

fn stop_for(plan: Plan, at: Size) -> Stop? {
  proved require at < plan.sheet.shelters.size
  claim (result is not none) == gets_packs(plan, at)
  claim if result is some(stop) { is_stop_for(stop, plan, at) }

  shelter = plan.sheet.shelters[at]
  weight = Supply.all.sum(supply => plan.line(at, supply).weight())
  if weight == 0 { return none }
  reachable_on = shelter.reachable_on else panic("packs only go to a shelter that has a day")
  Stop {
    shelter,
    date: if reachable_on < plan.sheet.counted_on { plan.sheet.counted_on } else { reachable_on },
    packs: by_supply(supply => plan.line(at, supply).packs),
    weight,
  }
}
