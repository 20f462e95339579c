// What goes on each boat, and where it comes off.
import time { Date }
import ./plan { Plan }
import ./sheet { Boat, Shelter }
import ./supplies { BySupply, Kg, Packs, Supply, by_supply }

pub data Stop { shelter: Shelter, date: Date, packs: BySupply<Packs>, weight: Kg }
pub data LoadingList { boat: Boat, stops: List<Stop>, weight: Kg }

pub fn LoadingList.packs(self, supply: Supply) -> Int { @stops.sum(stop => stop.packs.at(supply)) }

// A list for each boat that carries something.
pub fn loading_lists(plan: Plan) -> List<LoadingList> {
  claim every list in result { list.weight <= list.boat.limit }

  var lists = List<LoadingList>()
  for at, boat in plan.sheet.boats {
    stops = stops_of(plan, at)
    if not stops.is_empty() {
      lists.push(LoadingList { boat, stops, weight: plan.load(at) })
    }
  }

  lists
}

// The earliest stop comes first.
fn stops_of(plan: Plan, boat: Size) -> List<Stop> {
  var stops = List<Stop>()
  for at, shelter in plan.sheet.shelters {
    weight = Supply.all.sum(supply => plan.line(at, supply).weight())
    if weight == 0 or plan.sheet.boat_of(shelter) != boat { continue }
    reachable_on = shelter.reachable_on else panic("packs only go to a shelter that has a day")
    stops.push(Stop {
      shelter,
      date: if reachable_on < plan.sheet.counted_on { plan.sheet.counted_on } else { reachable_on },
      packs: by_supply(supply => plan.line(at, supply).packs),
      weight,
    })
  }

  stops.sorted_by(stop => stop.date)
}
