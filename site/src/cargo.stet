// What an edit may not do to the packs that are aboard. Nobody can reach them until they land.
import ./sheet { Sheet, Shelter }
import ./supplies { Supply }

// Why an edit can't be made. Each names a stop as it was before the edit, if it was there.
pub type EditRefusal =
  | allocations(Shelter)
  | blank_day(Shelter)
  | other_boat(Shelter)
  | removed_stop(Shelter)
  | removed_boat(Shelter)
  | pack_size(Supply)

// The same packs, of the same sizes, are on the same boats for the same shelters.
pub spec fn keeps_cargo(before: Sheet, after: Sheet) -> Bool {
  (every stop in before.shelters {
    if stop.is_aboard() { is_still_aboard(stop, before, after) }
  })
    and (every stop in after.shelters {
      if stop.is_aboard() {
        any was in before.shelters { was.id == stop.id and was.is_aboard() }
      }
    })
}

spec fn is_still_aboard(stop: Shelter, before: Sheet, after: Sheet) -> Bool {
  (any boat in after.boats { stop.boat_id == boat.id })
    and after.shelters.first_where(shelter => shelter.id == stop.id) is some(now)
    and now.aboard == stop.aboard
    and now.typed == stop.typed
    and now.boat_id == stop.boat_id
    and now.reachable_on is not none
    and (every supply: Supply {
      if stop.aboard.at(supply) > 0 { after.terms.at(supply).pack == before.terms.at(supply).pack }
    })
}

pub fn tampering_in(before: Sheet, after: Sheet) -> EditRefusal? {
  claim (result is none) == keeps_cargo(before, after)

  for stop in before.shelters {
    if stop.is_aboard() and tampering_with(stop, before, after) is some(found) { return found }
  }

  for stop in after.shelters {
    if stop.is_aboard() and not before.shelters.any(was => was.id == stop.id and was.is_aboard()) {
      return :allocations(stop)
    }
  }

  none
}

fn tampering_with(stop: Shelter, before: Sheet, after: Sheet) -> EditRefusal? {
  claim (result is none) == is_still_aboard(stop, before, after)

  if after.boat_of(stop) is none { return :removed_boat(stop) }
  now = after.shelters.first_where(shelter => shelter.id == stop.id) else return :removed_stop(stop)
  if now.boat_id != stop.boat_id { return :other_boat(stop) }
  if now.reachable_on is none { return :blank_day(stop) }
  if now.typed != stop.typed or now.aboard != stop.aboard { return :allocations(stop) }
  for supply in Supply.all {
    is_resized = after.terms.at(supply).pack != before.terms.at(supply).pack
    if is_resized and stop.aboard.at(supply) > 0 { return :pack_size(supply) }
  }

  none
}
