// Moving a boat's packs from the warehouse to the boat, and back.
import ./plan { Plan, has_a_plan }
import ./sheet { Sheet, Shelter, no_packs }
import ./supplies { BySupply, Packs, Supply, by_supply }

// The warehouse would have more packs than its figure can hold.
pub data TooManyPacks { supply: Supply, packs: Int }

// Packs have moved between the warehouse and the boats, and none was lost or counted twice. Nothing
// else has changed.
spec fn only_moves_packs(before: Sheet, after: Sheet) -> Bool {
  after == Sheet { ..before, terms: after.terms, shelters: after.shelters }
    and after.shelters.size == before.shelters.size
    and (every at, shelter in after.shelters {
      shelter == Shelter { ..before.shelters[at], aboard: shelter.aboard }
    })
    and (every supply: Supply {
      (was, now) = (before.terms.at(supply), after.terms.at(supply))
      now.ration == was.ration
        and now.pack == was.pack
        and now.warehouse + after.packs_aboard(supply)
          == was.warehouse + before.packs_aboard(supply)
    })
}

pub fn with_boat_marked(plan: Plan, boat_id: Int) -> Sheet {
  claim only_moves_packs(plan.sheet, result) and has_a_plan(result)
  claim every at, shelter in plan.sheet.shelters {
    every supply: Supply {
      result.shelters[at].aboard.at(supply)
        == if shelter.boat_id == boat_id {
          plan.line_for(at, supply).packs
        } else {
          shelter.aboard.at(supply)
        }
    }
  }

  var next = with_cargo(plan.sheet, boat_id, at => by_supply(supply => plan.line(at, supply).packs))
  for supply in Supply.all {
    next.terms.at(supply).warehouse -= next.packs_aboard(supply) - plan.sheet.packs_aboard(supply)
  }

  next
}

pub fn with_boat_unmarked(sheet: Sheet, boat_id: Int) -> Sheet fails TooManyPacks {
  claim fails == any supply: Supply {
    sheet.terms.at(supply).warehouse + packs_on(sheet, boat_id, supply) > 100_000
  }

  claim if succeeds { only_moves_packs(sheet, result) }
  claim if succeeds and has_a_plan(sheet) { has_a_plan(result) }
  claim if succeeds {
    every at, shelter in sheet.shelters {
      result.shelters[at].aboard
        == if shelter.boat_id == boat_id { no_packs } else { shelter.aboard }
    }
  }

  var next = with_cargo(sheet, boat_id, _ => no_packs)
  for supply in Supply.all {
    packs =
      sheet.terms.at(supply).warehouse + sheet.packs_aboard(supply) - next.packs_aboard(supply)
    next.terms.at(supply).warehouse = Packs.of(packs) else fail TooManyPacks { supply, packs }
  }

  next
}

spec fn packs_on(sheet: Sheet, boat_id: Int, supply: Supply) -> Int {
  sheet.shelters.sum(shelter => if shelter.boat_id == boat_id {
    shelter.aboard.at(supply)
  } else {
    0
  })
}

// This leaves the warehouse for its caller to put right.
fn with_cargo(take sheet: Sheet, boat_id: Int, packs_for: fn(Size) -> BySupply<Packs>) -> Sheet {
  for at, edit shelter in sheet.shelters {
    if shelter.boat_id == boat_id { shelter.aboard = packs_for(at) }
  }

  sheet
}
