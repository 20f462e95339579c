// Moving a boat's packs from the warehouse to the boat, and back.
import ./plan { Plan, has_a_plan, loading_is_within_stock, moved_packs_have_a_plan }
import ./sheet { Sheet, Shelter, Terms, no_packs }
import ./supplies { BySupply, Packs, Supply, by_supply }

// Why a boat can't be unmarked: the warehouse would have more packs than its figure can hold.
pub data UnmarkRefusal { supply: Supply, packs: Int }

// Packs have moved between the warehouse and the boats, and none was lost or counted twice. Nothing
// else has changed.
spec fn only_moves_packs(before: Sheet, after: Sheet) -> Bool {
  after == Sheet { ..before, terms: after.terms, shelters: after.shelters }
    and after.shelters.size == before.shelters.size
    and (every at, shelter in after.shelters {
      shelter == Shelter { ..before.shelters[at], aboard: shelter.aboard }
    })
    and (every supply: Supply {
      (was, now) = (before.terms.at(supply), after.terms.at(supply))
      now.ration == was.ration
        and now.pack == was.pack
        and now.warehouse + after.afloat(supply) == was.warehouse + before.afloat(supply)
    })
}

pub fn with_boat_marked(plan: Plan, boat_id: Int) -> Sheet {
  claim only_moves_packs(plan.sheet, result) and has_a_plan(result)
  claim never panics
  claim every at, shelter in plan.sheet.shelters {
    every supply: Supply {
      result.shelters[at].aboard.at(supply)
        == if shelter.boat_id == boat_id {
          plan.line_for(at, supply).packs
        } else {
          shelter.aboard.at(supply)
        }
    }
  }

  shelters = reloaded(plan.sheet, boat_id, at => by_supply(supply => plan.line(at, supply).packs))
  proof loading_is_within_stock(Sheet { ..plan.sheet, shelters }, plan)
  next = with_cargo(plan.sheet, shelters) catch _ { never }
  proof moved_packs_have_a_plan(next, plan)
  next
}

pub fn with_boat_unmarked(plan: Plan, boat_id: Int) -> Sheet fails UnmarkRefusal {
  claim fails == any supply: Supply {
    plan.sheet.terms.at(supply).warehouse + packs_on(plan.sheet, boat_id, supply) > 100_000
  }

  claim if succeeds { only_moves_packs(plan.sheet, result) and has_a_plan(result) }
  claim never panics
  claim if succeeds {
    every at, shelter in plan.sheet.shelters {
      result.shelters[at].aboard
        == if shelter.boat_id == boat_id { no_packs } else { shelter.aboard }
    }
  }

  shelters = reloaded(plan.sheet, boat_id, _ => no_packs)
  prove every supply: Supply {
    shelters.sum(shelter => shelter.aboard.at(supply)) + packs_on(plan.sheet, boat_id, supply)
      == plan.sheet.afloat(supply)
  }

  next = with_cargo(plan.sheet, shelters)
  proof moved_packs_have_a_plan(next, plan)
  next
}

spec fn packs_on(sheet: Sheet, boat_id: Int, supply: Supply) -> Int {
  sheet.shelters.sum(shelter => if shelter.boat_id == boat_id {
    shelter.aboard.at(supply)
  } else {
    0
  })
}

fn reloaded(sheet: Sheet, boat_id: Int, packs_for: fn(Size) -> BySupply<Packs>) -> List<Shelter> {
  List.filled_by(sheet.shelters.size, at => {
    shelter = sheet.shelters[at]
    Shelter {
      ..shelter,
      aboard: if shelter.boat_id == boat_id { packs_for(at) } else { shelter.aboard },
    }
  })
}

// Whatever these shelters have aboard that the sheet's hadn't comes from the warehouse, and the
// other way round.
fn with_cargo(sheet: Sheet, shelters: List<Shelter>) -> Sheet fails UnmarkRefusal {
  var next = Sheet { ..sheet, shelters }
  packs = by_supply(
    supply => sheet.terms.at(supply).warehouse
      + sheet.packs_aboard(supply)
      - next.packs_aboard(supply)
  )
  if Supply.all.first_where(supply => packs.at(supply) > 100_000) is some(supply) {
    fail UnmarkRefusal { supply, packs: packs.at(supply) }
  }

  next.terms = by_supply(supply => Terms { ..sheet.terms.at(supply), warehouse: packs.at(supply) })
  next
}
