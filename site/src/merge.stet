// Merging a shelter that closes into another, which takes in its people and their stock.
import ./cargo { keeps_cargo }
import ./plan { has_a_plan }
import ./sheet { Sheet, Shelter }
import ./supplies { Kg, People, Supply, Weight, by_supply }

// Why two shelters can't be merged.
pub type MergeRefusal =
  // The sheet no longer has this shelter as she saw it.
  | changed(Shelter)
  | aboard(Shelter)
  | uncounted(Shelter)
  | too_many_people(shelter: Shelter, people: Int)
  | too_much_stock(shelter: Shelter, supply: Supply, stock: Kg)

spec fn can_be_merged(sheet: Sheet, closing: Shelter, staying: Shelter) -> Bool {
  sheet.shelters.has(closing)
    and sheet.shelters.has(staying)
    and not closing.is_aboard()
    and (if closing.people is some(arriving) and staying.people is some(settled) {
      arriving + settled <= 100_000
    } else {
      closing.people == 0 or staying.people == 0
    })
    and (every supply: Supply {
      closing.stock.at(supply) + staying.stock.at(supply) <= 1_000_000
    })
}

spec fn is_both(closing: Shelter, staying: Shelter, together: Shelter) -> Bool {
  together == Shelter {
    ..staying,
    people: together.people,
    stock: together.stock,
    is_estimate: together.is_estimate,
  }
    and (if closing.people is some(arriving) and staying.people is some(settled) {
      together.people is some(people) and people == arriving + settled
    } else {
      together.people is none
    })
    and (every supply: Supply {
      together.stock.at(supply) == closing.stock.at(supply) + staying.stock.at(supply)
        and together.is_estimate.at(supply)
          == (closing.is_estimate.at(supply) or staying.is_estimate.at(supply))
    })
}

// In hundredths of a kilogram.
spec fn on_hand(sheet: Sheet, supply: Supply) -> Int {
  sheet.shelters.sum(shelter => shelter.stock.at(supply).units)
}

spec fn planned_for(sheet: Sheet) -> Int {
  sheet.shelters.sum(shelter => shelter.people else sheet.assumed_people)
}

// An id isn't enough, since another tab may have given it to another shelter.
fn position_of(shelter: Shelter, sheet: Sheet) -> Size fails MergeRefusal {
  sheet.shelters.find(shelter) else fail MergeRefusal.changed(shelter)
}

// What would stop this shelter from being merged into any other.
pub fn check_can_close(closing: Shelter, sheet: Sheet) fails MergeRefusal {
  _ = position_of(closing, sheet)
  if closing.is_aboard() { fail MergeRefusal.aboard(closing) }
}

// An unknown population can only be added to nobody. If any other sum were left unknown, fewer
// people would be planned for, and if it were given a number, a guess would pass for a count.
fn people_together(closing: Shelter, staying: Shelter) -> People? fails MergeRefusal {
  if closing.people == 0 { return staying.people }
  if staying.people == 0 { return closing.people }
  arriving = closing.people else fail MergeRefusal.uncounted(closing)
  settled = staying.people else fail MergeRefusal.uncounted(staying)
  people = arriving + settled
  some(People.of(people) else fail MergeRefusal.too_many_people(staying, people))
}

// The shelter that stays, as it will be.
pub fn joined(sheet: Sheet, closing: Shelter, staying: Shelter) -> Shelter fails MergeRefusal {
  claim succeeds == can_be_merged(sheet, closing, staying)
  claim if succeeds { is_both(closing, staying, result) }
  claim never panics

  check_can_close(closing, sheet)
  _ = position_of(staying, sheet)

  var next = Shelter {
    ..staying,
    people: people_together(closing, staying),
    is_estimate: by_supply(
      supply => closing.is_estimate.at(supply) or staying.is_estimate.at(supply)
    ),
  }

  for supply in Supply.all {
    stock = closing.stock.at(supply) + staying.stock.at(supply)
    next.stock.at(supply) =
      Weight.of(stock) else fail MergeRefusal.too_much_stock(staying, supply, stock)
  }

  next
}

pub fn merged(sheet: Sheet, closing: Shelter, staying: Shelter) -> Sheet fails MergeRefusal {
  require closing.id != staying.id
  claim succeeds == can_be_merged(sheet, closing, staying)
  claim never panics

  // One row goes and one changes. The rest, the boats and the warehouse are as they were.
  claim if succeeds {
    result == Sheet { ..sheet, shelters: result.shelters }
      and result.shelters.size == sheet.shelters.size - 1
      and sheet.shelters.find(closing) is some(from)
      and sheet.shelters.find(staying) is some(into)
      and every at, shelter in result.shelters {
        was_at = if at < from { at } else { at + 1 }
        if was_at == into {
          is_both(closing, staying, shelter)
        } else {
          shelter == sheet.shelters[was_at]
        }
      }
  }

  // No stock and nobody is lost or counted twice, and no pack that's aboard is touched.
  claim if succeeds {
    every supply: Supply { on_hand(result, supply) == on_hand(sheet, supply) }
  }

  claim if succeeds { planned_for(result) == planned_for(sheet) }
  claim if succeeds and has_a_plan(sheet) { has_a_plan(result) and keeps_cargo(sheet, result) }

  together = joined(sheet, closing, staying)
  (from, into) = (position_of(closing, sheet), position_of(staying, sheet))
  var next = copy sheet
  next.shelters[into] = together
  _ = next.shelters.remove(from)
  next
}
