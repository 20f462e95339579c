// Merging a shelter that closes into another, which takes in its people and their stock.
import ./sheet { Sheet, Shelter }
import ./supplies { Kg, People, Supply, Weight, by_supply }

// Why two shelters can't be merged.
pub type Hindrance =
  // The sheet no longer has this shelter as she saw it.
  | changed(Shelter)
  | aboard(Shelter)
  | uncounted(Shelter)
  | too_many_people(shelter: Shelter, people: Int)
  | too_much_stock(shelter: Shelter, supply: Supply, stock: Kg)

// An id isn't enough, since another tab may have given it to another shelter.
fn position_of(shelter: Shelter, sheet: Sheet) -> Size fails Hindrance {
  sheet.shelters.find(shelter) else fail Hindrance.changed(shelter)
}

// What would stop this shelter from being merged into any other.
pub fn check_can_close(closing: Shelter, sheet: Sheet) fails Hindrance {
  _ = position_of(closing, sheet)
  if closing.is_aboard() { fail Hindrance.aboard(closing) }
}

// An unknown population can only be added to nobody. If any other sum were left unknown, fewer
// people would be planned for, and if it were given a number, a guess would pass for a count.
fn people_together(closing: Shelter, staying: Shelter) -> People? fails Hindrance {
  if closing.people == 0 { return staying.people }
  if staying.people == 0 { return closing.people }
  arriving = closing.people else fail Hindrance.uncounted(closing)
  settled = staying.people else fail Hindrance.uncounted(staying)
  people = arriving + settled
  some(People.of(people) else fail Hindrance.too_many_people(staying, people))
}

// The shelter that stays, as it will be.
pub fn joined(sheet: Sheet, closing: Shelter, staying: Shelter) -> Shelter fails Hindrance {
  check_can_close(closing, sheet)
  _ = position_of(staying, sheet)

  var next = Shelter {
    ..staying,
    people: people_together(closing, staying),
    is_estimate: by_supply(
      supply => closing.is_estimate.at(supply) or staying.is_estimate.at(supply)
    ),
  }

  for supply in Supply.all {
    stock = closing.stock.at(supply) + staying.stock.at(supply)
    next.stock.at(supply) =
      Weight.of(stock) else fail Hindrance.too_much_stock(staying, supply, stock)
  }

  next
}

pub fn merged(sheet: Sheet, closing: Shelter, staying: Shelter) -> Sheet fails Hindrance {
  require closing.id != staying.id

  together = joined(sheet, closing, staying)
  var next = copy sheet
  next.shelters[position_of(staying, sheet)] = together
  _ = next.shelters.remove(position_of(closing, sheet))
  next
}
