import ./fixtures { march, small_sheet }

test "the stops hold every pack of the plan, in order of day" (
  days: [u8; 3],
  on_egret: [Bool; 3],
  maize: u8,
) {
  var sheet = small_sheet()
  sheet.terms.maize.warehouse = maize
  for at in 0..3 {
    sheet.shelters[at].reachable_on = march(1 + days[at] % 12)
    sheet.shelters[at].boat_id = if on_egret[at] { 4 } else { 7 }
  }

  shares = Plan(sheet)
  lists = loading_lists(shares)
  for supply in Supply.all {
    expect lists.sum(list => list.packs(supply)) == shares.packs_sent(supply)
  }

  for list in lists {
    expect list.stops.sum(stop => stop.weight) == list.weight
    expect list.stops.all(stop => stop.shelter.boat_id == list.boat.id)
    dates = list.stops.map(stop => stop.date)
    expect dates == dates.sorted()
  }
}

test "a delivery day that has passed is listed as the day of the count" {
  var sheet = small_sheet()
  sheet.counted_on = march(3)
  dates = loading_lists(Plan(sheet)).flat_map(list => list.stops.map(stop => stop.date))
  expect dates == [march(3), march(3), march(4)]
}
