import ./fixtures { march, small_sheet }

fn packs(sheet: Sheet, supply: Supply) -> List<Int> {
  plan = Plan(sheet)
  List.filled_by(sheet.shelters.size, at => Int(plan.line(at, supply).packs))
}

test "the small sheet is shared as it was by hand" {
  expect Supply.all.map(supply => packs(small_sheet(), supply))
    == [[5, 4, 3], [0, 2, 1], [0, 2, 0], [2, 0, 1]]
}

test "a typed allocation stays, and the rest are shared again" {
  var sheet = small_sheet()
  sheet.shelters[0].typed.maize = 1
  expect packs(sheet, :maize) == [1, 7, 4]
}

test "an uncounted shelter gets a share, and an empty one doesn't" {
  var sheet = small_sheet()
  expect packs(sheet, :maize)[2] == 3
  sheet.shelters[2].people = 0
  expect packs(sheet, :maize) == [6, 6, 0]
}

test "nothing is shared to a shelter that no boat reaches in time" {
  var sheet = small_sheet()
  edit clinic = sheet.shelters[2]
  match each(0..4) {
    0 => clinic.boat_id = none
    1 => clinic.boat_id = 99
    2 => clinic.reachable_on = none
    else => clinic.reachable_on = march(11)
  }

  expect packs(sheet, :maize) == [6, 6, 0]
}

test "typed allocations may reach a limit, but not pass it" {
  var sheet = small_sheet()
  sheet.shelters[0].typed.maize = 6
  sheet.shelters[2].typed.maize = 6
  expect packs(sheet, :maize) == [6, 0, 6]
  sheet.shelters[2].typed.soap = 1
  expect Plan(sheet) fails PlanRefusal.over_weight(1, 310)
  sheet.terms.maize.warehouse = 11
  expect Plan(sheet) fails PlanRefusal.over_stock(:maize, 12)
  sheet.shelters[2].boat_id = none
  expect Plan(sheet) fails PlanRefusal.undeliverable(2)
}

test "a boat that has left keeps what's aboard, and the others share all that's on the shelves" {
  var sheet = small_sheet()
  sheet.shelters[0].aboard.maize = 15
  sheet.terms.maize.warehouse = 2
  expect Supply.all.map(supply => packs(sheet, supply))
    == [[15, 0, 2], [0, 0, 2], [0, 0, 0], [0, 0, 1]]
}

test "nothing can be typed for a boat that has left but what's aboard" {
  var sheet = small_sheet()
  sheet.shelters[0].aboard.maize = 15
  sheet.shelters[0].typed.maize = 15
  sheet.shelters[1].typed.maize = 0
  expect packs(sheet, :maize) == [15, 0, 5]
  sheet.shelters[1].typed.maize = 1
  expect Plan(sheet) fails PlanRefusal.boat_has_left(1)
  sheet.shelters[0].typed.maize = 14
  expect Plan(sheet) fails PlanRefusal.boat_has_left(0)
}
