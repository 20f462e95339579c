import ./fixtures { small_sheet }

test "a new boat doesn't take on a shelter that names a missing one" {
  var sheet = small_sheet()
  sheet.shelters[0].boat_id = 8
  sheet.add_boat()
  expect sheet.boat_name(sheet.shelters[0].boat_id) is none
}

test "a shelter can be added beside one with the largest id" {
  var sheet = small_sheet()
  sheet.shelters[1].id = Int.max_value()
  sheet.add_shelter()
  expect sheet.shelters.map(shelter => shelter.id) == [1, Int.max_value(), 3, 2]
}
