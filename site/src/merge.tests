import ./example { example_sheet }
import ./fixtures { camp, clinic, march, mission, ridge, sailed_example, school }
import ./supplies { BySupply }

fn merge_rows(sheet: Sheet, from: Size, into: Size) -> Sheet fails MergeRefusal {
  merged(sheet, sheet.shelters[from], sheet.shelters[into])
}

test "the shelter that stays has both lots of people and stock, and nothing else changes" {
  (from, into) = each((ridge, clinic), (clinic, ridge))
  sheet = example_sheet(march(1))
  stock = BySupply<Weight> { maize: 210, beans: 55, oil: 24, soap: 15 }
  together = Shelter { ..sheet.shelters[into], people: 245, stock }
  expect merge_rows(sheet, from, into)
    == Sheet { ..sheet, shelters: sheet.shelters[..clinic] + [together] }
}

test "a merge may bring the people to their limit, but not past it" {
  var sheet = example_sheet(march(1))
  sheet.shelters[clinic].people = 99_905
  expect merge_rows(sheet, ridge, clinic).shelters[clinic].people == 100_000
  sheet.shelters[clinic].people = 99_906
  expect merge_rows(sheet, ridge, clinic) fails MergeRefusal.too_many_people(_, 100_001)
}

test "a merge may bring any stock to its limit, but not past it" {
  supply = each(Supply.all)
  var sheet = example_sheet(march(1))
  sheet.shelters[ridge].stock.at(supply) = 150
  sheet.shelters[clinic].stock.at(supply) = 999_850
  expect merge_rows(sheet, ridge, clinic).shelters[clinic].stock.at(supply) == 1_000_000
  sheet.shelters[clinic].stock.at(supply) = 999_850.01
  expect merge_rows(sheet, ridge, clinic) fails MergeRefusal.too_much_stock(_, _, 1_000_000.01)
}

test "an unknown population isn't added to a count, or to another unknown one" {
  (from, into) = each((camp, school), (school, camp))
  var sheet = example_sheet(march(1))
  sheet.shelters[school].people = each(some(640), some(1), none)
  expect merge_rows(sheet, from, into) fails MergeRefusal.uncounted(Shelter { people: none, .. })
}

test "an unknown population and nobody make an unknown population" {
  (from, into) = each((camp, school), (school, camp))
  var sheet = example_sheet(march(1))
  sheet.shelters[school].people = 0
  together = joined(sheet, sheet.shelters[from], sheet.shelters[into])
  expect together.people is none and together.stock.maize == 650
}

test "a stop that's aboard can take in another shelter, but can't close" {
  sheet = sailed_example()
  expect merge_rows(sheet, school, mission) fails MergeRefusal.aboard(_)
  together = merge_rows(sheet, mission, school).shelters[school]
  expect together.people == 1060 and together.aboard == sheet.shelters[school].aboard
}

test "a shelter that's no longer as it was seen isn't merged" {
  seen = example_sheet(march(1))
  var sheet = copy seen
  sheet.shelters[each(ridge, clinic)].stock.oil = 1
  expect merged(sheet, seen.shelters[ridge], seen.shelters[clinic]) fails MergeRefusal.changed(_)
}
