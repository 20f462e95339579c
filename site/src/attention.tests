import ./cover { day }
import ./fixtures { march, small_sheet }

fn concerns_at(sheet: Sheet, name: Str) -> List<Concern> {
  notices(Plan(sheet))
    .filter(notice => notice.shelter.name == name)
    .flat_map(notice => notice.concerns)
}

test "only the clinic needs attention, since the church's beans last just until its boat" {
  expect notices(Plan(small_sheet())).map(notice => notice.shelter.name) == ["Clinic"]
  expect concerns_at(small_sheet(), "Clinic") == [:uncounted, :goes_without([(:maize, 2 * day)])]
}

test "a shelter with nothing filled in lacks a count, a boat and a day" {
  var sheet = small_sheet()
  sheet.shelters.push(Shelter { id: 9, name: "New" })
  expect concerns_at(sheet, "New") == [:uncounted, :no_boat, :no_day]
  sheet.shelters[3].people = 0
  expect concerns_at(sheet, "New") == []
}

test "a delivery day has to lie between the count and the target" {
  var sheet = Sheet { ..small_sheet(), counted_on: march(2) }
  expect concerns_at(sheet, "School") == [:day_passed]
  sheet.shelters[0].reachable_on = march(11)
  expect not concerns_at(sheet, "School").has(:too_late)
  sheet.shelters[0].reachable_on = march(12)
  expect concerns_at(sheet, "School").has(:too_late)
}
