import ./drawn { drawn_of_both_kinds }
import ./fixtures { small_sheet }
import ./loading { loading_lists }
import ./outlook { Outlook }

fn warehouse(sheet: Sheet) -> List<Int> {
  Supply.all.map(supply => Int(sheet.terms.at(supply).warehouse))
}

test "Heron takes its list's packs from the warehouse, once, and can bring them back" {
  marked = with_boat_marked(Plan(small_sheet()), 7)
  expect warehouse(marked) == [3, 1, 7, 1]
  expect marked.shelters.map(shelter => shelter.aboard.maize) == [5, 4, 0]
  expect with_boat_marked(Plan(marked), 7) == marked
  expect with_boat_unmarked(Plan(marked), 7) == small_sheet()
}

test "returned packs may bring the warehouse to its limit, but not past it" {
  var marked = with_boat_marked(Plan(small_sheet()), 7)
  marked.terms.soap.warehouse = 99_998
  expect warehouse(with_boat_unmarked(Plan(marked), 7)) == [12, 3, 9, 100_000]
  marked.terms.soap.warehouse = 99_999
  expect with_boat_unmarked(Plan(marked), 7) fails UnmarkRefusal { supply: :soap, packs: 100_001 }
}

// Each allocation, cover and number of packs short, without the cause.
fn figures(sheet: Sheet) -> List<(Outlook, Int)> {
  outlook.forecasts(Plan(sheet))
    .flat_map(forecast => Supply.all.map(supply => forecast.outlooks.at(supply)))
    .map(seen => (Outlook { ..seen, shortfall: none }, seen.packs_short()))
}

test "marking any boat changes no allocation, cover or number of packs short" (seed: u32) {
  for sheet in drawn_of_both_kinds(seed, 5) {
    if plan.conflict_in(sheet) is not none { continue }
    for list in loading_lists(Plan(sheet)) {
      if sheet.has_left(list.boat.id) { continue }
      marked = with_boat_marked(Plan(sheet), list.boat.id)
      expect marked.has_left(list.boat.id) and figures(marked) == figures(sheet)
      expect warehouse(marked)
        == Supply.all.map(supply => sheet.terms.at(supply).warehouse - list.packs(supply))
      expect with_boat_unmarked(Plan(marked), list.boat.id) == sheet
    }
  }
}
