import ./drawn { drawn_of_both_kinds }
import ./fixtures { ridge_sheet, small_sheet }
import ./sheet { Shelter }

test "a sheet reads back, with its unknown population and its typed zero" {
  var sheet = small_sheet()
  sheet.shelters[0].typed.oil = 0
  expect read_sheet(write_sheet(sheet)) == sheet
}

// Saved sheets and older pages rely on these, whatever the fields are called.
test "a sheet is written with the keys that it has always had" {
  sheet = json.parse(write_sheet(small_sheet()))
  expect keys_in(sheet.root()) == "title counted_on target_days stand_in terms boats shelters"
  expect keys_in(sheet.at("shelters").item(0))
    == "id name people reachable_on boat_id stock typed aboard is_estimate"
}

fn keys_in(node: json.Node) -> Text {
  node.entries().list().map(member => "{member.name}").join(" ")
}

test "text that breaks a rule isn't a sheet" {
  (good, bad) = each(
    (`"people":200`, `"people":-200`),
    (`"stand_in":100`, `"stand_in":0`),
    (`"id":2`, `"id":1`),
    (`"id":4`, `"id":7`),
    (`"typed":{}`, `"typed":{"maize":5}`),
    (`"typed":{}`, `"typed":{"maize":0.5}`),
  )
  expect read_sheet(write_sheet(small_sheet()).replace(good, bad)) is none
}

test "any sheet reads back if it has a plan, and is refused if it hasn't" (seed: u32) {
  for sheet in drawn_of_both_kinds(seed, 10) {
    expect read_sheet(write_sheet(sheet))
      == if conflict_in(sheet) is none { some(sheet) } else { none }
  }
}

test "the spreadsheet has the whole shortfall of a shelter with no day and no boat" {
  var sheet = small_sheet()
  sheet.shelters[2].reachable_on = none
  sheet.shelters[2].boat_id = none
  expect allocations_csv(Plan(sheet)).replace("\"", "").lines()[3]
    == "Clinic,unknown,,,0,9,0,2,0,0,0,1,0,0,0,0,no"
}

test "the spreadsheet's last columns are each supply's packs missing, and Aboard" {
  var sheet = ridge_sheet()
  sheet.shelters.push(Shelter { ..sheet.shelters[0], id: 2, name: "Spur", people: 1000 })
  lines = allocations_csv(Plan(sheet)).replace("\"", "").lines()
  expect lines[0].ends_with(
    "Soap cartons short,Maize sacks missing,Beans sacks missing,Oil cartons missing,Soap cartons missing,Aboard"
  )
  expect lines[1..] == [
    "Ridge,100,2027-03-10,Heron,1,0,0,0,0,0,0,0,7,0,0,0,no",
    "Spur,1000,2027-03-10,Heron,8,0,3,0,2,0,2,0,72,20,12,12,no",
  ]
}
