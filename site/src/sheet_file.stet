// A sheet as text, for the browser's storage and for files.
import csv
import json
import ./outlook
import ./plan { Plan, conflict_in, has_a_plan }
import ./sheet { Sheet }
import ./supplies { Supply }

pub fn write_sheet(sheet: Sheet) -> Text { json.encode(sheet) }

// The text may have been written by hand, so it's held to the same rules as an edit.
pub fn read_sheet(text: Str) -> Sheet? {
  claim if result is some(opened) { has_a_plan(opened) }

  sheet = try json.try_decode<Sheet>(text)
  if conflict_in(sheet) is none { sheet } else { none }
}

pub proof fn a_sheet_reads_back(sheet: Sheet) {
  require has_a_plan(sheet)
  claim read_sheet(write_sheet(sheet)) == sheet
}

pub fn allocations_csv(shares: Plan) -> Text {
  var writer = csv.Writer.for_people(',')
  for label in ["Shelter", "People", "Next delivery", "Boat"] { writer.write_cell(label) }
  for supply in Supply.all {
    writer.write_cell("{supply.label} {supply.packs} to send")
    writer.write_cell("{supply.label} {supply.packs} short")
  }

  for supply in Supply.all { writer.write_cell("{supply.label} {supply.packs} missing") }
  writer.write_cell("Aboard")
  writer.end_row()

  for forecast in outlook.forecasts(shares) {
    shelter = forecast.shelter
    writer.write_cell(shelter.name)
    writer.write_cell(shelter.people.map(people => "{people}") else "unknown")
    writer.write_cell(shelter.reachable_on.map(date => "{date}") else "")
    writer.write_cell(shares.sheet.boat_name(shelter.boat_id) else "")
    for supply in Supply.all {
      writer.write_cell("{forecast.outlooks.at(supply).packs}")
      writer.write_cell("{forecast.outlooks.at(supply).packs_short()}")
    }

    for supply in Supply.all { writer.write_cell("{forecast.outlooks.at(supply).missing}") }
    writer.write_cell(if shelter.is_aboard() { "yes" } else { "no" })
    writer.end_row()
  }

  // Without this mark, Excel garbles the accents in Portuguese names.
  "\u{feff}{writer.take_text()}"
}
