// A sheet as text, for the browser's storage and for files.
import json
import ./plan { conflict_in }
import ./sheet { Sheet }

pub fn write_sheet(sheet: Sheet) -> Text { json.encode(sheet) }

// The text may have been written by hand, so it's held to the same rules as an edit.
pub fn read_sheet(text: Str) -> Sheet? {
  sheet = try json.try_decode<Sheet>(text)
  has_distinct_ids = Set.of(sheet.shelters.map(shelter => shelter.id)).size == sheet.shelters.size
    and Set.of(sheet.boats.map(boat => boat.id)).size == sheet.boats.size
  if has_distinct_ids and conflict_in(sheet) is none { sheet } else { none }
}
