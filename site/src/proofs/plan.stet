// The lemmas that turn totals over a plan's lines into totals over its shelters.
part of plan

proof fn sum_by_fours<T: Exact>(
  lines: [Line],
  rows: [T],
  of_line: fn(Line) -> Int,
  of_row: fn(T) -> Int,
) {
  require lines.size == rows.size * 4
  require every at, row in rows {
    of_row(row)
      == of_line(lines[at * 4])
        + of_line(lines[at * 4 + 1])
        + of_line(lines[at * 4 + 2])
        + of_line(lines[at * 4 + 3])
  }

  claim lines.sum(of_line) == rows.sum(of_row)

  if rows.size > 0 {
    last = lines.size - 4
    sum_by_fours(lines[..last], rows[..rows.size - 1], of_line, of_row)
    prove lines[..last + 2].sum(of_line)
      == lines[..last + 1].sum(of_line) + of_line(lines[last + 1])
  }
}

proof fn lines_have_the_typed_packs(lines: [Line], sheet: Sheet, supply: Supply) {
  require are_opening_lines(lines, sheet)
  require every shelter in sheet.shelters { is_typed_as_loaded(shelter, sheet) }
  claim sharing.sent(lines, supply) == typed_packs(sheet, supply)

  sum_by_fours(
    lines,
    sheet.shelters,
    line => if line.supply == supply and not line.has_left { line.packs } else { 0 },
    shelter => fixed_packs(shelter, supply) - shelter.aboard.at(supply),
  )
}

proof fn lines_have_the_typed_load(lines: [Line], sheet: Sheet, boat: Size) {
  require are_opening_lines(lines, sheet) and ids_are_distinct(sheet) and boat < sheet.boats.size
  require every line in lines { line.packs == 0 or line.boat is not none }
  claim sharing.carried(lines, boat) == fixed_load(sheet, sheet.boats[boat].id)

  id = sheet.boats[boat].id
  prove every at, line in lines {
    line.packs == 0 or (line.boat == boat) == (sheet.shelters[at / 4].boat_id == id)
  }

  sum_by_fours(
    lines,
    sheet.shelters,
    line => if line.boat == boat { line.need.pack.units * line.packs } else { 0 },
    shelter => if shelter.boat_id == id { fixed_weight(shelter, sheet) } else { 0 },
  )
}

proof fn lines_have_what_is_typed(lines: [Line], sheet: Sheet) {
  require are_opening_lines(lines, sheet) and ids_are_distinct(sheet)
  require every shelter in sheet.shelters { is_typed_as_loaded(shelter, sheet) }

  spec all_have_boats = every line in lines { line.packs == 0 or line.boat is not none }
  claim all_have_boats == every shelter in sheet.shelters { is_deliverable(shelter, sheet) }
  claim every supply: Supply { sharing.sent(lines, supply) == typed_packs(sheet, supply) } by {
    lines_have_the_typed_packs(lines, sheet, supply)
  }

  claim every at, boat in sheet.boats {
    if all_have_boats { sharing.carried(lines, at) == fixed_load(sheet, boat.id) }
  } by {
    lines_have_the_typed_load(lines, sheet, at)
  }

  prove every at, shelter in sheet.shelters {
    every supply: Supply {
      lines[at * 4 + Int(supply)].packs == fixed_packs(shelter, supply)
    }
  }
}
