// The lemmas that turn totals over a plan's lines into totals over its shelters, and those that
// show that a sheet still has a plan after a mark, an unmark, a round or a clearing.
part of plan

proof fn sum_by_fours<T: Exact>(
  lines: [Line],
  rows: [T],
  of_line: fn(Line) -> Int,
  of_row: fn(T) -> Int,
) {
  require lines.size == rows.size * 4
  require every at, row in rows {
    of_row(row)
      == of_line(lines[at * 4])
        + of_line(lines[at * 4 + 1])
        + of_line(lines[at * 4 + 2])
        + of_line(lines[at * 4 + 3])
  }

  claim lines.sum(of_line) == rows.sum(of_row)

  if rows.size > 0 {
    last = lines.size - 4
    sum_by_fours(lines[..last], rows[..rows.size - 1], of_line, of_row)
    prove lines[..last + 2].sum(of_line)
      == lines[..last + 1].sum(of_line) + of_line(lines[last + 1])
  }
}

proof fn lines_have_the_typed_packs(lines: [Line], sheet: Sheet, supply: Supply) {
  require are_opening_lines(lines, sheet)
  require every shelter in sheet.shelters { is_typed_as_loaded(shelter, sheet) }
  claim sharing.sent(lines, supply) == typed_packs(sheet, supply)

  sum_by_fours(
    lines,
    sheet.shelters,
    line => if line.supply == supply and not line.has_left { line.packs } else { 0 },
    shelter => fixed_packs(shelter, supply) - shelter.aboard.at(supply),
  )
}

proof fn lines_have_the_fixed_load(lines: [Line], sheet: Sheet, boat: Size) {
  require are_opening_lines(lines, sheet) and ids_are_distinct(sheet) and boat < sheet.boats.size
  require every line in lines { line.packs == 0 or line.boat is not none }
  claim sharing.carried(lines, boat) == fixed_load(sheet, sheet.boats[boat].id)

  id = sheet.boats[boat].id
  prove every at, line in lines {
    line.packs == 0 or (line.boat == boat) == (sheet.shelters[at / 4].boat_id == id)
  }

  sum_by_fours(
    lines,
    sheet.shelters,
    line => if line.boat == boat { line.need.pack.units * line.packs } else { 0 },
    shelter => if shelter.boat_id == id { fixed_weight(shelter, sheet) } else { 0 },
  )
}

proof fn lines_have_what_is_fixed(lines: [Line], sheet: Sheet) {
  require are_opening_lines(lines, sheet) and ids_are_distinct(sheet)
  require every shelter in sheet.shelters { is_typed_as_loaded(shelter, sheet) }

  spec all_have_boats = every line in lines { line.packs == 0 or line.boat is not none }
  claim all_have_boats == every shelter in sheet.shelters { is_deliverable(shelter, sheet) }
  claim every supply: Supply { sharing.sent(lines, supply) == typed_packs(sheet, supply) } by {
    lines_have_the_typed_packs(lines, sheet, supply)
  }

  claim every at, boat in sheet.boats {
    if all_have_boats { sharing.carried(lines, at) == fixed_load(sheet, boat.id) }
  } by {
    lines_have_the_fixed_load(lines, sheet, at)
  }

  prove every at, shelter in sheet.shelters {
    every supply: Supply {
      lines[at * 4 + Int(supply)].packs == fixed_packs(shelter, supply)
    }
  }
}

proof fn lines_have_what_is_aboard(lines: [Line], sheet: Sheet) {
  require are_opening_lines(lines, sheet)
  claim (every at, line in lines { keeps_to_its_cargo(line, sheet.shelters[at / 4]) })
    == every shelter in sheet.shelters { is_typed_as_loaded(shelter, sheet) }

  prove every at, shelter in sheet.shelters {
    every supply: Supply {
      line = lines[at * 4 + Int(supply)]
      line.supply == supply
        and line.packs == fixed_packs(shelter, supply)
        and line.has_left == sheet.has_left(shelter.boat_id)
    }
  }
}

pub spec fn all_packs(lines: [Line], supply: Supply) -> Int {
  lines.sum(line => if line.supply == supply { line.packs } else { 0 })
}

pub proof fn packs_are_sent_or_aboard(plan: Plan, supply: Supply) {
  claim all_packs(plan.lines, supply)
    == sharing.sent(plan.lines, supply) + plan.sheet.afloat(supply)

  sum_by_fours(
    plan.lines,
    plan.sheet.shelters,
    line => if line.supply == supply and line.has_left { line.packs } else { 0 },
    shelter => shelter.aboard.at(supply),
  )
}

proof fn at_most_by_fours<T: Exact>(
  lines: [Line],
  rows: [T],
  of_line: fn(Line) -> Int,
  of_row: fn(T) -> Int,
) {
  require lines.size == rows.size * 4
  require every at, row in rows {
    of_row(row)
      <= of_line(lines[at * 4])
        + of_line(lines[at * 4 + 1])
        + of_line(lines[at * 4 + 2])
        + of_line(lines[at * 4 + 3])
  }

  claim rows.sum(of_row) <= lines.sum(of_line)

  if rows.size > 0 {
    last = lines.size - 4
    at_most_by_fours(lines[..last], rows[..rows.size - 1], of_line, of_row)
    prove lines[..last + 2].sum(of_line)
      == lines[..last + 1].sum(of_line) + of_line(lines[last + 1])
  }
}

// The sheet has the plan's shelters and boats, and fixes no packs that the plan didn't have.
pub spec fn fixes_no_more(sheet: Sheet, plan: Plan) -> Bool {
  sheet.boats == plan.sheet.boats
    and (every supply: Supply {
      sheet.terms.at(supply).pack == plan.sheet.terms.at(supply).pack
    })
    and sheet.shelters.size == plan.sheet.shelters.size
    and every at, shelter in sheet.shelters {
      was = plan.sheet.shelters[at]
      shelter.id == was.id and shelter.boat_id == was.boat_id and every supply: Supply {
        fixed_packs(shelter, supply) <= plan.line_for(at, supply).packs
          and (fixed_packs(shelter, supply) == 0 or shelter.reachable_on == was.reachable_on)
      }
    }
}

proof fn no_more_is_no_heavier(sheet: Sheet, plan: Plan, boat: Size) {
  require fixes_no_more(sheet, plan) and boat < sheet.boats.size
  claim fixed_load(sheet, sheet.boats[boat].id) <= sharing.carried(plan.lines, boat)

  id = sheet.boats[boat].id
  prove every at, shelter in sheet.shelters {
    every supply: Supply {
      line = plan.line_for(at, supply)
      line.need.pack == sheet.terms.at(supply).pack
        and (line.packs == 0 or (line.boat == boat) == (shelter.boat_id == id))
        and line.need.pack.units * fixed_packs(shelter, supply) <= line.need.pack.units * line.packs
    }
  }

  at_most_by_fours(
    plan.lines,
    sheet.shelters,
    line => if line.boat == boat { line.need.pack.units * line.packs } else { 0 },
    shelter => if shelter.boat_id == id { fixed_weight(shelter, sheet) } else { 0 },
  )
}

proof fn no_more_is_in_stock(sheet: Sheet, plan: Plan, supply: Supply) {
  require fixes_no_more(sheet, plan)
  claim typed_packs(sheet, supply) + sheet.afloat(supply)
    <= plan.sheet.terms.at(supply).warehouse + plan.sheet.afloat(supply)

  packs_are_sent_or_aboard(plan, supply)
  at_most_by_fours(
    plan.lines,
    sheet.shelters,
    line => if line.supply == supply { line.packs } else { 0 },
    shelter => fixed_packs(shelter, supply),
  )
}

// So neither marking a boat nor unmarking it leaves a conflict.
pub proof fn moved_packs_have_a_plan(sheet: Sheet, plan: Plan) {
  require fixes_no_more(sheet, plan)
  require every shelter in sheet.shelters { is_typed_as_loaded(shelter, sheet) }
  require every supply: Supply {
    sheet.terms.at(supply).warehouse + sheet.afloat(supply)
      == plan.sheet.terms.at(supply).warehouse + plan.sheet.afloat(supply)
  }

  claim has_a_plan(sheet)

  prove every supply: Supply {
    typed_packs(sheet, supply) <= sheet.terms.at(supply).warehouse
  } by {
    no_more_is_in_stock(sheet, plan, supply)
  }

  prove every at, boat in sheet.boats { fixed_load(sheet, boat.id) <= boat.limit.units } by {
    no_more_is_no_heavier(sheet, plan, at)
  }

  prove every at, shelter in sheet.shelters { is_deliverable(shelter, sheet) } by {
    prove every supply: Supply {
      plan.line_for(at, supply).packs == 0 or plan.line_for(at, supply).boat is not none
    }
  }
}

proof fn at_most_in_step(
  fewer: [Shelter],
  more: [Shelter],
  of_fewer: fn(Shelter) -> Int,
  of_more: fn(Shelter) -> Int,
) {
  require fewer.size == more.size
    and every at, shelter in fewer { of_fewer(shelter) <= of_more(more[at]) }
  claim fewer.sum(of_fewer) <= more.sum(of_more)

  if fewer.size > 0 {
    at_most_in_step(fewer[..fewer.size - 1], more[..more.size - 1], of_fewer, of_more)
  }
}

// Nor does a round, or clearing the typed allocations. In both, each shelter keeps its fixed packs
// and its day, or has none left.
pub proof fn fixing_less_leaves_a_plan(before: Sheet, after: Sheet) {
  require has_a_plan(before) and after.boats == before.boats and after.terms == before.terms
  require after.shelters.size == before.shelters.size and every at, now in after.shelters {
    was = before.shelters[at]
    now.id == was.id
      and now.boat_id == was.boat_id
      and ((now.typed == was.typed
          and now.aboard == was.aboard
          and now.reachable_on == was.reachable_on)
        or every supply: Supply { now.typed.at(supply) is none and now.aboard.at(supply) == 0 })
  }

  claim has_a_plan(after)

  prove every supply: Supply { typed_packs(after, supply) <= typed_packs(before, supply) } by {
    at_most_in_step(
      after.shelters,
      before.shelters,
      shelter => fixed_packs(shelter, supply) - shelter.aboard.at(supply),
      shelter => fixed_packs(shelter, supply) - shelter.aboard.at(supply),
    )
  }

  prove every boat in after.boats { fixed_load(after, boat.id) <= fixed_load(before, boat.id) }
}

// Marking a boat takes nothing that the warehouse hasn't got, and puts nothing back.
pub proof fn loading_is_within_stock(sheet: Sheet, plan: Plan) {
  require fixes_no_more(sheet, plan)
  require every at, shelter in sheet.shelters {
    every supply: Supply {
      plan.sheet.shelters[at].aboard.at(supply)
        <= shelter.aboard.at(supply)
        <= fixed_packs(shelter, supply)
    }
  }

  claim every supply: Supply {
    0 <= sheet.afloat(supply) - plan.sheet.afloat(supply) <= plan.sheet.terms.at(supply).warehouse
  } by {
    no_more_is_in_stock(sheet, plan, supply)
  }
}
