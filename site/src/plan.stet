// A sheet together with its allocations. Every allocation that the page shows or prints is read
// from a Plan, so the brief's rules are claims on that type.
import time
import ./cover { comes_too_late }
import ./sharing { Limits, Line }
import ./sheet { Sheet, Shelter, ids_are_distinct }
import ./supplies { Kg, Supply, by_supply }

part proofs/plan

// Why a sheet has no plan. Shelters and boats are given by their position.
pub type PlanRefusal =
  | over_stock(supply: Supply, typed: Int)
  | over_weight(boat: Size, load: Kg)
  | undeliverable(shelter: Size)
  // What's typed for this shelter isn't what its boat left with.
  | boat_has_left(shelter: Size)
  | repeated_id

pub type Plan {
  pub readonly sheet: Sheet,
  // Each shelter has four lines in a row, in the order of `Supply.all`.
  pub readonly lines: List<Line>,
  // The line that got each shared pack, in the order that they were handed out.
  pub readonly turns: List<Size>,
}
  claim every supply: Supply {
    sharing.sent(@lines, supply) <= @sheet.terms.at(supply).warehouse
  }
  claim every at, boat in @sheet.boats { sharing.carried(@lines, at) <= boat.limit.units }
  claim every line in @lines { line.packs == 0 or line.boat is not none }
  claim ids_are_distinct(@sheet)
  claim @lines.size == @sheet.shelters.size * 4
  claim every at, line in @lines {
    line.supply == Supply.all[at % 4] and is_true_to(line, @sheet.shelters[at / 4], @sheet)
  }
  claim every at, line in @lines { asks_for_its_need(line, @sheet.shelters[at / 4], @sheet) }
  claim every at, line in @lines { keeps_to_its_cargo(line, @sheet.shelters[at / 4]) }
  claim every line in @lines { line.is_fixed() or line.packs <= max(0, line.wanted) }
  claim sharing.is_fair(@lines, limits_of(@sheet))
  claim sharing.crowds_nobody_out(@lines, limits_of(@sheet))
  claim sharing.wastes_nothing(@lines, limits_of(@sheet))

pub fn line_number(shelter: Size, supply: Supply) -> Size { shelter * 4 + Int(supply) }
pub fn shelter_of(line: Size) -> Size { line / 4 }

// A line has the sheet's weights and boat, keeps what was typed, and never plans for nobody at a
// shelter that hasn't been counted.
spec fn is_true_to(line: Line, shelter: Shelter, sheet: Sheet) -> Bool {
  line.need.pack == sheet.terms.at(line.supply).pack
    and line.has_left == sheet.has_left(shelter.boat_id)
    and (if line.boat is some(at) {
      at < sheet.boats.size and shelter.boat_id == sheet.boats[at].id
    })
    and (if shelter.typed.at(line.supply) is some(typed) {
      line.is_typed and line.packs == typed
    } else {
      not line.is_typed
    })
    and (if shelter.people is some(people) {
      line.need.people == people
    } else {
      line.need.people == sheet.assumed_people > 0
    })
}

// A boat that has left brings what's aboard, and not a pack more or less.
spec fn keeps_to_its_cargo(line: Line, shelter: Shelter) -> Bool {
  if line.has_left { line.packs == shelter.aboard.at(line.supply) }
}

// A shelter that a boat reaches in time asks for just what it lacks. Without this, a plan in which
// nobody wanted anything would count as fair.
spec fn asks_for_its_need(line: Line, shelter: Shelter, sheet: Sheet) -> Bool {
  line.need.ration == sheet.terms.at(line.supply).ration
    and line.need.on_hand == shelter.stock.at(line.supply)
    and (if sheet.arrival_at(shelter) is some(arrival) {
      line.need.arrival == arrival and line.boat == sheet.boat_of(shelter)
    } else {
      line.need.arrival == 0 and line.boat is none
    })
    and (if line.need.arrival < sheet.target_days {
      line.wanted == line.need.packs_to_last(sheet.target_days)
    } else {
      line.wanted == 0
    })
}

// A line before the sharing, with only what's typed or aboard.
fn opening_line(sheet: Sheet, shelter: Shelter, supply: Supply, away: Set<Int?>) -> Line {
  proved require away.has(shelter.boat_id) == sheet.has_left(shelter.boat_id)
  claim result.supply == supply and is_true_to(result, shelter, sheet)
  claim asks_for_its_need(result, shelter, sheet)
  claim result.packs == fixed_packs(shelter, supply)

  need = sheet.need_of(shelter, supply)
  typed = shelter.typed.at(supply)
  Line {
    supply,
    need,
    boat: if shelter.reachable_on is none { none } else { sheet.boat_of(shelter) },
    wanted: if comes_too_late(need.arrival, sheet.target_days) {
      0
    } else {
      need.packs_to_last(sheet.target_days)
    },
    is_typed: typed is not none,
    has_left: away.has(shelter.boat_id),
    packs: typed else shelter.aboard.at(supply),
  }
}

fn opening_lines(sheet: Sheet) -> List<Line> {
  away = sheet.boats_away()
  List.filled_by(
    sheet.shelters.size * 4,
    at => opening_line(sheet, sheet.shelters[at / 4], Supply.all[at % 4], away),
  )
}

fn limits_of(sheet: Sheet) -> Limits {
  Limits {
    warehouse: by_supply(supply => sheet.terms.at(supply).warehouse),
    boats: sheet.boats.map(boat => boat.limit),
  }
}

spec fn can_be_sent(lines: [Line], limits: Limits) -> Bool {
  sharing.is_within(lines, limits)
    and (every line in lines { line.packs == 0 or line.boat is not none })
}

fn check_cargo(lines: [Line], sheet: Sheet) {
  proved require lines.size == sheet.shelters.size * 4
  claim succeeds == every at, line in lines { keeps_to_its_cargo(line, sheet.shelters[at / 4]) }

  for at, line in lines {
    if line.has_left and line.packs != sheet.shelters[shelter_of(at)].aboard.at(line.supply) {
      fail PlanRefusal.boat_has_left(shelter_of(at))
    }
  }
}

fn check_can_be_sent(lines: [Line], limits: Limits) {
  claim succeeds == can_be_sent(lines, limits)

  for at, line in lines {
    if line.packs > 0 and line.boat is none { fail PlanRefusal.undeliverable(shelter_of(at)) }
  }

  for supply in Supply.all {
    typed = sharing.packs_of(lines, supply)
    if typed > limits.warehouse.at(supply) { fail PlanRefusal.over_stock(supply, typed) }
  }

  for boat, limit in limits.boats {
    load = sharing.load_of(lines, boat)
    if load > limit { fail PlanRefusal.over_weight(boat, load) }
  }
}

// Packs are fixed if they're typed or aboard, and the sharing leaves those alone.
pub spec fn fixed_packs(shelter: Shelter, supply: Supply) -> Int {
  shelter.typed.at(supply) else shelter.aboard.at(supply)
}

// In hundredths of a kilogram.
spec fn fixed_weight(shelter: Shelter, sheet: Sheet) -> Int {
  sheet.terms.maize.pack.units * fixed_packs(shelter, :maize)
    + sheet.terms.beans.pack.units * fixed_packs(shelter, :beans)
    + sheet.terms.oil.pack.units * fixed_packs(shelter, :oil)
    + sheet.terms.soap.pack.units * fixed_packs(shelter, :soap)
}

// The typed packs that have yet to leave the warehouse.
spec fn typed_packs(sheet: Sheet, supply: Supply) -> Int {
  sheet.shelters.sum(shelter => fixed_packs(shelter, supply) - shelter.aboard.at(supply))
}

spec fn fixed_load(sheet: Sheet, boat_id: Int) -> Int {
  sheet.shelters.sum(shelter => if shelter.boat_id == boat_id {
    fixed_weight(shelter, sheet)
  } else {
    0
  })
}

// What's typed is in the warehouse or aboard. All that's typed or aboard fits the boats, and has a
// boat and a day.
pub spec fn has_a_plan(sheet: Sheet) -> Bool {
  ids_are_distinct(sheet)
    and (every supply: Supply {
      typed_packs(sheet, supply) <= sheet.terms.at(supply).warehouse
    })
    and (every boat in sheet.boats { fixed_load(sheet, boat.id) <= boat.limit.units })
    and (every shelter in sheet.shelters { is_deliverable(shelter, sheet) })
    and (every shelter in sheet.shelters { is_typed_as_loaded(shelter, sheet) })
}

pub spec fn is_typed_as_loaded(shelter: Shelter, sheet: Sheet) -> Bool {
  if sheet.has_left(shelter.boat_id) {
    every supply: Supply { fixed_packs(shelter, supply) == shelter.aboard.at(supply) }
  }
}

spec fn is_deliverable(shelter: Shelter, sheet: Sheet) -> Bool {
  (every supply: Supply { fixed_packs(shelter, supply) == 0 })
    or (shelter.reachable_on is not none and any boat in sheet.boats { shelter.boat_id == boat.id })
}

// So clearing the typed allocations is never refused, whatever is aboard.
pub proof fn clearing_leaves_a_plan(sheet: Sheet) {
  require has_a_plan(sheet)
  claim has_a_plan(cleared(sheet))

  fixing_less_leaves_a_plan(sheet, cleared(sheet))
}

spec fn cleared(sheet: Sheet) -> Sheet {
  var after = sheet
  after.clear_typed()
  after
}

pub proof fn nothing_typed_has_a_plan(sheet: Sheet) {
  require ids_are_distinct(sheet)
  require every shelter in sheet.shelters {
    not shelter.is_aboard() and every supply: Supply { shelter.typed.at(supply) is none }
  }

  claim has_a_plan(sheet)
}

spec fn are_opening_lines(lines: [Line], sheet: Sheet) -> Bool {
  lines.size == sheet.shelters.size * 4 and every at, line in lines {
    line.supply == Supply.all[at % 4]
      and is_true_to(line, sheet.shelters[at / 4], sheet)
      and asks_for_its_need(line, sheet.shelters[at / 4], sheet)
      and line.packs == fixed_packs(sheet.shelters[at / 4], line.supply)
  }
}

fn checked_lines(sheet: Sheet) -> List<Line> {
  claim succeeds == has_a_plan(sheet)
  claim if succeeds {
    are_opening_lines(result, sheet)
      and can_be_sent(result, limits_of(sheet))
      and every at, line in result { keeps_to_its_cargo(line, sheet.shelters[at / 4]) }
  }

  if sheet.repeats_an_id() { fail PlanRefusal.repeated_id }
  lines = opening_lines(sheet)
  limits = limits_of(sheet)
  proof lines_have_what_is_aboard(lines, sheet)
  check_cargo(lines, sheet)
  proof lines_have_what_is_fixed(lines, sheet)
  check_can_be_sent(lines, limits)
  lines
}

pub fn conflict_in(sheet: Sheet) -> PlanRefusal? {
  claim (result is none) == has_a_plan(sheet)

  _ = checked_lines(sheet) catch conflict { return conflict }
  none
}

// Typed allocations may be neither cut nor over a limit, so a sheet that needs either has no plan.
pub fn Plan.new(take sheet: Sheet) -> Plan fails PlanRefusal {
  claim succeeds == has_a_plan(old sheet)
  claim if succeeds { result.sheet == old sheet }
  claim terminates

  // A total could overflow, but only with hundreds of millions of shelters.
  claim never panics except [prelude.Slice.sum]

  var lines = checked_lines(sheet)
  turns = sharing.share(edit lines, limits_of(sheet))
  Plan { sheet, lines, turns }
}

// A shelter that has a boat and a day in time goes short only if the warehouse is empty or that
// boat is full or has left. This reads the sheet for itself, so it doesn't rest on how a line is
// made.
pub proof fn nobody_is_passed_over(plan: Plan, at: Size, supply: Supply, date: time.Date) {
  require at < plan.sheet.shelters.size

  spec sheet = plan.sheet
  spec shelter = sheet.shelters[at]
  spec terms = sheet.terms.at(supply)
  spec days_left = sheet.target_days - time.days_between(sheet.counted_on, date)

  // These three are in tenths of a gram.
  spec daily_use = (shelter.people else sheet.assumed_people) * terms.ration.units
  spec stock = shelter.stock.at(supply).units * 100
  spec delivered = plan.line_for(at, supply).packs * terms.pack.units * 100

  require shelter.typed.at(supply) is none and not sheet.has_left(shelter.boat_id)
  require shelter.reachable_on == date and days_left > 0
  require any boat in sheet.boats { shelter.boat_id == boat.id }
  require stock + delivered < daily_use * sheet.target_days and delivered < daily_use * days_left

  claim sharing.sent(plan.lines, supply) == terms.warehouse or any position, boat in sheet.boats {
    shelter.boat_id == boat.id
      and sharing.carried(plan.lines, position) + terms.pack.units > boat.limit.units
  }

  spec line = plan.line_for(at, supply)
  prove asks_for_its_need(line, shelter, sheet)
  prove not cover.lasts_until(line.need, line.packs, sheet.target_days * cover.day)
}

pub spec fn Plan.line_for(self, shelter: Int, supply: Supply) -> Line {
  @lines[shelter * 4 + Int(supply)]
}

pub fn Plan.line(self, shelter: Size, supply: Supply) -> Line {
  claim result.supply == supply and is_true_to(result, @sheet.shelters[shelter], @sheet)
  claim result == @line_for(shelter, supply)
  claim asks_for_its_need(result, @sheet.shelters[shelter], @sheet)

  @lines[line_number(shelter, supply)]
}

pub fn Plan.packs_sent(self, supply: Supply) -> Int { sharing.packs_of(@lines, supply) }
pub fn Plan.load(self, boat: Size) -> Kg { sharing.load_of(@lines, boat) }

pub fn Plan.load_of_supply(self, boat: Size, supply: Supply) -> Kg {
  sharing.load_of(@lines.filter(line => line.supply == supply), boat)
}

// The lines as they were once this many packs had been shared.
pub fn Plan.lines_after(self, count: Size) -> List<Line> {
  var earlier = copy @lines
  for at in @turns[count..] { earlier[at].packs -= 1 }
  earlier
}
