import ./fixtures { march, small_sheet }
import ./sheet { Boat, Terms }
import ./supplies { BySupply }

fn packs(sheet: Sheet, supply: Supply) -> List<Int> {
  plan = Plan(sheet)
  List.filled_by(sheet.shelters.size, at => Int(plan.line(at, supply).packs))
}

test "the small sheet is shared as it was by hand" {
  expect Supply.all.map(supply => packs(small_sheet(), supply))
    == [[5, 4, 3], [0, 2, 1], [0, 2, 0], [2, 0, 1]]
}

test "a typed allocation stays, and the rest are shared again" {
  var sheet = small_sheet()
  sheet.shelters[0].typed.maize = 1
  expect packs(sheet, :maize) == [1, 7, 4]
}

test "an uncounted shelter gets a share, and an empty one doesn't" {
  var sheet = small_sheet()
  expect packs(sheet, :maize)[2] == 3
  sheet.shelters[2].people = 0
  expect packs(sheet, :maize) == [6, 6, 0]
}

test "nothing is shared to a shelter that no boat reaches in time" {
  var sheet = small_sheet()
  edit clinic = sheet.shelters[2]
  match each(0..4) {
    0 => clinic.boat_id = none
    1 => clinic.boat_id = 99
    2 => clinic.reachable_on = none
    else => clinic.reachable_on = march(11)
  }

  expect packs(sheet, :maize) == [6, 6, 0]
}

test "typed allocations may reach a limit, but not pass it" {
  var sheet = small_sheet()
  sheet.shelters[0].typed.maize = 6
  sheet.shelters[2].typed.maize = 6
  expect packs(sheet, :maize) == [6, 0, 6]
  sheet.shelters[2].typed.soap = 1
  expect Plan(sheet) fails Conflict.over_weight(1, 310)
  sheet.terms.maize.warehouse = 11
  expect Plan(sheet) fails Conflict.over_stock(:maize, 12)
  sheet.shelters[2].boat_id = none
  expect Plan(sheet) fails Conflict.undeliverable(2)
}

type Few = Int where 0 <= it <= 12
data Sketch { people: u8?, day: Few, is_on_egret: Bool, stock: BySupply<Few>, typed_maize: Bool? }

fn sheet_of(sketches: [Sketch], warehouse: BySupply<Few>) -> Sheet {
  var sheet = Sheet { ..small_sheet(), shelters: [] }
  for supply in Supply.all { sheet.terms.at(supply).warehouse = warehouse.at(supply) }
  for id, sketch in sketches {
    edit boat = sheet.boats[if sketch.is_on_egret { 1 } else { 0 }]
    var shelter = Shelter {
      id,
      name: "Camp",
      reachable_on: march(1 + sketch.day),
      boat_id: boat.id,
    }

    if sketch.people is some(people) { shelter.people = Int(people) }
    for supply in Supply.all {
      shelter.stock.at(supply) = Kg.units(sketch.stock.at(supply) * 750)
    }

    if sketch.typed_maize is some(is_one) {
      shelter.typed.maize = if is_one { 1 } else { 0 }
      boat.limit += 50
      sheet.terms.maize.warehouse += 1
    }

    sheet.shelters.push(shelter)
  }

  sheet
}

// The rule as the brief words it, with every total counted afresh for every pack.
fn share_slowly(sheet: Sheet) -> List<Int> {
  cells = sheet.shelters.flat_map(shelter => Supply.all.map(supply => (shelter, supply)))
  var given = cells.map(((shelter, supply)) => Int(shelter.typed.at(supply) else 0))
  loop {
    var candidates = List<(Int, Int)>()
    for at, (shelter, supply) in cells {
      terms = sheet.terms.at(supply)
      arrival = (shelter.reachable_on?.day else 1) - 1
      daily = (shelter.people else 100) * terms.ration.units
      if daily == 0 or arrival >= 10 or shelter.typed.at(supply) is not none { continue }

      var amount = shelter.stock.at(supply).units * 100
      if given[at] > 0 {
        amount = max(amount, arrival * daily) + given[at] * terms.pack.units * 100
      }

      var taken = 1, load: Kg = terms.pack
      for other, (place, kind) in cells {
        if kind == supply { taken += given[other] }
        if place.boat_id == shelter.boat_id { load += sheet.terms.at(kind).pack * given[other] }
      }

      fits = sheet.boats.any(boat => shelter.boat_id == boat.id and load <= boat.limit)
      if fits and taken <= terms.warehouse and amount < 10 * daily {
        candidates.push((amount * 86_400 / daily, at))
      }
    }

    given[(candidates.min() else return given).1] += 1
  }
}

test "any sheet is shared as a slow model shares it" (
  sketches: [Sketch; 6],
  warehouse: BySupply<Few>,
) {
  sheet = sheet_of(sketches, warehouse)
  expect Plan(sheet).lines.map(line => Int(line.packs)) == share_slowly(sheet)
}
