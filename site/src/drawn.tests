// Sheets drawn at random, in which everything that the coordinator can type varies.
import random
import time { Date }
import ./fixtures { march }
import ./sheet { Boat, Sheet, Shelter, Terms }
import ./supplies { Kg, Packs, by_supply }

// No boat has left on these.
pub fn drawn_sheets(seed: u32, count: Size) -> List<Sheet> {
  var dice = Dice { source: random.new(seed) }
  List.filled_by(count, _ => dice.sheet())
}

// On these, about half of the boats have left, and some stock is estimated.
pub fn drawn_voyages(seed: u32, count: Size) -> List<Sheet> {
  var dice = Dice { source: random.new(seed) }
  List.filled_by(count, _ => dice.voyage())
}

pub fn drawn_of_both_kinds(seed: u32, count: Size) -> List<Sheet> {
  drawn_sheets(seed, count) + drawn_voyages(seed +% 1, count)
}

type Dice { source: random.Rng }

fn Dice.from(edit self, low: Int, high: Int) -> Int { low + @source.below(high - low + 1) }
fn Dice.one_in(edit self, odds: Int) -> Bool { @from(1, odds) == 1 }

// Half are round numbers, so that there are ties, exact fits and zeros.
fn Dice.figure(edit self, step: Int, most: Int) -> Int {
  if @one_in(2) { @from(0, most / step) * step } else { @from(0, most) }
}

// The ids aren't positions, and the days straddle the end of a month.
fn Dice.sheet(edit self) -> Sheet {
  counted_on = march(@from(22, 31))
  boats = List.filled_by(@from(0, 3), at => @boat(9 - at))
  Sheet {
    counted_on,
    target_days: if @one_in(10) { 90 } else { @from(1, 14) },
    assumed_people: max(1, @figure(50, 200)),
    terms: by_supply(_ => @terms()),
    shelters: List.filled_by(@from(0, 8), at => @shelter(20 - at, counted_on, boats)),
    boats,
  }
}

fn Dice.voyage(edit self) -> Sheet {
  var sheet = @sheet()
  away = sheet.boats.filter(_ => @one_in(2))
  for edit shelter in sheet.shelters {
    shelter.is_estimate = by_supply(_ => @one_in(4))
    is_stop = shelter.reachable_on is not none and away.any(boat => shelter.boat_id == boat.id)

    // Now and then, as in a damaged file, packs are aboard for no boat, or aren't those typed.
    if not @one_in(60) and (not is_stop or @one_in(4)) { continue }
    shelter.aboard = by_supply<Packs>(supply => shelter.typed.at(supply) else @figure(2, 3))
    if @one_in(60) { shelter.typed.oil = 1 }
  }

  sheet
}

fn Dice.terms(edit self) -> Terms {
  Terms {
    warehouse: @from(0, 30),
    ration: supplies.Grams.units(@figure(1250, 5000)),
    pack: Kg.units(max(10, @figure(1250, 5000))),
  }
}

fn Dice.boat(edit self, id: Int) -> Boat {
  Boat { id, name: "Boat {id}", limit: Kg.units(@figure(10_000, 120_000)) }
}

fn Dice.shelter(edit self, id: Int, counted_on: Date, boats: [Boat]) -> Shelter {
  var shelter = Shelter { id, name: "Camp" }
  shelter.stock = by_supply(_ => Kg.units(@figure(10_000, 30_000)))
  if not @one_in(5) { shelter.people = @figure(50, 200) }
  if not @one_in(8) { shelter.reachable_on = counted_on.plus_days(@from(-2, 7)) }

  has_boat = not boats.is_empty() and not @one_in(8)
  if has_boat {
    shelter.boat_id = boats[@from(0, boats.size - 1)].id
  } else if @one_in(2) {
    shelter.boat_id = 10  // A file may name a boat that isn't there.
  }

  // Packs that can't be delivered leave no plan to compare, so those are rare.
  odds = if has_boat and shelter.reachable_on is not none { 7 } else { 100 }
  shelter.typed = by_supply<Packs?>(_ => if @one_in(odds) { Packs.of(@from(0, 6)) } else { none })
  shelter
}
