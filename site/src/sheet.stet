// All that the coordinator types. Everything else on the page is worked out from this.
import fields
import json { Json }
import text_search
import time { Date }
import unicode
import ./cover { DayCount, Need, comes_too_late }
import ./supplies { BySupply, PackWeight, Packs, People, Ration, Supply, Weight, by_supply }

pub type Name = Text where not it.is_blank(), "can't be blank"
pub type TargetDays = Int where 1 <= it <= 90, "must be a whole number from 1 to 90"
pub type AssumedPeople = Int where 1 <= it <= 100_000, "must be a whole number from 1 to 100,000"

pub data Terms { warehouse: Packs, ration: Ration, pack: PackWeight }
pub Terms is Json

pub data Boat { key id: Int, name: Name, limit: Weight }
pub Boat is Json
pub Boat is fields.Fields

// What a boat is called wherever it has to be told from the others.
pub data BoatLabel { key id: Int, text: Text }
pub BoatLabel is fields.Fields

pub data Shelter {
  key id: Int,
  name: Name,
  // This is none until someone has counted them, which is not the same as 0.
  people: People? = none,
  reachable_on: Date? = none,
  boat_id: Int? = none,
  stock: BySupply<Weight> = BySupply { maize: 0, beans: 0, oil: 0, soap: 0 },
  typed: BySupply<Packs?> = nothing_typed,
  // What has left the warehouse for this shelter, on its boat.
  aboard: BySupply<Packs> = no_packs,
  // Whether a stock was worked out for a new round, and hasn't been typed since.
  is_estimate: BySupply<Bool> = BySupply { maize: false, beans: false, oil: false, soap: false },
}

pub Shelter is Json

pub const nothing_typed = by_supply<Packs?>(_ => none)
pub const no_packs = by_supply<Packs>(_ => 0)

pub fn Shelter.is_aboard(self) -> Bool { @aboard != no_packs }

pub data Sheet {
  title: Text = "",
  counted_on: Date,
  target_days: TargetDays = 14,
  // How many people to plan for at a shelter that hasn't been counted.
  assumed_people: AssumedPeople = 250,
  terms: BySupply<Terms> = usual_terms,
  boats: List<Boat> = [],
  shelters: List<Shelter> = [],
}

// Saved sheets have `assumed_people` under its first name.
pub Sheet is Json { assumed_people as "stand_in" }

const usual_terms = BySupply {
  maize: Terms { warehouse: 0, ration: 400, pack: 50 },
  beans: Terms { warehouse: 0, ration: 60, pack: 25 },
  oil: Terms { warehouse: 0, ration: 25, pack: 18 },
  soap: Terms { warehouse: 0, ration: 15, pack: 10 },
}

pub spec fn ids_are_distinct(sheet: Sheet) -> Bool {
  sheet.shelters.all_distinct(shelter => shelter.id) and sheet.boats.all_distinct(boat => boat.id)
}

pub fn Sheet.repeats_an_id(self) -> Bool {
  claim result == not ids_are_distinct(self)

  has_repeat(@shelters.map(shelter => shelter.id)) or has_repeat(@boats.map(boat => boat.id))
}

fn has_repeat(ids: [Int]) -> Bool {
  claim result == not ids.all_distinct(id => id)

  var seen = Set<Int>()
  for at, id in ids {
    invariant every other: Int { seen.has(other) == ids[..at].has(other) }

    if seen.has(id) { return true }
    seen.add(id)
  }

  false
}

// Every shelter is still there, with all that was typed for it but its boat. Any new one has no
// typed allocations, and nothing aboard.
pub spec fn keeps_shelters(before: Sheet, after: Sheet) -> Bool {
  after.shelters.size >= before.shelters.size and every at, shelter in after.shelters {
    if at < before.shelters.size {
      shelter == Shelter { ..before.shelters[at], boat_id: shelter.boat_id }
    } else {
      shelter.typed == nothing_typed and not shelter.is_aboard()
    }
  }
}

// The position of a shelter's boat in `boats`.
pub fn Sheet.boat_of(self, shelter: Shelter) -> Size? {
  claim if result is some(at) { at < @boats.size and shelter.boat_id == @boats[at].id }
  claim if result is none {
    every boat in @boats { shelter.boat_id != boat.id }
  }

  @boats.find_where(boat => shelter.boat_id == boat.id)
}

// A boat has left for just as long as it has something aboard.
pub fn Sheet.has_left(self, boat_id: Int?) -> Bool {
  @shelters.any(shelter => shelter.boat_id == boat_id and shelter.is_aboard())
}

// This answers `has_left` for every boat at once, to save a search for each shelter.
pub fn Sheet.boats_away(self) -> Set<Int?> {
  claim every boat_id: Int? { result.has(boat_id) == @has_left(boat_id) }

  var away = Set<Int?>()
  for shelter in @shelters {
    if shelter.is_aboard() { away.add(shelter.boat_id) }
  }

  away
}

pub fn Sheet.has_cargo(self) -> Bool { @shelters.any(shelter => shelter.is_aboard()) }

pub fn Sheet.has_estimates(self) -> Bool {
  @shelters.any(shelter => Supply.all.any(supply => shelter.is_estimate.at(supply)))
}

// The claims have a sum of their own, which can't overflow.
pub spec fn Sheet.afloat(self, supply: Supply) -> Int {
  @shelters.sum(shelter => shelter.aboard.at(supply))
}

pub fn Sheet.packs_aboard(self, supply: Supply) -> Int {
  claim result == @afloat(supply)

  @shelters.sum(shelter => shelter.aboard.at(supply))
}

// How many days after the count a shelter can be reached. A day that has passed counts as day 0.
pub fn Sheet.arrival_at(self, shelter: Shelter) -> DayCount? {
  claim (result is none) == (shelter.reachable_on is none)
  claim if result is some(days) and shelter.reachable_on is some(date) {
    if date < @counted_on { days == 0 } else { @counted_on.plus_days(days) == date }
  }

  max(0, (try shelter.reachable_on).day_number() - @counted_on.day_number())
}

pub fn Sheet.is_reached_too_late(self, shelter: Shelter) -> Bool {
  @arrival_at(shelter) is some(arrival) and comes_too_late(arrival, @target_days)
}

// A shelter with no delivery day has its need reckoned from the count.
pub fn Sheet.need_of(self, shelter: Shelter, supply: Supply) -> Need {
  terms = @terms.at(supply)
  Need {
    people: shelter.people else @assumed_people,
    ration: terms.ration,
    on_hand: shelter.stock.at(supply),
    pack: terms.pack,
    arrival: @arrival_at(shelter) else 0,
  }
}

pub fn label_key(text: Str) -> Text { unicode.trim(text_search.fold(text)) }

// A boat that's added again for a second trip may have the same name, so that one is "Heron (2)".
pub fn Sheet.boat_labels(self) -> List<BoatLabel> {
  claim result.size == @boats.size and every at, boat in @boats { result[at].id == boat.id }
  claim result.all_distinct(label => label_key(label.text))

  var labels = List<BoatLabel>(), taken = Set<Text>()
  for boat in @boats {
    invariant every label in labels { taken.has(label_key(label.text)) }

    var text = "{unicode.trim(boat.name)}", count = 1
    while taken.has(label_key(text)) {
      count += 1
      text = "{unicode.trim(boat.name)} ({count})"
    }

    taken.add(label_key(text))
    labels.push(BoatLabel { id: boat.id, text })
  }

  labels
}

pub fn Sheet.label_of(self, boat: Boat) -> Text {
  @boat_name(boat.id) else panic("that boat is on the sheet")
}

pub fn Sheet.boat_name(self, id: Int?) -> Text? {
  @boat_labels().first_where(boat => id == boat.id)?.text
}

// A new shelter's population is unknown until it's typed.
pub fn Sheet.add_shelter(edit self) {
  claim @shelters.last() is some(added)
    and added.people is none
    and (every shelter in old @shelters { shelter.id != added.id })

  id = next_id(@shelters.map(shelter => shelter.id))
  boat_id = if @boats is [only] { some(only.id) } else { none }
  @shelters.push(Shelter { id, name: "Shelter {id}", boat_id })
}

// An id isn't enough, since another tab may have given it to another shelter.
pub fn Sheet.remove_shelter(edit self, unwanted: Shelter) {
  claim every shelter in old @shelters { @shelters.has(shelter) == (shelter != unwanted) }

  @shelters.retain(shelter => shelter != unwanted)
}

// A new boat carries nothing until its limit is typed, since a guess could sink it.
pub fn Sheet.add_boat(edit self) {
  claim @boats.last() is some(added)
    and added.limit == 0
    and (every boat in old @boats { boat.id != added.id })
    and (every shelter in @shelters { shelter.boat_id != added.id })

  // A file may name a boat that isn't there.
  id = next_id(@boats.map(boat => boat.id) + @shelters.filter_map(shelter => shelter.boat_id))
  @boats.push(Boat { id, name: "Boat {id}", limit: 0 })
}

pub fn Sheet.remove_boat(edit self, id: Int) {
  @boats.retain(boat => boat.id != id)
  for edit shelter in @shelters {
    if shelter.boat_id == id { shelter.boat_id = none }
  }
}

pub fn Sheet.change_boat(edit self, id: Int, change: fn(edit Boat)) {
  for edit boat in @boats {
    if boat.id == id { change(edit boat) }
  }
}

// How many allocations `clear_typed` would free.
pub fn Sheet.typed_count(self) -> Int {
  @shelters
    .filter(shelter => not shelter.is_aboard())
    .sum(shelter => Supply.all.count(supply => shelter.typed.at(supply) is not none))
}

pub fn Sheet.clear_typed(edit self) {
  claim @shelters == (old @shelters).map(shelter => if shelter.is_aboard() {
    shelter
  } else {
    Shelter { ..shelter, typed: nothing_typed }
  })

  for edit shelter in @shelters {
    if not shelter.is_aboard() { shelter.typed = nothing_typed }
  }
}

// A file may hold any ids, even the largest.
fn next_id(ids: [Int]) -> Int {
  claim not ids.has(result)

  var id = (ids.max() else 0).checked_add(1) else 1
  while ids.has(id) { id += 1 }
  id
}
