// A shelter as the grid edits it, and the way back from an edited row to the sheet.
import fields
import time { Date }
import extra/data_table/grid
import ./boat_cell { BoatCell }
import ./cover { Days, in_days }
import ./delivery_day { DayCell }
import ./figures { Marks, PacksCell, PeopleCell }
import ./grid_fields { field_at }
import ./outlook { Forecast }
import ./sheet { BoatLabel, Name, Sheet, Shelter }
import ./stock_cell { StockCell }
import ./supplies { BySupply, Supply, by_supply }

pub data Row {
  id: Int,
  name: Name,
  people: PeopleCell,
  reachable_on: DayCell,
  boat: BoatCell,
  stock: BySupply<StockCell>,
  // This has only what was typed. The grid drops an edit that changes nothing, so if shared figures
  // were here too, typing 12 over a shared 12 wouldn't fix it.
  send: BySupply<PacksCell>,
  cover: BySupply<Days?>,
}

pub Row is fields.Fields

pub fn row_for(forecast: Forecast, fleet: [BoatLabel], today: Date, marks: Marks) -> Row {
  shelter = forecast.shelter
  Row {
    id: shelter.id,
    name: shelter.name,
    people: PeopleCell { value: shelter.people, marks },
    reachable_on: DayCell { value: shelter.reachable_on, today },
    boat: BoatCell { value: fleet.first_where(boat => shelter.boat_id == boat.id), fleet },
    stock: by_supply(supply => StockCell {
      value: shelter.stock.at(supply),
      marks,
      is_estimate: shelter.is_estimate.at(supply),
    }),
    send: by_supply(supply => PacksCell { value: shelter.typed.at(supply), marks }),
    cover: by_supply(supply => in_days(forecast.outlooks.at(supply).after)),
  }
}

// The claims spell out the paths for themselves, so they don't rest on `field_at`.
spec fn is_allocation(field: Str, supply: Supply) -> Bool { field == "send.{supply.name}.text" }

spec fn types_over(change: grid.Edit<Row>, id: Int, supply: Supply) -> Bool {
  change.after.id == id and any field in change.fields { is_allocation(field, supply) }
}

// An allocation whose own cell was edited has what was entered there, and the rest are as they
// were.
spec fn is_typed_by(edits: [grid.Edit<Row>], before: Shelter, after: Shelter) -> Bool {
  after.id == before.id and every supply: Supply {
    typed = after.typed.at(supply)
    if edits.any(change => types_over(change, before.id, supply)) {
      any change in edits {
        types_over(change, before.id, supply) and typed == change.after.send.at(supply).value
      }
    } else {
      typed == before.typed.at(supply)
    }
  }
}

spec fn recounts(change: grid.Edit<Row>, id: Int) -> Bool {
  change.after.id == id and change.fields.has("people.text")
}

// The same goes for a population, so one that's unknown never turns into 0.
spec fn is_counted_by(edits: [grid.Edit<Row>], before: Shelter, after: Shelter) -> Bool {
  if edits.any(change => recounts(change, before.id)) {
    any change in edits {
      recounts(change, before.id) and after.people == change.after.people.value
    }
  } else {
    after.people == before.people
  }
}

// Takes in an entry, a paste or a Delete.
pub fn write_edits(edit sheet: Sheet, edits: [grid.Edit<Row>]) {
  claim sheet.shelters.size == (old sheet).shelters.size
  claim every at, before in (old sheet).shelters { is_typed_by(edits, before, sheet.shelters[at]) }
  claim every at, before in (old sheet).shelters {
    is_counted_by(edits, before, sheet.shelters[at])
  }

  for edit shelter in sheet.shelters { write_row(edit shelter, edits) }
}

fn write_row(edit shelter: Shelter, edits: [grid.Edit<Row>]) {
  claim is_typed_by(edits, old shelter, shelter)
  claim is_counted_by(edits, old shelter, shelter)

  for change in edits {
    if change.after.id == shelter.id { change.after.write_fields(change.fields, edit shelter) }
  }
}

fn Row.write_fields(self, edited: [Text], edit shelter: Shelter) {
  claim shelter.id == (old shelter).id
  claim shelter.people
    == if edited.has("people.text") { @people.value } else { (old shelter).people }
  claim every supply: Supply {
    is_edited = any field in edited { is_allocation(field, supply) }
    shelter.typed.at(supply)
      == if is_edited { @send.at(supply).value } else { (old shelter).typed.at(supply) }
  }

  for path in edited { @write_field(path, edit shelter) }
}

// Takes just the field that was edited, since the others may have changed meanwhile.
fn Row.write_field(self, path: Str, edit shelter: Shelter) {
  match field_at(path) else panic("every column has a field") {
    :name => shelter.name = @name
    :people => shelter.people = @people.value
    :day => shelter.reachable_on = @reachable_on.value
    :boat => shelter.boat_id = @boat.value?.id
    :stock(supply) => {
      shelter.stock.at(supply) = @stock.at(supply).value else 0
      shelter.is_estimate.at(supply) = false
    }
    :send(supply) => shelter.typed.at(supply) = @send.at(supply).value
    :cover(_) => panic("cover can't be edited")
  }
}
