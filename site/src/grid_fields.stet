// What each of the grid's columns holds. The grid knows a column only by its path in a Row.
import ./boat_cell { BoatCell }
import ./delivery_day { DayCell }
import ./figures { PacksCell, PeopleCell }
import ./stock_cell { StockCell }
import ./supplies { Supply }

pub type Field = name | people | day | boat | stock(Supply) | send(Supply) | cover(Supply)

// From left to right.
pub const all_fields: List<Field> = [Field.name, :people, :day, :boat]
  + Supply.all.flat_map(supply => [Field.stock(supply), :send(supply), :cover(supply)])

// A path that ends in ".text" leads into a cell's stand-in, whose text is read by us.
pub fn Field.path(self) -> Text {
  match self {
    :name => "name"
    :people => "people.text"
    :day => "reachable_on.text"
    :boat => "boat.text"
    :stock(supply) => "stock.{supply.name}.text"
    :send(supply) => "send.{supply.name}.text"
    :cover(supply) => "cover.{supply.name}"
  }
}

const by_path: Map<Text, Field> = Map.of(all_fields, field => (field.path(), field))

pub fn field_at(path: Str) -> Field? { by_path.get(path) }

// What an entry has to be, if it's one that we read.
pub fn Field.wanted(self) -> Text? {
  match self {
    :people => PeopleCell.rejection
    :day => DayCell.rejection
    :boat => BoatCell.rejection
    :stock(_) => StockCell.rejection
    :send(_) => PacksCell.rejection
    :name | :cover(_) => none
  }
}
