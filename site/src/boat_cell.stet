// How a typed or pasted boat is read.
import fields
import ./sheet { BoatLabel, label_key }

// Given a column's options, the grid would copy a boat's id, and take only the first key of its
// name. As with a DayCell, it edits this stand-in's `text`, and leaves the reading to us.
pub data BoatCell { value: BoatLabel?, fleet: List<BoatLabel> }

pub data BoatEntry { text: Text?, fleet: List<BoatLabel> }
pub BoatEntry is fields.Fields

pub BoatCell is StandIn {
  rejection = "Give the name of one of this sheet's boats."

  fn stand_in(self) -> BoatEntry { BoatEntry { text: @value?.text, fleet: @fleet } }

  fn from_stand_in(take entry: BoatEntry) -> BoatCell? {
    fleet = entry.fleet
    text = entry.text else return BoatCell { value: none, fleet }
    BoatCell { value: try read_boat(text, fleet), fleet }
  }
}

// A first letter will do, if only one boat has it.
fn read_boat(text: Str, fleet: [BoatLabel]) -> BoatLabel? {
  key = label_key(text)
  if fleet.first_where(boat => label_key(boat.text) == key) is some(named) { return named }
  if key.bytes is not ['a'..='z'] { return none }
  if fleet.filter(boat => label_key(boat.text).starts_with(key)) is [only] { only } else { none }
}
