// How a figure that's typed or pasted in the grid is read. It has to agree with Stet's number
// fields, such as the warehouse's, whose reader a page can't call.
import decimal
import fields
import unicode
import ./supplies { Kg, Packs, People }

// Whether the page reads a comma as a decimal mark, and whether it shows one. In a Portuguese
// browser it only reads one, since its own text is English.
pub data Marks { reads_comma: Bool, shows_comma: Bool }
pub Marks is fields.Fields

// As with a DayCell, the grid edits this stand-in's `text`, and leaves the reading to us.
pub data FigureEntry { text: Text?, marks: Marks }
pub FigureEntry is fields.Fields

pub data PeopleCell { value: People?, marks: Marks }

pub PeopleCell is StandIn {
  rejection = "Give a whole number from 0 to 100,000, such as 1200."

  fn stand_in(self) -> FigureEntry {
    FigureEntry { text: @value.map(people => "{people}"), marks: @marks }
  }

  fn from_stand_in(take entry: FigureEntry) -> PeopleCell? {
    // A blank cell is an unknown population, and nothing else is.
    claim (result is some(cell) and cell.value is none) == (old entry.text is none)

    marks = entry.marks
    text = entry.text else return PeopleCell { value: none, marks }
    PeopleCell { value: try People.of(try read_whole(text, marks)), marks }
  }
}

pub data PacksCell { value: Packs?, marks: Marks }

pub PacksCell is StandIn {
  rejection = "Give a whole number from 0 to 100,000, such as 12."

  fn stand_in(self) -> FigureEntry {
    FigureEntry { text: @value.map(packs => "{packs}"), marks: @marks }
  }

  fn from_stand_in(take entry: FigureEntry) -> PacksCell? {
    marks = entry.marks
    text = entry.text else return PacksCell { value: none, marks }
    PacksCell { value: try Packs.of(try read_whole(text, marks)), marks }
  }
}

fn read_whole(text: Str, marks: Marks) -> Int? { (try respell(text, marks)).to_int() }

// A third decimal is refused even if it's 0, since 1.200 may mean twelve hundred.
pub fn read_kg(text: Str, marks: Marks) -> Kg? {
  Kg.units(try decimal.read_entered(try respell(text, marks), Kg.places))
}

// Writes a figure as a program would. A comma sets off thousands only where it can't be a decimal
// mark.
fn respell(text: Str, marks: Marks) -> Text? {
  plain = in_ascii(text)
  if marks.reads_comma or marks.shows_comma { return plain.replace(",", ".") }

  (whole, rest) = plain.trim_start_chars(signs).cut_in(after_whole)
  if not is_well_grouped(whole) or (rest else "").has(',') { return none }
  plain.replace(",", "")
}

const signs = ascii_set("+-")
const after_whole = ascii_set(".eE")

// As in 1200 and 1,200,000, or India's 12,00,000.
fn is_well_grouped(whole: Str) -> Bool {
  groups = whole.split(',').list()
  last = groups.size - 1
  if last == 0 { return true }

  1 <= groups[0].size <= 3
    and not whole.starts_with("0")
    and groups[1..last].all(group => 2 <= group.size <= 3)
    and groups[last].size == 3
}

// Other keyboards have their own digits and signs, and pasted text may have marks of direction.
pub fn in_ascii(text: Str) -> Text {
  var plain = ""
  for c in text.chars {
    match c {
      '٫' | '．' => plain.push('.')
      '−' | '－' => plain.push('-')
      '\u{61c}' | '\u{200e}' | '\u{200f}' | '\u{feff}' => continue
      else => plain.add(if unicode.digit_value(c) is some(digit) { "{digit}" } else { "{c}" })
    }
  }

  unicode.trim(plain)
}
