// A stock's cell, and the space that begins an estimate's text there.
//
// Typing over an estimate has to end it, even with the same figure, but the grid ignores an entry
// that leaves a cell's text as it was. Nothing that's entered reads back with a space before it, so
// with one, every entry is a change. It mustn't be copied, or pasting it back would be no change.
import browser
import extra/data_table/grid
import ./desk
import ./figures { FigureEntry, Marks, read_kg }
import ./grid_rows { Row }
import ./supplies { Supply, Weight }

pub data StockCell { value: Weight?, marks: Marks, is_estimate: Bool = false }

pub StockCell is StandIn {
  rejection = "Give from 0 to 1,000,000 kg, with at most two decimals, such as 2300 or 12.5."

  fn stand_in(self) -> FigureEntry {
    mark = if @marks.shows_comma { "," } else { "." }
    space = if @is_estimate { " " } else { "" }
    FigureEntry { text: @value.map(kg => "{space}{kg}".replace(".", mark)), marks: @marks }
  }

  fn from_stand_in(take entry: FigureEntry) -> StockCell? {
    marks = entry.marks
    text = entry.text else return StockCell { value: none, marks }
    StockCell { value: try Weight.of(try read_kg(text, marks)), marks }
  }
}

var is_copying = false

pub fn unspaced_while_copying(take row: Row) -> Row {
  if @is_copying {
    for supply in Supply.all { row.stock.at(supply).is_estimate = false }
  }

  row
}

// The owner does the copying, in `on.copy`. As a parameter, the cursor still has the rows as
// they were drawn, with their spaces.
pub helper plain_copies(cursor: grid.cursor<Row>, on.copy) {
  // This hears the key before the grid does.
  pub fn listen(grid_box: HTMLElement) {
    grid_box.on_keydown(press => copy_plainly(press), capture: true)
  }

  fn copy_plainly(press: KeyboardEvent) {
    is_copy = (press.ctrl_key or press.meta_key) and press.key is "c" | "C"
    if not is_copy or cursor.editing is not none or not desk.current.has_estimates() { return }
    press.prevent_default()
    press.stop_propagation()
    @is_copying = true
    on.copy()
    @is_copying = false
  }
}
