// The grid acts on whichever cell is under the pointer. But a press saves what was being typed,
// which can move the rows and the columns, so this holds it to the cell that she first pressed. It
// also tells a finger from a drag, which would take the cursor from an entry without saving it.
import browser
import extra/data_table/grid
import ./grid_rows { Row }

pub helper steady_presses(cursor: grid.cursor<Row>) {
  // Where that cell was on the screen, until she goes on to the keys or presses something else.
  var place: DOMRect? = none
  var has_left_place = false

  // These hear an event before the grid does, and hear a second click that misses the grid.
  pub fn listen(grid_box: HTMLElement) {
    window.on_mousedown(
      press => if not hold_back_repeat(press) { note(press, grid_box) },
      capture: true,
    )
    window.on_click(press => _ = hold_back_repeat(press), capture: true)
    window.on_dblclick(
      press => if hold_back_repeat(press) and cursor.editing is none { cursor.open() },
      capture: true,
    )
    window.on_keydown(press => if press.key != "Shift" { forget() }, capture: true)
    grid_box.on_pointerenter(entering => hold_back_false_drag(entering), capture: true)

    // The grid's drag runs from a mousedown to a pointerup, and a tap sends those the other way
    // round.
    window.on_mouseup(_ => cursor.end_drag(), capture: true)

    // A swipe sends no mousedown, but this as it starts to scroll.
    grid_box.on_pointercancel(swipe => if not is_on_entry(swipe) { leave_entry() })
  }

  fn note(press: MouseEvent, grid_box: HTMLElement) {
    @place = none
    @has_left_place = false
    if cell_under(press) is some(cell) and grid_box.contains(cell) {
      @place = cell.get_bounding_client_rect()
    }
  }

  fn forget() {
    @place = none
    cursor.end_drag()
  }

  // The cursor has stayed with the shelter of the first click, so a second needn't move it.
  fn hold_back_repeat(press: MouseEvent) -> Bool {
    if press.detail < 2 or @place is none or is_on_entry(press) { return false }
    press.prevent_default()
    press.stop_propagation()
    true
  }

  // The grid would take a cell that moves under the pointer for one that she has dragged to.
  fn hold_back_false_drag(entering: MouseEvent) {
    box = @place else return
    is_inside =
      box.left <= entering.client_x <= box.right and box.top <= entering.client_y <= box.bottom
    if not is_inside { @has_left_place = true }
    if not @has_left_place { entering.stop_propagation() }
  }

  // An entry that loses the focus is saved, or she's told why it wasn't.
  fn leave_entry() {
    if cursor.editing is none { return }
    if document.get_element_by_id("{cursor.id}")?.as<HTMLElement>() is some(table) {
      table.focus(prevent_scroll: true)
    }
  }

  fn is_on_entry(press: MouseEvent) -> Bool {
    cell_under(press) is some(cell)
      and cell.contains(document.get_element_by_id("{cursor.editor_id}"))
  }
}

fn cell_under(press: MouseEvent) -> HTMLElement? {
  try (try press.target?.as<Element>()).closest("td")
}
