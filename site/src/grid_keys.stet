// The keys that end an entry in the grid, besides Enter and Tab, which the grid knows itself.
import browser
import extra/data_table/grid
import ./grid_rows { Row }

pub helper entry_keys(cursor: grid.cursor<Row>) {
  // The grid doesn't say how an entry was begun, so this notes what came just before.
  var was_typed = false

  pub fn listen() {
    window.on_keydown(press => note_opening(press.key is not "Enter" | "F2"), capture: true)
    window.on_mousedown(_ => note_opening(false), capture: true)
  }

  fn note_opening(is_typing: Bool) {
    if cursor.editing is none { @was_typed = is_typing }
  }

  // For the `on.keydown` of an entry's field.
  pub fn press(event: KeyEvent) {
    ends_entry = match event.key {
      "ArrowUp" | "ArrowDown" | "PageUp" | "PageDown" => true
      "ArrowLeft" | "ArrowRight" => @was_typed
      else => false
    }

    if not ends_entry { return }
    event.prevent_default()
    event.stop_propagation()
    if not cursor.keep() { return }

    // As a parameter, the cursor still has the rows as they were drawn. So it goes to the shelter
    // that she saw that way, even if saving has moved it.
    Window.focus(cursor.id)
    _ = cursor.press(KeyEvent { key: event.key, target_is_self: true, handle: event.handle })
  }
}
