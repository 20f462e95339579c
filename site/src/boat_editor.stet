// What the grid draws in a boat's cell while it's being edited.
import browser
import extra/data_table/grid
import widgets/combobox
import ./grid_rows { Row }

// A field for the boat's name, over a list to pick it from. Escape and Tab go on to the grid.
pub view BoatEditor(cursor: grid.cursor<Row>, editing: grid.Editing<Row>) {
  live list = combobox.choices(editing.record.boat.fleet, on.pick: pick(value.text))

  task show_list { @list.open() }

  // Tab or a press elsewhere saves the field's text, so that first becomes what Enter would pick.
  fn take_active() {
    if @list.active is some(at) { cursor.set_text(@list.listed[at].text) }
  }

  fn pick(name: Str) {
    cursor.set_text(name)
    if cursor.keep() { Window.focus(cursor.id) }
  }

  <input
    id={cursor.editor_id}
    role="combobox"
    autocomplete="off"
    aria-label="Boat"
    aria-expanded={@list.is_showing}
    aria-controls={@list.id}
    aria-activedescendant={@list.active_id}
    aria-invalid={editing.problem is not none}
    value={editing.text}
    on.input={
      cursor.set_text(value)
      @list.start_over()
    }
    on.keydown={match event.key {
      "Escape" => {}
      "Tab" => take_active()
      else => _ = @list.press(event)
    }}
    on.mount={window.on_pointerdown(_ => take_active(), capture: true)}
    on.blur={_ = cursor.keep()}
  />
  <combobox.Listbox list={@list} popup_label="Boats">
    view row(boat) { {boat.text} }
  </combobox.Listbox>
}
