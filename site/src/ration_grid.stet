// The grid of shelters and supplies.
import browser
import icons { Icon }
import locale
import extra/data_table { Column, column }
import extra/data_table/cells { Cell }
import extra/data_table/grid
import widgets/combobox
import ./attention_list { AttentionLink }
import ./calendar_day
import ./column_widths
import ./cover_bar { CoverBar, Legend }
import ./shelter_detail { ShelterDetail }
import ./decimal_probe
import ./desk
import ./grid_keys { entry_keys }
import ./grid_presses { steady_presses }
import ./grid_rows { Part, Row, part_of, row_for, wanted_in }
import ./merge_dialog { MergeDialog }
import ./outlook { Forecast }
import ./sheet { BoatLabel, Shelter }
import ./supplies { Supply }
import ./words

fn columns_for(forecasts: [Forecast], fleet: [BoatLabel]) -> List<Column> {
  shelter_columns: List<Column> = [
    column("name", "Shelter", width: 150),
    column("people.text", "People", width: 82, numeric: true),
    column("reachable_on.text", "Next\ndelivery\ndd/mm/yyyy", width: 94),
    column("boat.text", "Boat", width: column_widths.for_boats(fleet)),
  ]

  shown = shelter_columns + Supply.all.flat_map(supply => supply_columns(forecasts, supply))
  shown + shown.filter_map(heading_for_refusals)
}

// When "reachable_on.text" doesn't read, the grid lays the fault on "reachable_on". It needs a
// column of that name to say where the fault is.
fn heading_for_refusals(shown: Column) -> Column? {
  column(try shown.field.strip_suffix(".text"), shown.label, hidden: true, has_data: false)
}

fn supply_columns(forecasts: [Forecast], supply: Supply) -> List<Column> {
  [
    column(
      "stock.{supply.name}.text",
      "{supply.label}\nkg on\nhand",
      sortable: false,
      width: column_widths.for_stock(forecasts, supply),
      numeric: true,
      cell_class: "stock",
    ),
    column(
      "send.{supply.name}.text",
      "{supply.label}\n{supply.packs}\nto send",
      sortable: false,
      width: column_widths.for_packs(forecasts, supply),
      numeric: true,
      cell_class: "send",
    ),
    column(
      "cover.{supply.name}",
      "{supply.label}\ndays of\ncover",
      width: column_widths.for_cover(forecasts, supply),
      cell_class: "cover",
    ),
  ]
}

fn can_edit(_row: Row, field: Text) -> Bool { part_of(field) is not some((:cover, _)) }

pub view RationGrid() {
  var is_copying = false
  var closing: Shelter? = none
  live by_id = Map.of(desk.forecasts, forecast => (forecast.shelter.id, forecast))
  live fleet = desk.current.boat_labels()
  live away = desk.current.boats_away()
  live rows = desk.forecasts.map(
    forecast => row_for(forecast, @fleet, calendar_day.today, decimal_probe.marks, @is_copying)
  )
  live columns = columns_for(desk.forecasts, @fleet)
  live table = data_table.table(@rows, row => "{row.id}", @columns, is_paged: false)
  live cursor = grid.cursor(
    @table,
    can_edit: can_edit,
    on.edit: if not desk.write_cells(value) { retract_news() },
  )
  live keys = entry_keys(@cursor)
  live presses = steady_presses(@cursor)
  live selected: Forecast? = {
    position = try @table.positions.get((try @cursor.cell).line)
    @by_id.get((try @rows.get(position)).id)
  }

  // A click on another cell drops a refused entry, and the grid doesn't say what was wanted.
  task explain_dropped_entries {
    loop {
      await until @cursor.editing is not none
      field = copy (@cursor.editing else continue).column.field
      await until @cursor.editing is none
      if @cursor.news.ends_with("wasn't kept.") and wanted_in(field) is some(wanted) {
        desk.refuse("{@cursor.news} {wanted}")
      }
    }
  }

  // A click anywhere else drops it too. The grid would leave it open, to vanish with the screen.
  fn explain_entry_left_behind() {
    if @cursor.editing is some(editing) and editing.problem is some(problem) {
      wanted = wanted_in(editing.column.field) else problem
      desk.refuse("“{editing.text}” wasn't kept. {wanted}")
      @cursor.cancel()
    }
  }

  // The grid announces "Changed 2 cells" even when the sheet has refused them. `cancel` clears
  // that.
  action retract_news() {
    restart if running

    await next_draw()
    @cursor.cancel()
  }

  // An estimate's text is set apart from any that's entered (see StockCell). If it were copied so,
  // pasting it back would count as no change. So this hears the key before the grid does.
  fn copy_plainly(press: KeyboardEvent) {
    is_copy = (press.ctrl_key or press.meta_key) and (press.key == "c" or press.key == "C")
    if not is_copy or @cursor.editing is not none or not desk.current.has_estimates() { return }
    press.prevent_default()
    press.stop_propagation()
    @is_copying = true
    @cursor.copy_block()
    @is_copying = false
  }

  // The grid goes back to the sheet's order, in which the new row is last.
  action add_shelter() {
    queue if running

    @cursor.cancel()
    desk.change(sheet => sheet.add_shelter())
    @table.sort_by(none)

    // A change of order sends the cursor to the first row, so that has to be over first.
    await next_draw()
    @cursor.go_to(Cell { line: @rows.size - 1, column: 0 })
    Window.focus(@cursor.id)
  }

  fn finish_merge(staying_id: Int) {
    @closing = none
    line = @table.positions.find_where(position => @rows[position].id == staying_id)
    @cursor.go_to(Cell { line: line else panic("that shelter has a row"), column: 0 })
    Window.focus(@cursor.id)
  }

  <header class="section-head">
    <h2>"Shelters"</h2>
    <AttentionLink/>
    <p class="muted">
      "Each pack goes to whoever would run out first. Type over an allocation to fix it. Delete frees it."
    </p>
    typed = desk.current.typed_count()
    if typed > 0 {
      <button class="ghost" on.click={desk.clear_typed()}>
        <Icon name={icons.pin_off}/>
        "Clear {typed.with_noun("typed allocation", "typed allocations")}"
      </button>
    }
    <button on.click={add_shelter()}><Icon name={icons.plus}/>"Add shelter"</button>
  </header>
  <grid.Grid
    table={@table}
    cursor={@cursor}
    label="Shelters"
    empty="Add a shelter, and then type along its row."
    class="pin-first rations"
    on.mount={
      element.on_keydown(press => copy_plainly(press), capture: true)
      @keys.listen()
      @presses.listen(element)
    }
    style.--last-width="{column_widths.for_cover(desk.forecasts, :soap)}px"
  >
    view cell(row, field) {
      forecast = @by_id.get(row.id) else return
      if part_of(field) is some((part, supply)) {
        <SupplyCell forecast={forecast} part={part} supply={supply}/>
      } else {
        <ShelterCell shelter={forecast.shelter} field={field}/>
        if field == "boat.text" and @away.has(forecast.shelter.boat_id) {
          <small class="left">" has left"</small>
        }
      }
    }
    view editor(editing) {
      <div style.display="contents" on.focusout={explain_entry_left_behind()}>
        if editing.column.field == "boat.text" {
          <BoatEditor cursor={@cursor} editing={editing}/>
        } else {
          <div style.display="contents" on.keydown={@keys.press(event)}>
            <grid.Editor cursor={@cursor} editing={editing}/>
          </div>
        }
      </div>
    }
  </grid.Grid>
  <div class="grid-key">
    <span>"Type a delivery as day/month/year"</span>
    <span>"Days of cover: with the stock on hand → with this delivery, both from the count"</span>
    <Legend/>
  </div>
  if @selected is some(forecast) {
    <ShelterDetail forecast={forecast} on.merge={@closing = forecast.shelter}/>
  }
  if @closing is some(closing) {
    <MergeDialog closing={closing} on.merge={finish_merge(value)} on.close={@closing = none}/>
  }
}

// A field for the boat's name, over a list to pick it from. Escape and Tab go on to the grid.
view BoatEditor(cursor: grid.cursor<Row>, editing: grid.Editing<Row>) {
  live list = combobox.choices(editing.record.boat.fleet, on.pick: pick(value.text))

  task show_list { @list.open() }

  // Tab or a press elsewhere saves the field's text, so that first becomes what Enter would pick.
  fn take_active() {
    if @list.active is some(at) { cursor.set_text(@list.listed[at].text) }
  }

  fn pick(name: Str) {
    cursor.set_text(name)
    if cursor.keep() { Window.focus(cursor.id) }
  }

  <input
    id={cursor.editor_id}
    role="combobox"
    autocomplete="off"
    aria-label="Boat"
    aria-expanded={@list.is_showing}
    aria-controls={@list.id}
    aria-activedescendant={@list.active_id}
    aria-invalid={editing.problem is not none}
    value={editing.text}
    on.input={
      cursor.set_text(value)
      @list.start_over()
    }
    on.keydown={match event.key {
      "Escape" => {}
      "Tab" => take_active()
      else => _ = @list.press(event)
    }}
    on.mount={window.on_pointerdown(_ => take_active(), capture: true)}
    on.blur={_ = cursor.keep()}
  />
  <combobox.Listbox list={@list} popup_label="Boats">
    view row(boat) { {boat.text} }
  </combobox.Listbox>
}

view ShelterCell(shelter: Shelter, field: Str) {
  match field {
    "people.text" => <Known
      text={shelter.people.map(people => locale.number(people))}
      otherwise="unknown"
    />
    "reachable_on.text" => <Known
      text={shelter.reachable_on.map(date => words.short_date(date, desk.current))}
      otherwise="no day"
    />
    "boat.text" => <Known text={desk.current.boat_name(shelter.boat_id)} otherwise="no boat"/>
    else => <b>{shelter.name}</b>
  }
}

view Known(text: Text?, otherwise: Str) {
  if text is some(known) { {known} } else { <span class="badge warning">{otherwise}</span> }
}

view SupplyCell(forecast: Forecast, part: Part, supply: Supply) {
  seen = forecast.outlooks.at(supply)

  match part {
    :stock => {
      "{words.kg_figure(forecast.shelter.stock.at(supply))}"
      if forecast.shelter.is_estimate.at(supply) { <small class="estimate">" estimate"</small> }
    }
    :send => {
      <span class="packs {supply.name}" class.typed={seen.is_typed} class.nothing={seen.packs == 0}>
        if seen.is_typed {
          <Icon name={icons.pin}/> <span class="sr-only">"typed "</span>
        }
        "{seen.packs}"
      </span>
      if forecast.shelter.is_aboard() { <small class="left">" aboard"</small> }
    }
    :cover => <CoverBar seen={seen} target_days={desk.current.target_days} supply={supply}/>
  }
}
