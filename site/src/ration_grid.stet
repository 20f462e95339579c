// The grid of shelters and supplies.
import browser
import icons { Icon }
import extra/data_table
import extra/data_table/cells { Cell }
import extra/data_table/grid
import ./attention_list { AttentionLink }
import ./boat_editor { BoatEditor }
import ./calendar_day
import ./column_widths
import ./cover_bar { Legend }
import ./shelter_detail { ShelterDetail }
import ./decimal_probe
import ./desk
import ./grid_cells { GridCell }
import ./grid_columns { columns_for }
import ./grid_fields { field_at }
import ./grid_keys { entry_keys }
import ./grid_news { entry_news }
import ./grid_presses { steady_presses }
import ./grid_rows { Row, row_for }
import ./merge_dialog { MergeDialog }
import ./outlook { Forecast }
import ./sheet { Shelter }
import ./stock_cell { plain_copies, unspaced_while_copying }

fn can_edit(_row: Row, path: Text) -> Bool { field_at(path) is not some(:cover(_)) }

pub view RationGrid() {
  var closing: Shelter? = none
  live by_id = Map.of(desk.forecasts, forecast => (forecast.shelter.id, forecast))
  live fleet = desk.current.boat_labels()
  live away = desk.current.boats_away()
  live rows = desk.forecasts.map(
    forecast => unspaced_while_copying(
      row_for(forecast, @fleet, calendar_day.today, decimal_probe.marks)
    )
  )
  live columns = columns_for(desk.forecasts, @fleet)
  live table = data_table.table(@rows, row => "{row.id}", @columns, is_paged: false)
  live cursor = grid.cursor(
    @table,
    can_edit: can_edit,
    on.edit: if not desk.write_cells(value) { @news.retract() },
  )
  live news = entry_news(@cursor)
  live copies = plain_copies(@cursor, on.copy: @cursor.copy_block())
  live keys = entry_keys(@cursor)
  live presses = steady_presses(@cursor)
  live selected: Forecast? = {
    position = try @table.positions.get((try @cursor.cell).line)
    @by_id.get((try @rows.get(position)).id)
  }

  // The grid goes back to the sheet's order, in which the new row is last.
  action add_shelter() {
    queue if running

    @cursor.cancel()
    desk.change_keeping_shelters(sheet => sheet.add_shelter())
    @table.sort_by(none)

    // A change of order sends the cursor to the first row, so that has to be over first.
    await next_draw()
    @cursor.go_to(Cell { line: @rows.size - 1, column: 0 })
    Window.focus(@cursor.id)
  }

  fn finish_merge(staying_id: Int) {
    @closing = none
    line = @table.positions.find_where(position => @rows[position].id == staying_id)
    @cursor.go_to(Cell { line: line else panic("that shelter has a row"), column: 0 })
    Window.focus(@cursor.id)
  }

  <header class="section-head">
    <h2>"Shelters"</h2>
    <AttentionLink/>
    <p class="muted">
      "Each pack goes to whoever would run out first. Type over an allocation to fix it. Delete frees it."
    </p>
    typed = desk.current.typed_count()
    if typed > 0 {
      <button class="ghost" on.click={desk.clear_typed()}>
        <Icon name={icons.pin_off}/>
        "Clear {typed.with_noun("typed allocation", "typed allocations")}"
      </button>
    }
    <button on.click={add_shelter()}><Icon name={icons.plus}/>"Add shelter"</button>
  </header>
  <grid.Grid
    table={@table}
    cursor={@cursor}
    label="Shelters"
    empty="Add a shelter, and then type along its row."
    class="pin-first rations"
    on.mount={
      @copies.listen(element)
      @keys.listen()
      @presses.listen(element)
    }
    style.--last-width="{column_widths.for_cover(desk.forecasts, :soap)}px"
  >
    view cell(row, path) {
      forecast = @by_id.get(row.id) else return
      field = field_at(path) else panic("every column has a field")
      <GridCell forecast={forecast} field={field} has_left={@away.has(forecast.shelter.boat_id)}/>
    }
    view editor(editing) {
      <div style.display="contents" on.focusout={@news.drop_if_unreadable()}>
        if field_at(editing.column.field) == :boat {
          <BoatEditor cursor={@cursor} editing={editing}/>
        } else {
          <div style.display="contents" on.keydown={@keys.press(event)}>
            <grid.Editor cursor={@cursor} editing={editing}/>
          </div>
        }
      </div>
    }
  </grid.Grid>
  <div class="grid-key">
    <span>"Type a delivery as day/month/year"</span>
    <span>"Days of cover: with the stock on hand → with this delivery, both from the count"</span>
    <Legend/>
  </div>
  if @selected is some(forecast) {
    <ShelterDetail forecast={forecast} on.merge={@closing = forecast.shelter}/>
  }
  if @closing is some(closing) {
    <MergeDialog closing={closing} on.merge={finish_merge(value)} on.close={@closing = none}/>
  }
}
