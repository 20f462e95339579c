// The parts that the printed pages share.
import fields
import icons { Icon }
import locale
import extra/data_table { Column }
import ./assumptions { CountAge }
import ./desk
import ./sheet { Sheet, Shelter }
import ./supplies { Supply }
import ./words

pub view PrintBar(hint: Str, button: Str) {
  <header class="section-head print-bar">
    <p class="muted">{hint}</p>
    <button class="primary" on.click={Window.print()}><Icon name={icons.printer}/>{button}</button>
  </header>
}

pub view Paper(title: Str, children: view()) {
  <article class="paper card">
    <header>
      <h2>{title}</h2>
      <p>
        {desk.current.title}
        <br/>
        "Stock counted on {locale.date(desk.current.counted_on)}"
        <CountAge/>
        if desk.current.has_estimates() {
          <b class="badge warning estimated">"Some stock is estimated"</b>
        }
      </p>
    </header>
    children()
  </article>
}

pub view ShelterLabel(shelter: Shelter) {
  <div><b>{shelter.name}</b>" "<small>{words.population(shelter, desk.current)}</small></div>
}

pub fn heading(field: Str, label: Str, is_number: Bool = false) -> Column {
  data_table.column(field, label, numeric: is_number, has_data: false)
}

pub fn pack_heading(supply: Supply, sheet: Sheet) -> Text {
  "{supply.label}\n{words.kg(sheet.terms.at(supply).pack)} {supply.packs}"
}

data Position { at: Int }
pub Position is fields.Fields

// A table of `count` rows in a fixed order, and then a row of totals.
pub view TotalledTable(
  label: Str,
  columns: [Column],
  count: Size,
  entry: view(Int, Text),
  total: view(Text),
) {
  live rows = List.filled_by(count + 1, at => Position { at })
  live table = data_table.table(@rows, row => "{row.at}", columns)

  <data_table.Table table={@table} label={label}>
    // Every row is drawn, and not just the first page, since all of them go on paper.
    view body() {
      for index in 0..@rows.size {
        row = @table.row_at(index) else continue
        <data_table.TableRow table={@table} index={index} row={row}>
          view cell(position, field) {
            if position.at < count {
              entry(position.at, field)
            } else if field == "shelter" {
              <b class="total">"Total"</b>
            } else {
              <b>total(field)</b>
            }
          }
        </data_table.TableRow>
      }
    }
  </data_table.Table>
}
