// The grid's columns, with their headings.
import extra/data_table { Column, column }
import ./column_widths
import ./grid_fields { Field, all_fields }
import ./outlook { Forecast }
import ./sheet { BoatLabel }

pub fn columns_for(forecasts: [Forecast], fleet: [BoatLabel]) -> List<Column> {
  shown = all_fields.map(field => column_for(field, forecasts, fleet))
  shown + shown.filter_map(heading_for_refusals)
}

fn column_for(field: Field, forecasts: [Forecast], fleet: [BoatLabel]) -> Column {
  path = field.path()
  match field {
    :name => column(path, "Shelter", width: 150)
    :people => column(path, "People", width: 82, numeric: true)
    :day => column(path, "Next\ndelivery\ndd/mm/yyyy", width: 94)
    :boat => column(path, "Boat", width: column_widths.for_boats(fleet))
    :stock(supply) => column(
      path,
      "{supply.label}\nkg on\nhand",
      sortable: false,
      width: column_widths.for_stock(forecasts, supply),
      numeric: true,
      cell_class: "stock",
    )
    :send(supply) => column(
      path,
      "{supply.label}\n{supply.packs}\nto send",
      sortable: false,
      width: column_widths.for_packs(forecasts, supply),
      numeric: true,
      cell_class: "send",
    )
    :cover(supply) => column(
      path,
      "{supply.label}\ndays of\ncover",
      width: column_widths.for_cover(forecasts, supply),
      cell_class: "cover",
    )
  }
}

// When "reachable_on.text" doesn't read, the grid lays the fault on "reachable_on". It needs a
// column of that name to say where the fault is.
fn heading_for_refusals(shown: Column) -> Column? {
  column(try shown.field.strip_suffix(".text"), shown.label, hidden: true, has_data: false)
}
