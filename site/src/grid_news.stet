// Puts right what the grid says of an entry that wasn't saved.
import extra/data_table/grid
import ./desk
import ./grid_fields { field_at }
import ./grid_rows { Row }

pub helper entry_news(cursor: grid.cursor<Row>) {
  // The grid has forgotten an entry by the time that it's seen to have dropped it.
  var last_seen: grid.Editing<Row>? = none

  // The grid drops an unreadable entry at a press on another cell, and any entry whose row goes. It
  // then has news, which it hasn't once an entry is saved or escaped.
  task follow_entry {
    restart on cursor.editing

    if cursor.editing is none and not cursor.news.is_empty() and @last_seen is some(entry) {
      explain_drop(entry)
    }

    @last_seen = cursor.editing
  }

  // For an entry that loses the focus. The grid would leave it open, to vanish with the screen.
  pub fn drop_if_unreadable() {
    if cursor.editing is some(entry) and entry.problem is not none {
      explain_drop(entry)
      cursor.cancel()
    }
  }

  // The grid doesn't say what was wanted. It reads a name itself, so only it has a reason for one.
  fn explain_drop(entry: grid.Editing<Row>) {
    reason = field_at(entry.column.field)?.wanted() else cursor.editing?.problem else return
    desk.warn("“{entry.text}” wasn't kept. {reason}")
  }

  // The grid announces "Changed 2 cells" even when the sheet has refused them. `cancel` clears
  // that.
  pub action retract() {
    restart if running

    await next_draw()
    cursor.cancel()
  }
}
