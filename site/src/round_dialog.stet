// Asks for the next round's date, and says what that round will take as delivered.
import icons { Icon }
import locale
import time { Date }
import widgets/dialog
import ./calendar_day { read_today }
import ./desk
import ./loading { loading_lists }
import ./refusals { reason }
import ./round { lists_overdue, next_round, stops_delivered }
import ./sheet { Sheet }
import ./words

pub view RoundDialog(on.close) {
  var date: Date? = read_today()
  live problem = problem_with(@date, desk.current)

  <dialog.Dialog class="round" aria-label="Next round" on.close={on.close()}>
    <h2>"Next round"</h2>
    <p class="muted">
      "Each stock becomes an estimate of what would be left that morning. Undo takes it all back."
    </p>
    <div class="count-date">
      <label>"Date of the round" <input type="date" value={edit @date}/></label>
      // The browser's field may put the month first.
      <output>
        if @date is some(date) { {locale.date(date, :long)} }
      </output>
    </div>
    if @problem is some(problem) {
      <p class="alert danger" role="alert">{problem}</p>
    } else if @date is some(date) {
      <Deliveries date={date}/>
    }
    <footer>
      <button on.click={on.close()}>"Cancel"</button>
      <button
        class="primary"
        disabled={@problem is not none}
        on.click={if desk.start_round(@date else return) { on.close() }}
      >
        "Start the round"
      </button>
    </footer>
  </dialog.Dialog>
}

fn problem_with(date: Date?, sheet: Sheet) -> Text? {
  day = date else return reason(:undated_round, sheet)
  _ = next_round(sheet, day) catch found { return reason(:of_round(found), sheet) }
  none
}

view Deliveries(date: Date) {
  live lists = loading_lists(desk.shares)
  live stops = stops_delivered(@lists, date)

  for list in lists_overdue(@lists, date) key list.boat.id {
    <p class="alert warning">
      <Icon name={icons.triangle_alert}/>
      "{desk.current.label_of(list.boat)} has a stop due by then, but isn't marked as left, so it will deliver nothing."
    </p>
  }
  if @stops.is_empty() {
    <p>"No stop will count as delivered."</p>
  } else {
    <h3>"{@stops.size.with_noun("stop", "stops")} will count as delivered"</h3>
    <ul class="list">
      for stop in @stops key stop.shelter.id {
        <li>
          <b>{stop.shelter.name}</b>
          <small>
            " {words.boat_for(stop.shelter, desk.current)}, {words.short_date(stop.date, desk.current)}, {words.kg(stop.weight)}"
          </small>
        </li>
      }
    </ul>
  }
}
