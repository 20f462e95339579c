// The settings that every shelter's need depends on.
import locale
import time
import ./desk

pub view Assumptions() {
  <section class="assumptions" aria-label="Assumptions">
    <CountDate/>
    <label>
      "Days to cover"
      <input
        inputmode="numeric"
        value={desk.current.target_days}
        on.change={desk.change(sheet => sheet.target_days = value)}
      />
    </label>
    <label>
      "People to assume if unknown"
      <input
        inputmode="numeric"
        value={desk.current.stand_in}
        on.change={desk.change(sheet => sheet.stand_in = value)}
      />
    </label>
  </section>
}

view CountDate() {
  var draft: time.Date? = desk.current.counted_on

  task follow_sheet {
    restart on desk.current.counted_on

    @draft = desk.current.counted_on
  }

  // A date field reports each key, so the year 2027 arrives as 2, 20 and 202 first.
  fn keep() {
    if @draft is some(date) and date.year >= 1000 { desk.change(sheet => sheet.counted_on = date) }
  }

  <div class="count-date">
    <label>
      "Stock counted on"
      <input
        type="date"
        value={edit @draft}
        on.change={keep()}
        on.blur={@draft = desk.current.counted_on}
      />
    </label>
    // The browser's field may put the month first.
    <output>{locale.date(desk.current.counted_on, :long)}</output>
  </div>
}
