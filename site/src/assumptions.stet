// The settings that every shelter's need depends on.
import icons { Icon }
import locale
import time
import ./calendar_day
import ./desk
import ./words

pub view Assumptions() {
  <section class="assumptions" aria-label="Assumptions">
    <CountDate/>
    <label>
      "Days to cover"
      <input
        inputmode="numeric"
        value={desk.current.target_days}
        on.change={desk.change_keeping_shelters(sheet => sheet.target_days = value)}
      />
    </label>
    <label>
      "People to assume if unknown"
      <input
        inputmode="numeric"
        value={desk.current.assumed_people}
        on.change={desk.change_keeping_shelters(sheet => sheet.assumed_people = value)}
      />
    </label>
    // It comes last, so that it moves no field from under the click that ends a typed count.
    <CountAge/>
  </section>
}

pub view CountAge() {
  if words.count_age(desk.current, calendar_day.today) is some(age) {
    <b class="badge warning count-age"><Icon name={icons.calendar_clock}/>{age}</b>
  }
}

view CountDate() {
  var draft: time.Date? = desk.current.counted_on

  // A date field reports each key, so the 30th arrives as the 3rd first. What's typed is kept at
  // Enter or on leaving, and a day that's picked from the calendar is kept at once.
  var is_typing = false

  task follow_sheet {
    restart on desk.current.counted_on

    @draft = desk.current.counted_on
  }

  fn keep() {
    @is_typing = false
    if @draft == desk.current.counted_on { return }
    if @draft is some(date) and date.year >= 1000 {
      desk.change_keeping_shelters(sheet => sheet.counted_on = date)
    } else {
      desk.refuse(:undated_count)
      @draft = desk.current.counted_on
    }
  }

  <div class="count-date">
    <label>
      "Stock counted on"
      <input
        type="date"
        value={edit @draft}
        on.keydown={if event.key == "Enter" { keep() } else { @is_typing = true }}
        on.pointerdown={@is_typing = false}
        on.change={if not @is_typing { keep() }}
        on.blur={keep()}
      />
    </label>
    // The browser's field may put the month first.
    <output>{locale.date(desk.current.counted_on, :long)}</output>
  </div>
}
