// The list of shelters that need attention.
import icons { Icon }
import locale
import ./attention { Concern }
import ./desk
import ./sheet { Sheet, Shelter }
import ./supplies { Supply }
import ./words

pub view AttentionList() {
  <section id="attention" tabindex="-1">
    <header class="section-head"><h2>"Needs attention"</h2></header>
    if desk.notices.is_empty() {
      <p class="empty">"No shelter lacks a count, a boat or a delivery in time."</p>
    }
    for notice in desk.notices key notice.shelter.id {
      <div class="concerns">
        <h3><Icon name={icons.triangle_alert}/>{notice.shelter.name}</h3>
        for i, concern in notice.concerns key i {
          <p>{sentence(concern, notice.shelter, desk.current)}</p>
        }
      </div>
    }
  </section>
}

pub view AttentionLink() {
  count = desk.notices.size

  if count > 0 {
    <a class="badge warning" href="#attention">
      <Icon name={icons.triangle_alert}/>"{count.with_noun("needs", "need")} attention"
    </a>
  }
}

fn sentence(concern: Concern, shelter: Shelter, sheet: Sheet) -> Text {
  match concern {
    :uncounted => "Population unknown. It's planned as {words.people(sheet.assumed_people)} until you type a count."
    :no_boat => "It has no boat, so nothing is sent."
    :no_day => "It has no delivery day, so nothing is sent."
    :day_passed => "Its delivery day is before the count, so it's planned for {words.short_date(sheet.counted_on, sheet)}."
    :too_late if sheet.has_left(shelter.boat_id) =>
      "It can't be reached within the days to cover, and its boat has left."
    :too_late => "It can't be reached within the days to cover, so it gets only what you type."
    :goes_without(gaps) => {
      parts = gaps.map(((supply, gap)) => "{words.gap_days(gap)} days without {supply.name}")
      "It goes {locale.list(parts)} before it can be reached."
    }
    :packs_for_nobody(sent) => {
      parts = Supply.all
        .filter(supply => sent.at(supply) > 0)
        .map(supply => words.packs_of(sent.at(supply), supply))
      why = if shelter.is_aboard() { "aboard its boat" } else { "that you typed" }
      "It has 0 people, but is still sent the {locale.list(parts)} {why}."
    }
  }
}
