// What's missing before the boats come and short after they've gone, as a page to send to whoever
// can supply it.
import locale
import ./attention_list { AttentionList }
import ./desk
import ./outlook {
  Forecast, Outlook, before_the_boat, packs_missing, packs_short, shortfalls, weight_short,
}
import ./paper { Paper, PrintBar, ShelterLabel, TotalledTable, heading, pack_heading }
import ./supplies { Supply }
import ./words

pub view ShortfallPage() {
  live waiting = before_the_boat(desk.forecasts)
  live short = shortfalls(desk.forecasts)
  live period = desk.current.target_days.with_noun("day", "days")

  <PrintBar
    hint="In each table, the shelter that runs out soonest comes first."
    button="Print shortfalls"
  />
  <Paper title="Remaining shortfalls">
    if not @waiting.is_empty() {
      <p class="summary">
        "Until a boat comes, {@waiting.size.with_noun("shelter is", "shelters are")} missing "
        <b>{all_missing(@waiting)}</b>
        "."
      </p>
    }
    if desk.current.shelters.is_empty() {
      <p class="summary">"There are no shelters on this sheet yet."</p>
    } else if @short.is_empty() {
      <p class="summary">"After this delivery, no shelter needs more packs to last {@period}."</p>
    } else {
      <p class="summary">
        "To last {@period}, {@short.size.with_noun("shelter needs", "shelters need")} another "
        <b>{words.kg(weight_short(@short, desk.current))}</b>
        " after this delivery."
      </p>
    }
    if not @waiting.is_empty() { <MissingTable waiting={@waiting}/> }
    if not @short.is_empty() { <ShortfallTable short={@short}/> }
    if not desk.notices.is_empty() { <AttentionList/> }
  </Paper>
}

fn all_missing(waiting: [Forecast]) -> Text {
  lacking = Supply.all.filter(supply => packs_missing(waiting, supply) > 0)
  locale.list(lacking.map(supply => words.packs_of(packs_missing(waiting, supply), supply)))
}

view MissingTable(waiting: [Forecast]) {
  <section class="missing">
    <SupplyTable title="Before the boat comes" forecasts={waiting}>
      view lack(seen, supply) {
        if seen.missing > 0 {
          <div>
            <b>"{words.packs(seen.missing, supply)} missing"</b>
            <small>" runs out {words.when(seen.before, desk.current)}, "</small>
            <small>"{words.gap_days(seen.gap)} days without"</small>
          </div>
        } else {
          "–"
        }
      }
      view sum(supply) {
        "{words.packs(packs_missing(waiting, supply), supply)} missing"
      }
    </SupplyTable>
  </section>
}

view ShortfallTable(short: [Forecast]) {
  <section class="shortfalls">
    <SupplyTable title="Short after this delivery" forecasts={short}>
      view lack(seen, supply) {
        if seen.shortfall is some(shortfall) {
          <div>
            <b>{words.packs(shortfall.packs, supply)}</b>
            <small>" runs out {words.when(seen.after, desk.current)}, "</small>
            <small>{shortfall.cause.words}</small>
          </div>
        } else {
          "–"
        }
      }
      view sum(supply) { {words.packs(packs_short(short, supply), supply)} }
    </SupplyTable>
  </section>
}

// A row for each shelter, and a column for each supply.
view SupplyTable(
  title: Str,
  forecasts: [Forecast],
  lack: view(Outlook, Supply),
  sum: view(Supply),
) {
  live columns = [heading("shelter", "Shelter")]
    + Supply.all.map(supply => heading(supply.name, pack_heading(supply, desk.current)))

  <header class="section-head"><h2>{title}</h2></header>
  <TotalledTable label={title} columns={@columns} count={forecasts.size}>
    view entry(at, field) {
      forecast = forecasts.get(at) else return
      if Supply.from_name(field) is some(supply) {
        lack(forecast.outlooks.at(supply), supply)
      } else {
        <ShelterLabel shelter={forecast.shelter}/>
      }
    }
    view total(field) {
      if Supply.from_name(field) is some(supply) { sum(supply) }
    }
  </TotalledTable>
}
