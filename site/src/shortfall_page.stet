// What's still missing after the boats have gone, as a page to send to whoever can supply it.
import ./attention_list { AttentionList }
import ./desk
import ./outlook { Forecast, packs_short, shortfalls, weight_short }
import ./paper { Paper, PrintBar, ShelterLabel, TotalledTable, heading, pack_heading }
import ./supplies { Supply }
import ./words

pub view ShortfallPage() {
  live short = shortfalls(desk.forecasts)
  live period = desk.current.target_days.with_noun("day", "days")

  <PrintBar
    hint="The shelter that runs out soonest after this delivery comes first."
    button="Print shortfalls"
  />
  <Paper title="Remaining shortfalls">
    if desk.current.shelters.is_empty() {
      <p class="summary">"There are no shelters on this sheet yet."</p>
    } else if @short.is_empty() {
      <p class="summary">"After this delivery, no shelter needs more packs to last {@period}."</p>
    } else {
      <p class="summary">
        "To last {@period}, {@short.size.with_noun("shelter needs", "shelters need")} another "
        <b>{words.kg(weight_short(@short, desk.current))}</b>
        " after this delivery."
      </p>
      <ShortfallTable short={@short}/>
    }
    if not desk.notices.is_empty() { <AttentionList/> }
  </Paper>
}

view ShortfallTable(short: [Forecast]) {
  live columns = [heading("shelter", "Shelter")]
    + Supply.all.map(supply => heading(supply.name, pack_heading(supply, desk.current)))

  <TotalledTable label="Shortfalls by shelter" columns={@columns} count={short.size}>
    view entry(at, field) {
      if short.get(at) is some(forecast) { <ShortfallCell forecast={forecast} field={field}/> }
    }
    view total(field) {
      if Supply.from_name(field) is some(supply) {
        {words.packs(packs_short(short, supply), supply)}
      }
    }
  </TotalledTable>
}

view ShortfallCell(forecast: Forecast, field: Str) {
  if Supply.from_name(field) is some(supply) {
    seen = forecast.outlooks.at(supply)
    if seen.shortfall is some(missing) {
      <div>
        <b>{words.packs(missing.packs, supply)}</b>
        <small>" runs out {words.when(seen.after, desk.current)}, "</small>
        <small>{missing.cause.words}</small>
      </div>
    } else {
      "–"
    }
  } else {
    <ShelterLabel shelter={forecast.shelter}/>
  }
}
