// The loading lists, with a page for each boat's crew.
import icons { Icon }
import ./calendar_day
import ./desk
import ./fleet { HasLeft }
import ./loading { LoadingList, Stop, loading_lists }
import ./paper { Paper, PrintBar, ShelterLabel, TotalledTable, heading, pack_heading }
import ./supplies { Supply }
import ./words

pub view LoadingPage() {
  live lists = loading_lists(desk.shares)

  if @lists.is_empty() {
    <p class="empty">
      "There's nothing to load. A shelter gets packs once it has a boat and a delivery day, and the warehouse has stock."
    </p>
  } else {
    <PrintBar hint="Each boat's list is printed on its own page." button="Print loading lists"/>
    for list in @lists key list.boat.id {
      <BoatPaper list={list} name={desk.current.label_of(list.boat)}/>
    }
  }
}

view BoatPaper(list: LoadingList, name: Str) {
  // A long list runs on to more sheets of paper, where only these headings are repeated.
  live columns = [heading("shelter", "Stops of {name}"), heading("day", "Day")]
    + Supply.all.map(
      supply => heading(supply.name, pack_heading(supply, desk.current), is_number: true)
    )
    + [heading("weight", "Weight", is_number: true), heading("signature", "Received by")]

  live has_left = desk.current.has_left(list.boat.id)
  live step = if @has_left { "Not left after all" } else { "Mark as left" }

  // The second click of a double click would take the first one back.
  fn mark_or_unmark(click_count: Int) {
    if click_count > 1 { return }
    if @has_left { desk.unmark(list.boat.id) } else { desk.mark_as_left(list.boat.id) }
  }

  <Paper title="Loading list: {name}">
    <div class="departure">
      <p class="summary">
        if @has_left {
          <HasLeft/>" with " <b>{words.kg(list.weight)}</b> " aboard"
        } else {
          "Load " <b>{words.kg(list.weight)}</b>
        }
        ". The limit is {words.kg(list.boat.limit)}."
      </p>
      <button aria-label="{@step}: {name}" on.click={mark_or_unmark(event.click_count)}>
        <Icon name={if @has_left { icons.undo_2 } else { icons.ship }}/>{@step}
      </button>
    </div>
    <TotalledTable label="Stops of {name}" columns={@columns} count={list.stops.size}>
      view entry(at, field) {
        if list.stops.get(at) is some(stop) { <StopCell stop={stop} field={field}/> }
      }
      view total(field) {
        if Supply.from_name(field) is some(supply) {
          {words.packs(list.packs(supply), supply)}
        } else if field == "weight" {
          {words.kg(list.weight)}
        }
      }
    </TotalledTable>
    <footer><span>"Loaded by"</span><span>"Skipper"</span><span>"Time of leaving"</span></footer>
  </Paper>
}

view StopCell(stop: Stop, field: Str) {
  match (field, Supply.from_name(field)) {
    (_, some(supply)) => if stop.packs.at(supply) > 0 {
      <span class="tick">"{stop.packs.at(supply)}"</span>
    } else {
      "–"
    }
    ("shelter", _) => {
      <ShelterLabel shelter={stop.shelter}/>
      if stop.shelter.people == 0 {
        step = if stop.shelter.is_aboard() { "unloading" } else { "loading" }
        <Caution>"Nobody is here. Check before {step}."</Caution>
      }
    }
    ("day", _) => {
      <span>{words.short_date(stop.date, desk.current)}</span>
      if stop.date < calendar_day.today { <Caution>"Passed"</Caution> }
    }
    ("weight", _) => <span>{words.kg(stop.weight)}</span>
    else => <span class="signature"></span>
  }
}

view Caution(children: view()) {
  <p class="caution"><Icon name={icons.triangle_alert}/>children()</p>
}
