// The working behind the grid's current row.
import icons { Icon }
import widgets/dialog
import ./cover { forever }
import ./desk
import ./outlook { Forecast, Outlook }
import ./sheet { Sheet, Shelter }
import ./supplies { Supply }
import ./warehouse { SupplyName }
import ./words

pub view ShelterDetail(forecast: Forecast, on.merge) {
  shelter = forecast.shelter

  <aside class="detail" aria-label="The selected shelter">
    <div>
      <h3>{shelter.name}</h3>
      <p>{words.population(shelter, desk.current)}</p>
      <div class="row">
        <button class="link" on.click={remove(shelter)}>
          <Icon name={icons.trash_2}/>"Remove shelter"
        </button>
        if desk.current.shelters.size > 1 {
          <button class="link" on.click={on.merge()}>
            <Icon name={icons.merge}/>"Merge into…"
          </button>
        }
      </div>
    </div>
    for supply in Supply.all {
      seen = forecast.outlooks.at(supply)
      <div>
        <h4><SupplyName supply={supply}/></h4>
        <p>{story(seen, supply, shelter, desk.current)}</p>
        if seen.shortfall is some(short) {
          <p class="danger">"{words.packs(short.packs, supply)} short: {short.cause.words}."</p>
        }
      </div>
    }
  </aside>
}

// This asks first, since the next shelter takes the same place, where a second click would hit it.
action remove(shelter: Shelter) {
  skip if running

  if shelter.is_aboard() {
    desk.refuse(:of_edit(:removed_stop(shelter)))
  } else if await dialog.confirm("Remove {shelter.name}?", accept: "Remove", is_destructive: true) {
    desk.remove_shelter(shelter)
  }
}

fn story(seen: Outlook, supply: Supply, shelter: Shelter, sheet: Sheet) -> Text {
  if seen.before == forever { return "None is used here." }
  opening = "Runs out {words.when(seen.before, sheet)}."
  if seen.packs == 0 { return opening }
  if sheet.is_reached_too_late(shelter) {
    return "{opening} The delivery comes after the days to cover."
  }

  gap = if seen.gap > 0 { ", after {words.gap_days(seen.gap)} days without" } else { "" }
  "{opening} With {words.packs(seen.packs, supply)}, {words.when(seen.after, sheet)}{gap}."
}
