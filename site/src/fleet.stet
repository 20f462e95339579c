// The boats, with their limits and how full they are.
import icons { Icon }
import ./desk
import ./sheet { Boat }
import ./supplies { Kg, Supply }
import ./words

pub view Fleet() {
  fn add() {
    desk.change_keeping_shelters(sheet => sheet.add_boat())
    if desk.current.boats.last() is some(boat) { Window.focus("boat-{boat.id}") }
  }

  <section class="fleet" tabindex="-1">
    <header class="section-head">
      <h2>"Boats"</h2>
      <button on.click={add()}><Icon name={icons.plus}/>"Add boat"</button>
    </header>
    if desk.current.boats.is_empty() {
      <p class="empty">"Nothing can be sent until there's a boat."</p>
    }
    for at, boat in desk.current.boats {
      <BoatRow at={at} boat={boat} label={desk.current.label_of(boat)}/>
    }
  </section>
}

view BoatRow(at: Size, boat: Boat, label: Str) {
  live load = desk.shares.load(at)

  <div class="boat card">
    <input
      id="boat-{boat.id}"
      aria-label="Name of {label}"
      value={boat.name}
      on.change={desk.change_keeping_shelters(
        sheet => sheet.change_boat(boat.id, it => it.name = value)
      )}
    />
    <span class="input">
      <span>"Limit"</span>
      <input
        aria-label="Limit of {label}"
        inputmode="decimal"
        value={boat.limit}
        on.change={desk.change_keeping_shelters(
          sheet => sheet.change_boat(boat.id, it => it.limit = value)
        )}
      />
      <span>"kg"</span>
    </span>
    <div class="load">
      if label != boat.name.trim() { <p>"Listed as {label}"</p> }
      if boat.limit == 0 {
        <p class="warning">"Type its weight limit."</p>
      } else {
        if desk.current.has_left(boat.id) {
          <p><HasLeft/>" with "<b>{words.kg(@load)}</b>" aboard"</p>
        } else {
          <p><b>{words.kg(@load)}</b>" to load, {words.kg(boat.limit - @load)} spare"</p>
        }
        <span class="timeline" aria-hidden="true">
          for supply in Supply.all {
            part = percent(desk.shares.load_of_supply(at, supply), boat.limit)
            <i class="delivered {supply.name}" style.width="{part}%"></i>
          }
        </span>
      }
    </div>
    <button
      class="ghost icon"
      aria-label="Remove {label}"
      on.click={desk.change_keeping_shelters(sheet => sheet.remove_boat(boat.id))}
    >
      <Icon name={icons.trash_2}/>
    </button>
  </div>
}

pub view HasLeft() {
  <span class="badge primary"><Icon name={icons.ship}/>"Has left"</span>
}

fn percent(part: Kg, whole: Kg) -> F64 { F64(part.units * 1000 / whole.units) / 10.0 }
