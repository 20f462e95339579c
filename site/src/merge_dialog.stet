// Asks which shelter a closing one goes into, and says what that shelter will then have.
import icons { Icon }
import locale
import widgets/dialog
import ./desk
import ./merge { check_can_close, joined }
import ./refusals { reason }
import ./sheet { Sheet, Shelter }
import ./supplies { Supply }
import ./warehouse { SupplyName }
import ./words

// `on.merge` has the id of the shelter that stayed.
pub view MergeDialog(closing: Shelter, on.merge: Int, on.close) {
  // This is the whole shelter, so that she never merges into one that she hasn't seen.
  var picked: Shelter? = none
  live others = desk.current.shelters.filter(shelter => shelter.id != closing.id)
  live labels = words.shelter_labels(desk.current)
  live problem = problem_with(closing, @picked, desk.current)
  live together: Shelter? = some(joined(desk.current, closing, try @picked)) catch _ { none }

  fn confirm() {
    staying = copy (@picked else return)
    if desk.merge_shelters(closing, staying) { on.merge(staying.id) }
  }

  <dialog.Dialog class="merge" aria-label="Merge {closing.name}" on.close={on.close()}>
    <h2>"Merge {closing.name}"</h2>
    <p class="muted">
      "Its people and stock go to the shelter that you pick, and its row goes. Undo takes it all back."
    </p>
    <label>
      "Shelter that stays"
      <select
        value={if @picked is some(seen) and @others.has(seen) { "{seen.id}" } else { "" }}
        on.change={@picked = @others.first_where(shelter => "{shelter.id}" == value)}
      >
        <option value="">"Pick a shelter"</option>
        for shelter in @others {
          label = @labels.get(shelter.id) else panic("every shelter has a label")
          <option value="{shelter.id}">{label}</option>
        }
      </select>
    </label>
    if @problem is some(problem) { <p class="alert danger" role="alert">{problem}</p> }
    <div aria-live="polite">
      if @together is some(shelter) { <Totals shelter={shelter}/> }
    </div>
    if @problem is none and words.typed_that_goes(closing) is some(warning) {
      <p class="alert warning"><Icon name={icons.pin_off}/>{warning}</p>
    }
    <footer>
      <button on.click={on.close()}>"Cancel"</button>
      <button class="primary" disabled={@together is none} on.click={confirm()}>"Merge"</button>
    </footer>
  </dialog.Dialog>
}

fn problem_with(closing: Shelter, picked: Shelter?, sheet: Sheet) -> Text? {
  {
    check_can_close(closing, sheet)
    _ = joined(sheet, closing, try picked)
  } catch found {
    return reason(:of_merge(found), sheet)
  }

  none
}

view Totals(shelter: Shelter) {
  <h3>"{shelter.name} will have"</h3>
  <dl>
    <div>
      <dt>"People"</dt>
      <dd>{shelter.people.map(people => locale.number(people)) else "unknown"}</dd>
    </div>
    for supply in Supply.all {
      <div>
        <dt><SupplyName supply={supply}/></dt>
        <dd>
          if shelter.is_estimate.at(supply) { <small class="estimate">"estimate "</small> }
          {words.kg(shelter.stock.at(supply))}
        </dd>
      </div>
    }
  </dl>
}
