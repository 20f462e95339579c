// What the grid draws in a cell that isn't being edited.
import icons { Icon }
import locale
import ./cover_bar { CoverBar }
import ./desk
import ./grid_fields { Field }
import ./outlook { Forecast }
import ./words

pub view GridCell(forecast: Forecast, field: Field, has_left: Bool) {
  shelter = forecast.shelter

  match field {
    :name => <b>{shelter.name}</b>
    :people => <Known
      text={shelter.people.map(people => locale.number(people))}
      otherwise="unknown"
    />
    :day => <Known
      text={shelter.reachable_on.map(date => words.short_date(date, desk.current))}
      otherwise="no day"
    />
    :boat => {
      <Known text={desk.current.boat_name(shelter.boat_id)} otherwise="no boat"/>
      if has_left { <small class="left">" has left"</small> }
    }
    :stock(supply) => {
      "{words.kg_figure(shelter.stock.at(supply))}"
      if shelter.is_estimate.at(supply) { <small class="estimate">" estimate"</small> }
    }
    :send(supply) => {
      seen = forecast.outlooks.at(supply)
      <span class="packs {supply.name}" class.typed={seen.is_typed} class.nothing={seen.packs == 0}>
        if seen.is_typed {
          <Icon name={icons.pin}/> <span class="sr-only">"typed "</span>
        }
        "{seen.packs}"
      </span>
      if shelter.is_aboard() { <small class="left">" aboard"</small> }
    }
    :cover(supply) => <CoverBar
      seen={forecast.outlooks.at(supply)}
      target_days={desk.current.target_days}
      supply={supply}
    />
  }
}

view Known(text: Text?, otherwise: Str) {
  if text is some(known) { {known} } else { <span class="badge warning">{otherwise}</span> }
}
