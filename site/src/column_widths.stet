// How wide the grid's columns have to be, in pixels, for no figure to be cut. Only the rows in view
// are drawn, so the browser can't work that out. At their narrowest, they fit a small laptop.
import ./outlook { Forecast }
import ./sheet { BoatLabel }
import ./supplies { Supply }
import ./words

// These follow style.css.
const padding = 14
const bold_digit = 9
const pin = 24
const arrow = 22

fn width_of(text: Str) -> Int {
  8 * text.char_count() - 4 * text.bytes.count(c => c is '.' | ',' | ' ')
}

fn to_hold(contents: [Int], least: Int) -> Int { max(least, padding + (contents.max() else 0)) }

pub fn for_boats(fleet: [BoatLabel]) -> Int {
  min(240, to_hold(fleet.map(boat => width_of(boat.text)), 90))
}

pub fn for_stock(forecasts: [Forecast], supply: Supply) -> Int {
  to_hold(forecasts.map(row => width_of(words.kg_figure(row.shelter.stock.at(supply)))), 54)
}

pub fn for_packs(forecasts: [Forecast], supply: Supply) -> Int {
  widths = forecasts
    .map(row => row.outlooks.at(supply))
    .map(seen => bold_digit * "{seen.packs}".size + (if seen.is_typed { pin } else { 0 }))
  to_hold(widths, 60)
}

pub fn for_cover(forecasts: [Forecast], supply: Supply) -> Int {
  widths = forecasts
    .map(row => row.outlooks.at(supply))
    .map(seen => width_of(words.days(seen.before)) + arrow + width_of(words.days(seen.after)))
  to_hold(widths, 94)
}
