// The sheet that's open, which is kept in the browser. Every edit to it goes through `put`.
import locale
import storage
import time { Date }
import extra/undo { History }
import widgets/toasts
import ./attention
import ./example { example_sheet }
import ./outlook
import ./plan { Plan, conflict_in }
import ./sheet { Sheet }
import ./sheet_file { read_sheet, write_sheet }
import ./sound_sheet { SoundSheet, if_sound }
import ./words

var history = History<SoundSheet>.new(max_steps: 200)
var first_sheet = SoundSheet(example_sheet(today()))

// A laptop in the field can lose power at any time, and the area :unsent survives that.
live saved = storage.slot(
  "ration-sheet",
  @first_sheet.sheet,
  from_text: read_sheet,
  to_text: write_sheet,
  area: :unsent,
  on.outside_change: @history.clear(),
)

// No proof says what the browser gives back, so that's checked here.
live checked = if_sound(@saved.value)
live sound: SoundSheet = @checked else @first_sheet

pub live current: Sheet = @sound.sheet
pub live is_unreadable = @saved.is_unreadable or @checked is none
pub live shares = @sound.plan()
pub live forecasts = outlook.forecasts(@shares)
pub live notices = attention.notices(@shares)
pub live can_undo = @history.can_undo()
pub live can_redo = @history.can_redo()

pub fn today() -> Date { locale.local_date(Clock.now()) else time.date(Clock.now()) }

fn save(next: SoundSheet) { @saved.set(next.sheet) }

// Returns false, and tells the person why, if the sheet's typed allocations couldn't be kept.
pub fn put(next: Sheet) -> ignorable Bool {
  if conflict_in(next) is some(conflict) {
    toasts.show(words.refusal(conflict, next), kind: :error, duration: 10s)
    return false
  }

  if next != @current {
    @history.record(@sound)
    save(SoundSheet(next))
  }

  true
}

pub fn change(make_change: fn(edit Sheet)) -> ignorable Bool {
  @saved.read_again()
  var next = copy @current
  make_change(edit next)
  put(next)
}

pub fn step_back() {
  @saved.read_again()
  var shown = copy @sound
  if @history.undo(edit shown) { save(shown) }
}

pub fn step_forward() {
  @saved.read_again()
  var shown = copy @sound
  if @history.redo(edit shown) { save(shown) }
}
