// The sheet that's open, which is kept in the browser. Every edit to it goes through
// `put_any_sheet`.
import router
import storage
import time { Date }
import extra/data_table/grid
import extra/undo { History }
import widgets/toasts
import ./attention
import ./calendar_day { read_today }
import ./cargo { keeps_cargo, tampering_in }
import ./damaged_sheets
import ./departure { with_boat_marked, with_boat_unmarked }
import ./example { example_sheet }
import ./grid_rows { Row, write_edits }
import ./merge { merged }
import ./outlook
import ./plan { Plan, conflict_in }
import ./refusals { Refusal }
import ./round { next_round }
import ./sheet { Sheet, Shelter, keeps_shelters }
import ./sheet_file { read_sheet, write_sheet }
import ./sound_sheet { SoundSheet, if_sound }

pub const sheet_key = "ration-sheet"
pub const undo_steps = 200

var history = History<SoundSheet>.new(max_steps: undo_steps)
var first_sheet = SoundSheet(example_sheet(read_today()))

// A laptop in the field can lose power at any time, and the area :unsent survives that.
live saved = storage.slot(
  sheet_key,
  @first_sheet.sheet,
  from_text: read_sheet,
  to_text: write_sheet,
  area: :unsent,
  on.outside_change: @history.clear(),
)

// No proof says what the browser gives back, so that's checked here.
live checked = if_sound(@saved.value)
live sound: SoundSheet = @checked else @first_sheet

pub live current: Sheet = @sound.sheet
pub live is_unreadable = @saved.is_unreadable or @checked is none
pub live shares = @sound.plan()
pub live forecasts = outlook.forecasts(@shares)
pub live notices = attention.notices(@shares)
pub live can_undo = @history.can_undo()
pub live can_redo = @history.can_redo()

task guard_unsaved_edits {
  run while @saved.has_failed

  await router.ask_before_leaving("This sheet isn't saved. Leave without downloading it?")
}

pub fn refuse(refusal: Refusal) { warn("Not changed. {refusals.reason(refusal, @current)}") }

pub fn warn(sentence: Str) { toasts.show(sentence, kind: :error, duration: 10s) }

// A tab that has slept may not have heard what another saved. If there's news, Undo and Redo go.
fn read_again() { @saved.read_again() }

fn save(next: SoundSheet) {
  if @is_unreadable { damaged_sheets.look_again() }
  @saved.set(next.sheet)
}

// Returns false, and tells the person why, if the sheet's typed allocations couldn't be kept.
fn put_any_sheet(next: Sheet) -> ignorable Bool {
  claim result == plan.has_a_plan(next)
  claim before save(kept) { kept.sheet == next }

  if conflict_in(next) is some(conflict) {
    refuse(:of_plan(conflict, next))
    return false
  }

  if next != @current {
    @history.record(@sound)
    save(SoundSheet(next))
  }

  true
}

fn put_keeping_cargo(next: Sheet) -> ignorable Bool {
  proved require keeps_cargo(@current, next)

  put_any_sheet(next)
}

// An edit that would change what's aboard is refused.
fn change_keeping_cargo(make_change: fn(edit Sheet)) -> ignorable Bool {
  read_again()
  var next = copy @current
  make_change(edit next)
  if tampering_in(@current, next) is some(tampering) {
    refuse(:of_edit(tampering))
    return false
  }

  put_keeping_cargo(next)
}

// Each caller has to prove that it leaves the shelters and their typed allocations alone. Only the
// functions below this one may change them.
pub fn change_keeping_shelters(make_change: fn(edit Sheet)) -> ignorable Bool {
  change_keeping_cargo(next => {
    before = copy next
    make_change(edit next)
    must_keep_shelters(before, next)
  })
}

fn must_keep_shelters(before: Sheet, after: Sheet) {
  proved require keeps_shelters(before, after)
}

pub fn write_cells(edits: [grid.Edit<Row>]) -> Bool {
  change_keeping_cargo(sheet => write_edits(edit sheet, edits))
}

pub fn remove_shelter(shelter: Shelter) {
  change_keeping_cargo(sheet => if sheet.shelters.has(shelter) {
    sheet.remove_shelter(shelter)
  } else {
    refuse(:stale_shelter(shelter))
  })
}

pub fn merge_shelters(closing: Shelter, staying: Shelter) -> Bool {
  read_again()
  next = merged(@current, closing, staying) catch found {
    refuse(:of_merge(found))
    return false
  }

  put_keeping_cargo(next)
}

pub fn clear_typed() { change_keeping_cargo(sheet => sheet.clear_typed()) }

// For a step that she takes on what the page shows, and might not take on another tab's sheet.
fn is_as_shown() -> Bool {
  shown = copy @current
  read_again()
  if @current != shown { refuse(:stale_sheet) }
  @current == shown
}

pub fn mark_as_left(boat_id: Int) {
  if is_as_shown() { put_any_sheet(with_boat_marked(@shares, boat_id)) }
}

pub fn unmark(boat_id: Int) {
  if not is_as_shown() { return }
  next = with_boat_unmarked(@shares, boat_id) catch found { return refuse(:of_unmark(found)) }
  put_any_sheet(next)
}

pub fn start_round(date: Date) -> Bool {
  if not is_as_shown() { return false }
  next = next_round(@current, date) catch found {
    refuse(:of_round(found))
    return false
  }

  put_any_sheet(next)
}

pub fn replace_sheet(next: Sheet) {
  read_again()
  put_any_sheet(next)
}

pub fn step_back() {
  read_again()
  var shown = copy @sound
  if @history.undo(edit shown) { save(shown) }
}

pub fn step_forward() {
  read_again()
  var shown = copy @sound
  if @history.redo(edit shown) { save(shown) }
}
