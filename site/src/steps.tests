// Steps and readings that the page tests share.
import test_tabs { BrowserTab, TestFile, css, open_blank_tab }
import ./fixtures { small_sheet }
import ./sheet { Sheet }
import ./sheet_file { read_sheet, write_sheet }
import ./supplies { Supply }

// This isn't taken from the desk, so that a change there, which would lose her sheet, is noticed.
pub const storage_key = "ration-sheet"

// Saves as another tab would. One that isn't heard is as if this tab had slept.
pub fn store_text(tab: BrowserTab, text: Str, is_heard: Bool = true) {
  tab.store(:unsent, storage_key, text, is_heard: is_heard)
}

pub fn store_sheet(tab: BrowserTab, sheet: Sheet, is_heard: Bool = true) {
  store_text(tab, write_sheet(sheet), is_heard: is_heard)
}

// A test's today is 1 March 2027, so that's when the example was counted.
pub fn open_example(language: Str) -> BrowserTab {
  tab = open_blank_tab()
  tab.set_language(language)
  tab.visit("/")
  tab
}

pub fn open_with(sheet: Sheet, language: Str = "en-US") -> BrowserTab {
  tab = open_example(language)
  store_sheet(tab, sheet)
  tab.reload()
  tab
}

pub fn open_with_touch(width: Int) -> BrowserTab {
  tab = open_blank_tab()
  tab.add_touch_screen()
  tab.resize(width, 844)
  tab.visit("/")
  tab
}

pub fn open_small() -> BrowserTab { open_with(small_sheet()) }

pub fn enter(tab: BrowserTab, field: Str, text: Str) {
  tab.type(field, text)
  tab.press("enter")
}

pub type Heading =
  | name
  | people
  | delivery
  | boat
  | maize_stock
  | maize_send
  | maize_cover
  | beans_stock
  | beans_send
  | beans_cover
  | oil_stock
  | oil_send
  | oil_cover
  | soap_stock
  | soap_send
  | soap_cover

// Rows count from 0.
pub fn cell(row: Int, heading: Heading) -> Text {
  css(".rations tr[aria-rowindex='{row + 2}'] td:nth-child({Int(heading) + 1})")
}

// This matches only if the cursor is on that cell.
pub fn current_cell(row: Int, heading: Heading) -> Text {
  css(".rations tr[aria-rowindex='{row + 2}'] td.is-current:nth-child({Int(heading) + 1})")
}

pub fn editor() -> Text { css(".rations td input") }

pub fn cells_under(tab: BrowserTab, heading: Heading) -> List<Text> {
  tab.texts(css(".rations tr[aria-rowindex] td:nth-child({Int(heading) + 1})"))
}

// The same, without the words that say where a figure came from.
pub fn figures_under(tab: BrowserTab, heading: Heading) -> List<Text> {
  cells_under(tab, heading)
    .map(text => text.replace("typed ", "").replace(" aboard", "").replace(" estimate", ""))
}

pub fn header(heading: Heading) -> Text { css(".rations th:nth-child({Int(heading) + 1})") }
pub fn sort_button(heading: Heading) -> Text { "{header(heading)} button" }

pub fn sort_by(tab: BrowserTab, heading: Heading, is_descending: Bool = false) {
  tab.click(sort_button(heading))
  if is_descending { tab.click(sort_button(heading)) }
}

// As a hand does, this holds the button while the page is drawn, and slips by a pixel.
pub fn click_slowly(tab: BrowserTab, target: Str) {
  tab.hover(target)
  (page, box) = (tab.bounding_box(css("html")), tab.bounding_box(target))
  tab.pointer_down()
  tab.point_at(
    css("html"),
    box.x - page.x + box.width / 2.0 + 1.0,
    box.y - page.y + box.height / 2.0,
  )
  tab.pointer_up()
}

// A test's taps never count as a pair, so this adds the event that a pair ends with.
pub fn double_tap(tab: BrowserTab, target: Str) {
  tab.tap(target)
  tab.tap(target)
  tab.fire_event(target, "dblclick")
}

pub fn swipe_from(tab: BrowserTab, target: Str) {
  tab.finger_down(target, 20.0, 20.0)
  tab.finger_move(target, 20.0, -40.0)
  tab.finger_up()
}

pub fn overtype(tab: BrowserTab, row: Int, heading: Heading, text: Str) {
  tab.double_click(cell(row, heading))
  tab.type(editor(), text)
  tab.press("enter")
}

pub fn clear(tab: BrowserTab, row: Int, heading: Heading) {
  tab.click(cell(row, heading))
  tab.press("delete")
}

pub fn paste_at(tab: BrowserTab, row: Int, heading: Heading, text: Str) {
  tab.click(cell(row, heading))
  tab.paste(css("[role=grid]"), text)
}

pub fn warehouse(tab: BrowserTab) -> Text {
  Supply.all.map(supply => tab.value("{supply.label} in the warehouse")).join(", ")
}

// Clicks a button on a boat's loading list, and goes back to the ration sheet.
fn click_on_list(tab: BrowserTab, button: Str) {
  for target in ["Loading lists", button, "Ration sheet"] { tab.click(target) }
}

pub fn mark(tab: BrowserTab, boat: Str) { click_on_list(tab, "Mark as left: {boat}") }
pub fn unmark(tab: BrowserTab, boat: Str) { click_on_list(tab, "Not left after all: {boat}") }

// This and `choose_file` stop at the question, if there is one.
pub fn ask_for_new(tab: BrowserTab, choice: Str) {
  tab.click("New")
  tab.click(choice)
}

pub fn replace_with(tab: BrowserTab, choice: Str) {
  ask_for_new(tab, choice)
  tab.click("Replace")
}

pub fn choose_file(tab: BrowserTab, contents: [u8]) {
  tab.add_file("rations.json", "application/json", contents)
  tab.type("Open", "rations.json")
}

pub fn replace_with_file(tab: BrowserTab, contents: [u8]) {
  choose_file(tab, contents)
  tab.click("Replace")
}

fn download(tab: BrowserTab, choice: Str) -> TestFile {
  tab.click("Download")
  tab.click(choice)
  tab.downloads().last() else panic("nothing was downloaded")
}

pub fn download_sheet(tab: BrowserTab) -> TestFile {
  download(tab, "The sheet, to open here again")
}

pub fn download_csv(tab: BrowserTab) -> TestFile {
  download(tab, "The allocations, for a spreadsheet")
}

pub fn ask_for_round(tab: BrowserTab, date: Str) {
  tab.click("Next round")
  tab.type("Date of the round", date)
}

pub fn start_round(tab: BrowserTab, date: Str) {
  ask_for_round(tab, date)
  tab.click("Start the round")
}

// The toast is dismissed, so that it covers nothing and the next is read alone.
pub fn take_refusal(tab: BrowserTab) -> Text {
  text = tab.texts(css(".toast")).join("|")
  tab.click("Dismiss")
  text.trim_suffix(" ×")
}

pub fn saved_sheet(tab: BrowserTab) -> Sheet {
  text = tab.stored(:unsent, storage_key) else panic("nothing has been saved")
  read_sheet(text) else panic("the saved sheet can't be read")
}

// Types on the current cell a key at a time, as one does along a row, with no editor opened first.
pub fn press_keys(tab: BrowserTab, text: Str) {
  for key in text.chars {
    tab.press(if key == ' ' { "space" } else { "{key}" })
  }
}

pub fn press_each(tab: BrowserTab, keys: [Str]) {
  for key in keys { tab.press(key) }
}
