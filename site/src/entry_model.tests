// Entries are drawn for any cell, in any order of the rows, and ended in every way. A model has the
// sheet that she meant, and the shelter and column that she chose next. Cases that were worked out
// by hand go in entry_endings.tests.
import random
import test_tabs { BrowserTab, css, open_tab }
import ./example { example_sheet }
import ./fixtures { clinic, large_sheet, march }
import ./sheet { Sheet }
import ./supplies { Kg }
import ./steps {
  Heading, cell, cells_under, click_slowly, current_cell, double_tap, editor, open_with_touch,
  swipe_from, open_with, press_keys, saved_sheet, sort_by,
}

with test_tabs

// `shelter` is a place in the sheet, which no sort changes.
data Choice { shelter: Int, heading: Heading }

type Opening = typing | enter | f2 | double_click

type Session { tab: BrowserTab, meant: Sheet, sorted_by: Heading?, dice: random.Rng }

// The sheet's own order, and one by each kind of column that sorts.
const orders: List<Heading?> = [none, :name, :people, :delivery, :boat, :maize_cover]

fn Session.new(tab: BrowserTab, order: Int, is_descending: Bool) -> Session {
  dice = random.new(u32(order))
  if orders[order] is some(heading) { sort_by(tab, heading, is_descending: is_descending) }
  Session { tab, meant: example_sheet(march(1)), sorted_by: orders[order], dice }
}

// The shelters from the top of the grid down. It reads their names, so none may be being edited.
fn Session.rows(self) -> List<Int> {
  cells_under(@tab, :name).map(name => {
    @meant.shelters.find_where(shelter => shelter.name == name) else panic("{name} wasn't typed")
  })
}

fn Session.row_of(self, choice: Choice) -> Int {
  @rows().find(choice.shelter) else panic("every shelter has a row")
}

// Half are in the column that decides the order, so that saving them moves the rows.
fn Session.choose(edit self, headings: [Heading]) -> Choice {
  deciding = if @sorted_by == Heading.maize_cover { some(Heading.maize_stock) } else { @sorted_by }
  shelter = @dice.below(@meant.shelters.size)
  if deciding is some(heading) and headings.has(heading) and @dice.below(2) == 0 {
    return Choice { shelter, heading }
  }

  Choice { shelter, heading: headings[@dice.below(headings.size)] }
}

// Draws something to type in a cell, and puts it in the model.
fn Session.draw_text(edit self, choice: Choice) -> Text {
  figure = 1 + @dice.below(999)
  boat = copy @meant.boats[figure % @meant.boats.size]
  edit shelter = @meant.shelters[choice.shelter]
  match choice.heading {
    :name => {
      shelter.name = "{Char(u8(97 + figure % 26))}{choice.shelter}"
      shelter.name
    }
    :people => {
      shelter.people = figure
      "{figure}"
    }
    :delivery => {
      shelter.reachable_on = march(1 + figure % 9)
      "{1 + figure % 9}/3"
    }
    :boat => {
      shelter.boat_id = boat.id
      "{boat.name.first_bytes(1)}"
    }
    :maize_stock => {
      shelter.stock.maize = Kg.units(figure * 100)
      "{figure}"
    }
    :maize_send => {
      shelter.typed.maize = figure % 2
      "{figure % 2}"
    }
    else => panic("the other supplies' columns are like these")
  }
}

// This leaves the entry open.
fn Session.make_entry(edit self, choice: Choice, opening: Opening) {
  target = cell(@row_of(choice), choice.heading)
  if opening == :double_click { @tab.double_click(target) } else { @tab.click(target) }
  if opening == :enter { @tab.press("enter") }
  if opening == :f2 { @tab.press("F2") }
  text = @draw_text(choice)
  if opening == :typing { press_keys(@tab, text) } else { @tab.type(editor(), text) }
}

// She types wherever the cursor is, and means that cell.
fn Session.type_on(edit self, choice: Choice, ending: Str) {
  text = @draw_text(choice)
  press_keys(@tab, text)
  @tab.press(ending)
}

// Just what she meant is saved, and what she types next would go to that cell alone.
fn Session.check(self, next: Choice) {
  expect @tab.count(css(".toast")) == 0
  expect saved_sheet(@tab) == @meant
  expect @tab.count(current_cell(@row_of(next), next.heading)) == 1
  expect @tab.count(css(".rations td[aria-selected='true']")) == 1
  expect @tab.is_focused(css("[role=grid]"))
}

// A boat is picked from a list, which has keys of its own.
const typed_headings: List<Heading> = [:name, :people, :delivery, :maize_stock, :maize_send]

table Key    | name_to_press: Str | rows: Int | columns: Int {
  enter      | "enter"            | 1         | 0
  back_up    | "shift+enter"      | -1        | 0
  tab        | "tab"              | 0         | 1
  up         | "up"               | -1        | 0
  down       | "down"             | 1         | 0
  left       | "left"             | 0         | -1
  right      | "right"            | 0         | 1
  with_shift | "shift+down"       | 1         | 0
  page_up    | "pageup"           | -1        | 0
  page_down  | "pagedown"         | 1         | 0
}

// How many rows Page Down moves when no entry is open.
fn page_length(tab: BrowserTab) -> Int {
  tab.click(cell(0, :name))
  tab.press("pagedown")
  [1, 2, 3, 4, 5, 6].first_where(row => tab.count(current_cell(row, :name)) == 1)
    else panic("it moves")
}

test "a key that moves the cursor saves the entry, and goes to the cell that she saw that way" {
  set_time_limit(240s)
  order = each(0..orders.size)
  var session = Session(open_tab("/"), order, is_descending: order % 2 == 0)
  page = page_length(session.tab)
  for at, key in Key.all {
    opening = Opening.all[(order + at) % Opening.all.size]
    choice = session.choose(typed_headings)
    rows = session.rows()
    row = session.row_of(choice)
    session.make_entry(choice, opening)
    session.tab.press(key.name_to_press)

    var ending = key
    if key is :left | :right and opening != :typing {
      expect session.tab.is_focused(editor())
      ending = :enter
      session.tab.press("enter")
    }

    expect (key, session.tab.count(editor())) == (key, 0)
    stride = if key is :page_up | :page_down { page } else { 1 }
    session.check(Choice {
      shelter: rows[(row + stride * ending.rows).clamp(0, rows.size - 1)],
      heading: Heading.all[max(0, Int(choice.heading) + ending.columns)],
    })
  }
}

test "where a button puts the cursor on a shelter, what she types goes to that one" {
  set_time_limit(240s)
  var session = Session(open_tab("/"), each(0..orders.size), each(false, true))
  session.make_entry(session.choose(typed_headings), :typing)
  session.tab.click("Add shelter")
  session.meant.add_shelter()
  session.check(Choice { shelter: 7, heading: :name })
  session.type_on(Choice { shelter: 7, heading: :name }, "tab")
  session.type_on(Choice { shelter: 7, heading: :people }, "enter")
  session.check(Choice { shelter: 7, heading: :people })
  expect session.rows() == [0, 1, 2, 3, 4, 5, 6, 7]

  // A merge leaves the grid sorted, and moves the row that stays.
  sort_by(session.tab, :people)
  session.tab.click(cell(session.row_of(Choice { shelter: 7, heading: :name }), :name))
  session.tab.click("Merge into…")
  session.tab.type("Shelter that stays", session.meant.shelters[clinic].name)
  session.tab.click("Merge")
  session.meant = saved_sheet(session.tab)
  session.type_on(Choice { shelter: clinic, heading: :name }, "tab")
  session.check(Choice { shelter: clinic, heading: :people })
}

test "a shelter that's added far down a sorted grid is in sight, and takes what's typed" {
  set_time_limit(120s)
  var sheet = large_sheet()
  tab = open_with(sheet)
  sort_by(tab, :people)
  tab.click("Add shelter")
  expect tab.bounding_box(current_cell(120, :name)).overlaps(tab.bounding_box(css(".rations")))
  press_keys(tab, "Nova")
  tab.press("enter")
  sheet.add_shelter()
  sheet.shelters[120].name = "Nova"
  expect saved_sheet(tab) == sheet
}

type Press = click | slow_click | double_click

fn Session.press(self, press: Press, row: Int, next: Choice) {
  target = cell(row, next.heading)
  match press {
    :click => @tab.click(target)
    :slow_click => click_slowly(@tab, target)
    :double_click => @tab.double_click(target)
  }

  if press == :double_click {
    expect @tab.is_focused(editor())
    @tab.press("escape")
  }

  @check(next)
}

const editable_headings: List<Heading> = typed_headings + [:boat]

// The list of boats covers the cells near it, but not the names.
fn Session.choose_after(edit self, first: Choice) -> Choice {
  loop {
    next = @choose(if first.heading == :boat { [Heading.name] } else { editable_headings })
    if next != first { return next }
  }
}

test "a press on another cell saves the entry, and goes to the cell that she pressed" {
  set_time_limit(240s)
  order = each(0..orders.size)
  var session = Session(open_tab("/"), order, is_descending: order % 2 == 1)
  for at, press in Press.all[..] + Press.all {
    choice = session.choose(editable_headings)
    next = session.choose_after(choice)
    row = session.row_of(next)
    session.make_entry(choice, Opening.all[(order + at) % Opening.all.size])
    session.press(press, row, next)
  }
}

test "a press goes to its cell when it saves a field above the grid, which moves the rows" {
  set_time_limit(240s)
  var session = Session(open_tab("/"), order: 5, is_descending: false)
  for at, press in Press.all {
    rows = session.rows()
    sacks = if at % 2 == 0 { 0 } else { 110 }
    session.tab.type("Maize in the warehouse", "{sacks}")
    session.meant.terms.maize.warehouse = sacks
    session.press(press, 0, Choice { shelter: rows[0], heading: :people })
    expect session.rows()[0] != rows[0]
  }
}

test "a press goes to its cell when it saves a figure whose length moves the columns" {
  set_time_limit(240s)
  var session = Session(open_tab("/"), order: 0, is_descending: false)
  for at, press in Press.all {
    before = session.tab.bounding_box(cell(3, :maize_send))
    session.tab.click(cell(0, :maize_stock))
    press_keys(session.tab, if at % 2 == 0 { "999999.99" } else { "1" })
    session.meant.shelters[0].stock.maize = if at % 2 == 0 { 999_999.99 } else { 1 }
    session.press(press, 3, Choice { shelter: 3, heading: :maize_send })
    expect (session.tab.bounding_box(cell(3, :maize_send)).x - before.x).abs() > before.width / 2.0
  }
}

test "a tap or a swipe saves an entry in any column, and only a tap moves the cursor" {
  set_time_limit(240s)
  order = each(0..orders.size)
  var session = Session(open_with_touch(820), order, is_descending: order % 2 == 0)
  for at, heading in editable_headings {
    choice = session.choose([heading])
    next = session.choose_after(choice)
    target = cell(session.row_of(next), next.heading)
    double_tap(session.tab, cell(session.row_of(choice), heading))
    text = session.draw_text(choice)
    session.tab.type(editor(), text)
    is_swipe = (order + at) % 2 == 0
    if is_swipe { swipe_from(session.tab, target) } else { session.tab.tap(target) }
    session.check(if is_swipe { choice } else { next })
  }
}

test "an entry isn't lost to a mouse that wanders off while its button is still down" {
  var session = Session(open_tab("/"), order: 0, is_descending: false)
  session.tab.hover(cell(1, :people))
  session.tab.pointer_down()
  text = session.draw_text(Choice { shelter: 1, heading: :people })
  press_keys(session.tab, text)
  session.tab.point_at(cell(4, :people), 20.0, 20.0)
  session.tab.pointer_up()
  session.tab.press("enter")
  session.check(Choice { shelter: 2, heading: :people })
}
