import random
import test_tabs
import ./fixtures { example_maize, school, small_sheet }
import ./sheet { Sheet, Shelter }
import ./steps {
  Heading, cell, cells_under, enter, open_example, open_with, overtype, paste_at, saved_sheet,
}
import ./stock_cell { StockCell }
import ./supplies { BySupply, Supply, Weight }

test "any figure that the grid copies reads back" (
  people: PeopleCell,
  packs: PacksCell,
  stock: StockCell,
) {
  expect PeopleCell.from_stand_in(people.stand_in()) == people
  expect PacksCell.from_stand_in(packs.stand_in()) == packs
  expect StockCell.from_stand_in(stock.stand_in()) == StockCell { ..stock, is_estimate: false }
}

type Thousands = Int where 1000 <= it <= 1_000_000

test "thousands are never taken for decimals" (count: Thousands, marks: Marks) {
  text = count.with_commas().replace(",", each(",", "."))
  expect (read_whole(text, marks) else count) == count
  expect (read_kg(text, marks)?.units else count * 100) == count * 100
}

test "decimals are never taken for thousands" (kg: Weight, marks: Marks) {
  text = "{kg}".replace(".", each(",", "."))
  expect read_whole(text, marks) is none
  expect (read_kg(text, marks) else kg) == kg
}

test "in English, a population can have a thousands comma" with test_tabs {
  tab = open_example("en-US")
  overtype(tab, school, :people, "1,200")
  expect cells_under(tab, :maize_send) == ["60", "5", "0", "25", "11", "6", "3"]
  expect cells_under(tab, :maize_cover)[school] == "0.6 → 6.8"
}

test "in English, a stock can have a thousands comma" with test_tabs {
  tab = open_example("en-US")
  overtype(tab, school, :maize_stock, "2,300")
  expect cells_under(tab, :maize_send) == ["22", "20", "5", "36", "18", "6", "3"]
}

test "in Portuguese, a stock can have a decimal comma or a point" with test_tabs {
  set_time_limit(120s)
  tab = open_example("pt-MZ")
  overtype(tab, school, :maize_stock, each("12,5", "12.5"))
  expect cells_under(tab, :maize_stock)[school] == "12.5"
  expect cells_under(tab, :maize_send) == ["49", "11", "0", "28", "13", "6", "3"]
}

const stock_refusal =
  "Maize kg on hand: Give from 0 to 1,000,000 kg, with at most two decimals, such as 2300 or 12.5."

const packs_refusal = "Maize sacks to send: Give a whole number from 0 to 100,000, such as 12."
const people_refusal = "People: Give a whole number from 0 to 100,000, such as 1200."

test "a doubtful figure is refused, with what's wanted and an example" with test_tabs {
  set_time_limit(120s)
  (language, heading, text, refusal) = each(
    ("en-US", Heading.maize_stock, "12,5", stock_refusal),
    ("en-US", Heading.maize_stock, "1.200", stock_refusal),
    ("pt-MZ", Heading.maize_stock, "1,200", stock_refusal),
    ("pt-MZ", Heading.maize_stock, "1.200", stock_refusal),
    ("pt-MZ", Heading.maize_send, "2,5", packs_refusal),
    ("pt-MZ", Heading.people, "1,200", people_refusal),
  )
  tab = open_example(language)
  overtype(tab, school, heading, text)
  expect tab.is_visible(refusal)
  tab.press("escape")
  paste_at(tab, school, heading, "5\n{text}")
  expect tab.is_visible("Nothing was changed. In Bandua church, {refusal}")
  expect cells_under(tab, :maize_send) == example_maize and tab.is_disabled("Undo")
}

test "a row that's copied and pasted over another keeps its values" with test_tabs {
  set_time_limit(120s)
  var sheet = small_sheet()
  sheet.shelters[0].people = 1200
  sheet.shelters[0].stock = BySupply { maize: 2300, beans: 12.5, oil: 1.2, soap: 1_000_000 }
  sheet.shelters[0].typed.maize = 2
  tab = open_with(sheet, each("en-US", "en-GB", "pt-MZ", "en-ZA", "en-DE", "ar-EG"))
  tab.click(cell(0, :name))
  tab.press("shift+end")
  tab.press("control+c")
  paste_at(tab, 2, :name, tab.copied() else panic("nothing was copied"))
  expect saved_sheet(tab).shelters[2] == Shelter { ..sheet.shelters[0], id: 3 }
}

// Ways to write a figure, good and bad. Each # stands for a digit from 1 to 9.
const shapes: List<Text> = [
  "###", "00#", "+#", "-#", "#######", "#.#", "#,#", "#.##", "#,##", "#.0", ",#", "#.",
  "#,###", "#.###", "#.#00", "0,###", "####,###", "#,##,###", "# ###", "#,###.#", "#.###,#",
  "#.#e2", "## kg", "\u{200f}##\u{a0}", "١#٫#", "１#",
]

data Reading { text: Text, people: Int?, packs: Int?, kg: Kg }

// The school's figures start out equal to the soap in the warehouse and to Egret's limit, and
// there's room to send it any number of sacks.
fn sheet_for_comparing() -> Sheet {
  var sheet = small_sheet()
  for supply in Supply.all { sheet.terms.at(supply).ration = 0 }
  sheet.terms.maize.warehouse = 100_000
  sheet.terms.maize.pack = 1
  sheet.boats[0].limit = 100_000
  sheet.terms.soap.warehouse = 100
  sheet.boats[1].limit = 100
  sheet.shelters[0].typed.maize = 100
  sheet
}

// Portuguese has a decimal comma, which in South African English the page also shows.
test "the grid takes and refuses just what the warehouse and a boat's limit do" with test_tabs {
  set_time_limit(10m)
  tab = open_with(sheet_for_comparing(), each("en-US", "pt-MZ", "en-ZA"))
  var rng = random.new(1)
  for shape in shapes {
    var text = copy shape
    while text.has('#') { text = text.replace_first("#", "{1 + rng.below(9)}") }
    enter(tab, "Soap in the warehouse", text)
    enter(tab, "Limit of Egret", text)
    paste_at(tab, 0, :people, text)
    paste_at(tab, 0, :maize_send, text)
    paste_at(tab, 0, :maize_stock, text)

    sheet = saved_sheet(tab)
    (shelter, count) = (sheet.shelters[school], sheet.terms.soap.warehouse)
    expect Reading {
      text,
      people: shelter.people,
      packs: shelter.typed.maize,
      kg: shelter.stock.maize,
    } == Reading { text, people: count, packs: count, kg: sheet.boats[1].limit }
  }
}
