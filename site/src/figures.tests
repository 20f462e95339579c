import random
import test_tabs
import ./fixtures { small_sheet }
import ./sheet { Sheet }
import ./steps {
  cells_under, enter, maize, open_example, open_with, overtype, paste_at, saved_sheet,
}
import ./supplies { Kg, Supply }

test "in English, a population can have a thousands comma" with test_tabs {
  tab = open_example("en-US")
  overtype(tab, 0, :people, "1,200")
  expect maize(tab) == "60, 5, 0, 25, 11, 6, 3"
  expect cells_under(tab, :maize_cover)[0] == "0.6 → 6.8"
}

test "in English, a stock can have a thousands comma" with test_tabs {
  tab = open_example("en-US")
  overtype(tab, 0, :maize_stock, "2,300")
  expect maize(tab) == "22, 20, 5, 36, 18, 6, 3"
}

test "in Portuguese, a stock can have a decimal comma or a point" with test_tabs {
  set_time_limit(120s)
  tab = open_example("pt-MZ")
  overtype(tab, 0, :maize_stock, each("12,5", "12.5"))
  expect cells_under(tab, :maize_stock)[0] == "12.5"
  expect maize(tab) == "49, 11, 0, 28, 13, 6, 3"
}

// Ways to write a figure, good and bad. Each # stands for a digit from 1 to 9.
const shapes: List<Text> = [
  "###", "00#", "+#", "-#", "#######", "#.#", "#,#", "#.##", "#,##", "#.0", ",#", "#.",
  "#,###", "#.###", "#.#00", "0,###", "####,###", "#,##,###", "# ###", "#,###.#", "#.###,#",
  "#.#e2", "## kg", "\u{200f}##\u{a0}", "١#٫#", "１#",
]

data Reading { text: Text, people: Int?, packs: Int?, kg: Kg }

// The school's figures start out equal to the soap in the warehouse and to Egret's limit, and
// there's room to send it any number of sacks.
fn sheet_for_comparing() -> Sheet {
  var sheet = small_sheet()
  for supply in Supply.all { sheet.terms.at(supply).ration = 0 }
  sheet.terms.maize.warehouse = 100_000
  sheet.terms.maize.pack = 1
  sheet.boats[0].limit = 100_000
  sheet.terms.soap.warehouse = 100
  sheet.boats[1].limit = 100
  sheet.shelters[0].typed.maize = 100
  sheet
}

// Portuguese has a decimal comma, which in South African English the page also shows.
test "the grid takes and refuses just what the warehouse and a boat's limit do" with test_tabs {
  set_time_limit(10m)
  tab = open_with(sheet_for_comparing(), each("en-US", "pt-MZ", "en-ZA"))
  var rng = random.new(1)
  for shape in shapes {
    var text = copy shape
    while text.has('#') { text = text.replace_first("#", "{1 + rng.below(9)}") }
    enter(tab, "Soap in the warehouse", text)
    enter(tab, "Limit of Egret", text)
    paste_at(tab, 0, :people, text)
    paste_at(tab, 0, :maize_send, text)
    paste_at(tab, 0, :maize_stock, text)

    sheet = saved_sheet(tab)
    (school, count) = (sheet.shelters[0], sheet.terms.soap.warehouse)
    expect Reading {
      text,
      people: school.people,
      packs: school.typed.maize,
      kg: school.stock.maize,
    } == Reading { text, people: count, packs: count, kg: sheet.boats[1].limit }
  }
}
