// The sheet that a first visit opens with. The places are on the Búzi, and the figures are
// invented.
import time { Date }
import ./plan { has_a_plan }
import ./sheet { Boat, Sheet, Shelter }
import ./supplies { People, Weight, by_supply }

const esperanca = 1
const boa_viagem = 2
const canoa = 3

table Place | label: Str           | people: People? | day: Int | boat: Int  | stock: [Weight; 4] {
  a         | "Guara-Guara school" | 640             | 0        | esperanca  | [300, 150, 90, 20]
  b         | "Bandua church"      | 310             | 1        | esperanca  | [650, 25, 40, 45]
  c         | "Búzi town market"   | 480             | 0        | esperanca  | [2300, 220, 30, 110]
  d         | "Estaquinha mission" | 420             | 1        | boa_viagem | [250, 160, 160, 15]
  e         | "Inharongue camp"    | none            | 2        | boa_viagem | [350, 50, 20, 10]
  f         | "Grudja clinic"      | 150             | 3        | canoa      | [60, 40, 15, 10]
  g         | "Munamícua ridge"    | 95              | 2        | canoa      | [150, 15, 9, 5]
}

pub fn example_sheet(today: Date) -> Sheet {
  claim has_a_plan(result)

  var sheet = Sheet { title: "Búzi river (example)", counted_on: today }
  sheet.terms.maize.warehouse = 110
  sheet.terms.beans.warehouse = 24
  sheet.terms.oil.warehouse = 40
  sheet.terms.soap.warehouse = 12
  sheet.boats = [
    Boat { id: esperanca, name: "Esperança", limit: 4000 },
    Boat { id: boa_viagem, name: "Boa Viagem", limit: 3000 },
    Boat { id: canoa, name: "Canoa", limit: 600 },
  ]

  for at, place in Place.all {
    sheet.shelters.push(Shelter {
      id: at + 1,
      name: place.label,
      people: place.people,
      reachable_on: today.plus_days(place.day),
      boat_id: place.boat,
      stock: by_supply(supply => place.stock[Int(supply)]),
    })
  }

  proof plan.nothing_typed_has_a_plan(sheet)
  sheet
}
