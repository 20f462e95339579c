import time { Date }
import ./departure { with_boat_marked }
import ./example { example_sheet }
import ./plan { Plan }
import ./sheet { Boat, Sheet, Shelter, Terms }
import ./supplies { BySupply, Supply }

// The example's rows.
pub const school = 0
pub const church = 1
pub const market = 2
pub const mission = 3
pub const camp = 4
pub const clinic = 5
pub const ridge = 6

// The ids of its boats.
pub const esperanca = 1
pub const boa_viagem = 2
pub const canoa = 3

// The sacks that the example's shelters are sent.
pub const example_maize: List<Text> = ["46", "12", "0", "29", "14", "6", "3"]

pub fn march(day: Int) -> Date { Date.of(2027, 3, day) else panic("March has that day") }

// The small sheet's boats, and its last row. Its school and church are where the example's are.
pub const heron = 7
pub const egret = 4
pub const small_clinic = 2

// A sheet that's small enough to work out by hand. A hundred people use one pack of maize in a day,
// and one pack of anything else in five days. The target is ten days.
//
//            people  day  boat    maize on hand  wants (maize, beans, oil, soap)
//   School   100     0    Heron   2 days         8, 1, 0, 2
//   Church   200     1    Heron   4 days         12, 4, 2, 0
//   Clinic   ? (100) 3    Egret   1 day          7, 2, 0, 1
//
// The 12 sacks of maize go 5, 4 and 3, and the 3 of beans 0, 2 and 1.
pub fn small_sheet() -> Sheet {
  Sheet {
    title: "Test river",
    counted_on: march(1),
    target_days: 10,
    assumed_people: 100,
    terms: BySupply {
      maize: Terms { warehouse: 12, ration: 500, pack: 50 },
      beans: Terms { warehouse: 3, ration: 50, pack: 25 },
      oil: Terms { warehouse: 9, ration: 40, pack: 20 },
      soap: Terms { warehouse: 3, ration: 20, pack: 10 },
    },
    boats: [
      Boat { id: heron, name: "Heron", limit: 1000 },
      Boat { id: egret, name: "Egret", limit: 300 },
    ],
    shelters: [
      Shelter {
        id: 1,
        name: "School",
        people: 100,
        reachable_on: march(1),
        boat_id: heron,
        stock: BySupply { maize: 100, beans: 25, oil: 40, soap: 0 },
      },
      Shelter {
        id: 2,
        name: "Church",
        people: 200,
        reachable_on: march(2),
        boat_id: heron,
        stock: BySupply { maize: 400, beans: 10, oil: 40, soap: 60 },
      },
      Shelter {
        id: 3,
        name: "Clinic",
        reachable_on: march(4),
        boat_id: egret,
        stock: BySupply { maize: 50, beans: 15, oil: 48, soap: 10 },
      },
    ],
  }
}

// Every shelter starts on the first boat. The ids count down to 1, so that none is its boat's
// place.
pub fn with_boats(names: [Text]) -> Sheet {
  var sheet = small_sheet()
  sheet.boats =
    List.filled_by(names.size, at => Boat { id: names.size - at, name: names[at], limit: 1000 })
  for edit shelter in sheet.shelters { shelter.boat_id = names.size }
  sheet
}

// A whole district, with some 6,000 packs to share and 30 stops for each boat.
pub fn large_sheet() -> Sheet {
  var sheet = Sheet { counted_on: march(1) }
  for supply in Supply.all { sheet.terms.at(supply).warehouse = 3500 }
  sheet.boats = List.filled_by(4, id => Boat { id, name: "Barge {id}", limit: 60_000 })
  sheet.shelters = List.filled_by(120, id => Shelter {
    id,
    name: "Camp {id}",
    people: 100 + id * 37 % 500,
    reachable_on: march(1 + id % 3),
    boat_id: id % 4,
  })

  sheet
}

// A hundred people with one day of maize, whose boat comes on the last of ten days.
pub fn ridge_sheet() -> Sheet {
  var sheet = Sheet { counted_on: march(1), target_days: 10 }
  for supply in Supply.all { sheet.terms.at(supply).warehouse = 100 }
  sheet.boats.push(Boat { id: 1, name: "Heron", limit: 4000 })
  sheet.shelters.push(Shelter {
    id: 1,
    name: "Ridge",
    people: 100,
    reachable_on: march(10),
    boat_id: 1,
    stock: BySupply { maize: 40, beans: 60, oil: 25, soap: 15 },
  })

  sheet
}

pub fn marked(take sheet: Sheet, boat_ids: [Int]) -> Sheet {
  for id in boat_ids { sheet = with_boat_marked(Plan(sheet), id) }
  sheet
}

// The example, once Esperança has left for the school, the church and the market.
pub fn sailed_example() -> Sheet { marked(example_sheet(march(1)), [esperanca]) }
