// A hundred people eat one 50 kg sack a day here, so a line's days are easy to count.
fn maize(days_on_hand: Packs, boat: Size = 0, people: supplies.People = 100) -> Line {
  need = Need {
    people,
    ration: 500,
    on_hand: Kg.units(days_on_hand * people * 50),
    pack: 50,
    arrival: 0,
  }

  Line { supply: :maize, need, boat, wanted: need.packs_to_last(10) }
}

fn shared(take lines: List<Line>, packs: Packs, boats: List<Weight>) -> (List<Int>, List<Size>) {
  limits = Limits { warehouse: supplies.by_supply(_ => packs), boats }
  turns = share(edit lines, limits)
  (lines.map(line => Int(line.packs)), turns)
}

test "the lowest line is raised first, and ties then take turns from the top" {
  expect shared([maize(3), maize(0), maize(9)], 6, [9000]) == ([2, 4, 0], [1, 1, 1, 0, 1, 0])
}

test "twice the people get twice the sacks" {
  expect shared([maize(0), maize(0, people: 200)], 9, [9000]).0 == [3, 6]
}

test "what a full boat can't carry goes to the other boats' shelters" {
  expect shared([maize(0), maize(5, boat: 1)], 6, [149.99, 9000]).0 == [2, 4]
  expect shared([maize(0), maize(5, boat: 1)], 6, [150, 9000]).0 == [3, 3]
}

test "the supplies compete for a boat, and a light pack fills the last of it" {
  need = Need { people: 100, ration: 100, on_hand: 20, pack: 10, arrival: 0 }
  soap = Line { supply: :soap, need, boat: 0, wanted: 8 }
  expect shared([maize(0), soap], 100, [180]) == ([3, 3], [0, 0, 0, 1, 1, 1])
}

test "a typed line keeps its packs, even none" {
  lines: List<Line> = [
    Line { ..maize(9), is_typed: true, packs: 4 },
    Line { ..maize(0), is_typed: true, packs: 0 },
    maize(2),
  ]
  expect shared(lines, 6, [9000]).0 == [4, 0, 2]
}

test "nobody gets more than they need" {
  expect shared([maize(3), maize(12)], 500, [9000]).0 == [7, 0]
}
