// A hundred people eat 40 kg a day, so this stock lasts two days, and a sack adds a day and a
// quarter.
const maize = Need { people: 100, ration: 400, on_hand: 80, pack: 50, arrival: 1 }

test "a delivery that comes in time adds to the stock" {
  expect maize.runs_out(0) == 2 * day
  expect maize.runs_out(4) == 7 * day
  expect maize.gap() == 0
}

test "a late delivery leaves a gap, and feeds only the days after it" {
  late = Need { ..maize, arrival: 5 }
  expect late.runs_out(0) == 2 * day
  expect late.gap() == 3 * day
  expect late.runs_out(4) == 10 * day
  expect late.packs_to_last(10) == 4
}

test "a need is rounded up to whole packs" {
  expect maize.packs_to_last(2) == 0
  expect maize.packs_to_last(7) == 4
  expect maize.packs_to_last(8) == 5
}

test "what nobody uses never runs out" {
  unused = each(Need { ..maize, people: 0 }, Need { ..maize, ration: 0 })
  expect unused.runs_out(0) == forever
  expect unused.gap() == 0
  expect unused.packs_to_last(14) == 0
}

test "a delivery thousands of years away, to a large shelter, still has an end" {
  distant = Need { ..maize, people: 100_000, arrival: 2_900_000 }
  expect distant.runs_out(800) == 2_900_001 * day
}
