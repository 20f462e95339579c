// The rules as the brief and the README word them, with every total counted afresh for every pack.
// The model calls none of the code that it checks.
import time { Date }
import ./attention { Concern, Notice }
import ./drawn { drawn_of_both_kinds }
import ./loading { LoadingList, Stop }
import ./merge
import ./outlook { Cause, Forecast, Outlook, Shortfall }
import ./plan { Plan }
import ./round
import ./sheet { Boat, Sheet, Shelter }
import ./supplies { BySupply, Kg, Packs, Supply, by_supply }

const day = 86_400

// `given` has a row for each shelter.
type Model { sheet: Sheet, given: List<BySupply<Packs>> }

fn Model.new(sheet: Sheet) -> Model {
  given = sheet.shelters.map(shelter => if has_cargo(shelter) {
    shelter.aboard
  } else {
    by_supply<Packs>(supply => shelter.typed.at(supply) else 0)
  })

  Model { sheet, given }
}

fn has_cargo(shelter: Shelter) -> Bool { Supply.all.any(supply => shelter.aboard.at(supply) > 0) }

fn Model.rows(self) -> List<Size> { List.filled_by(@given.size, at => at) }

fn Model.boat(self, at: Size) -> Boat? {
  @sheet.boats.first_where(boat => @sheet.shelters[at].boat_id == boat.id)
}

fn Model.has_left(self, at: Size) -> Bool {
  @boat(at) is some(boat)
    and @sheet.shelters.any(stop => stop.boat_id == boat.id and has_cargo(stop))
}

fn Model.date(self, days: Int) -> Date {
  @sheet.counted_on.plus_days(days) else panic("a drawn day is near the count")
}

fn Model.arrival(self, at: Size) -> Int? {
  reachable_on = try @sheet.shelters[at].reachable_on
  var days = 0
  while @date(days) < reachable_on { days += 1 }
  days
}

fn Model.is_too_late(self, at: Size) -> Bool { (@arrival(at) else 0) >= @sheet.target_days }

fn Model.weight(self, at: Size) -> Kg {
  Supply.all.sum(supply => @sheet.terms.at(supply).pack * @given[at].at(supply))
}

fn Model.load(self, boat: Boat) -> Kg {
  @rows().filter(at => @sheet.shelters[at].boat_id == boat.id).sum(at => @weight(at))
}

fn Model.left(self, supply: Supply) -> Int {
  to_load = @rows().filter(at => not @has_left(at))
  @sheet.terms.at(supply).warehouse - to_load.sum(at => Int(@given[at].at(supply)))
}

fn Model.has_room(self, at: Size, supply: Supply) -> Bool {
  @boat(at) is some(boat) and @load(boat) + @sheet.terms.at(supply).pack <= boat.limit
}

fn Model.can_be_sent(self) -> Bool {
  Supply.all.all(supply => @left(supply) >= 0)
    and @sheet.boats.all(boat => @load(boat) <= boat.limit)
    and @rows().all(at => @weight(at) == 0 or (@boat(at) is not none and @arrival(at) is not none))
    and @rows().all(at => not @has_left(at) or is_typed_as_loaded(@sheet.shelters[at]))
}

fn is_typed_as_loaded(shelter: Shelter) -> Bool {
  Supply.all.all(
    supply => shelter.typed.at(supply) is none
      or shelter.typed.at(supply) == shelter.aboard.at(supply)
  )
}

fn Model.runs_out(self, at: Size, supply: Supply, packs: Int, arrival: Int) -> Int {
  (shelter, terms) = (@sheet.shelters[at], @sheet.terms.at(supply))
  daily = (shelter.people else @sheet.assumed_people) * terms.ration.units
  if daily == 0 { return Int.max_value() }
  stock = shelter.stock.at(supply).units * 100
  if packs == 0 { return stock * day / daily }
  left_on_arrival = max(0, stock - arrival * daily)
  arrival * day + (left_on_arrival + packs * terms.pack.units * 100) * day / daily
}

// Returns who got the pack, or none if nobody could.
fn Model.give_a_pack(edit self) -> (Size, Supply)? {
  var candidates = List<(Int, Size, Int)>()
  for at in @rows() {
    arrival = @arrival(at) else continue
    if @has_left(at) { continue }
    for supply in Supply.all {
      if @is_too_late(at) or @sheet.shelters[at].typed.at(supply) is not none { continue }
      end = @runs_out(at, supply, @given[at].at(supply), arrival)
      if end < @sheet.target_days * day and @left(supply) > 0 and @has_room(at, supply) {
        candidates.push((end, at, Int(supply)))
      }
    }
  }

  (_, at, column) = try candidates.min()
  @given[at].at(Supply.all[column]) += 1
  (at, Supply.all[column])
}

fn Model.packs(self) -> List<Packs> {
  @given.flat_map(row => Supply.all.map(supply => row.at(supply)))
}

fn Model.cause(self, at: Size, supply: Supply) -> Cause {
  if @arrival(at) is none { return :no_day }
  if @is_too_late(at) { return :too_late }
  if @boat(at) is none { return :no_boat }
  if @has_left(at) { return :has_left }
  if @sheet.shelters[at].typed.at(supply) is not none { return :typed }
  match (@left(supply) > 0, @has_room(at, supply)) {
    (false, true) => :warehouse
    (true, false) => :boat
    (false, false) => :warehouse_and_boat
    (true, true) => panic("it should have had another pack")
  }
}

fn Model.outlook(self, at: Size, supply: Supply) -> Outlook {
  packs = @given[at].at(supply)
  before = @runs_out(at, supply, 0, 0)

  // A delivery that's too late counts for nothing.
  (in_time, arrival) = if @is_too_late(at) { (0, 0) } else { (Int(packs), @arrival(at) else 0) }
  var short = 0
  while @runs_out(at, supply, in_time + short, arrival) < @sheet.target_days * day { short += 1 }

  // The packs missing are dropped on the day of the count, until they last to the delivery.
  var missing = 0
  while @runs_out(at, supply, missing, 0) < arrival * day { missing += 1 }

  Outlook {
    packs,
    is_typed: @sheet.shelters[at].typed.at(supply) is not none,
    before,
    after: @runs_out(at, supply, in_time, arrival),
    gap: max(0, (@arrival(at) else 0) * day - before),
    missing,
    shortfall: if short > 0 { Shortfall { packs: short, cause: @cause(at, supply) } } else { none },
  }
}

fn Model.forecast(self, at: Size) -> Forecast {
  Forecast { shelter: @sheet.shelters[at], outlooks: by_supply(supply => @outlook(at, supply)) }
}

fn Model.shortfalls(self) -> List<Forecast> {
  var short = List<(Int, Size)>()
  for at in @rows() {
    soonest = Supply.all.map(supply => @outlook(at, supply).after).sorted()[0]
    if soonest < @sheet.target_days * day { short.push((soonest, at)) }
  }

  short.sorted().map(((_, at)) => @forecast(at))
}

fn Model.before_the_boat(self) -> List<Forecast> {
  var waiting = List<(Int, Size)>()
  for at in @rows() {
    arrival = @arrival(at) else continue
    soonest = Supply.all.map(supply => @runs_out(at, supply, 0, 0)).sorted()[0]
    if not @is_too_late(at) and soonest < arrival * day { waiting.push((soonest, at)) }
  }

  waiting.sorted().map(((_, at)) => @forecast(at))
}

fn Model.loading_list(self, boat: Boat) -> LoadingList? {
  var stops = List<Stop>()
  for at, shelter in @sheet.shelters {
    if shelter.boat_id != boat.id or @weight(at) == 0 { continue }
    date = @date(@arrival(at) else panic("packs need a day"))
    stops.push(Stop { shelter, date, packs: @given[at], weight: @weight(at) })
  }

  if stops.is_empty() { return none }
  LoadingList { boat, stops: stops.sorted_by(stop => stop.date), weight: @load(boat) }
}

fn Model.notice(self, at: Size) -> Notice? {
  shelter = @sheet.shelters[at]
  if shelter.people == 0 {
    if @weight(at) == 0 { return none }
    return Notice { shelter, concerns: [:packs_for_nobody(@given[at])] }
  }

  gaps = Supply.all.map(supply => (supply, @outlook(at, supply).gap)).filter(((_, gap)) => gap > 0)
  var concerns = List<Concern>()
  if shelter.people is none { concerns.push(:uncounted) }
  if @boat(at) is none { concerns.push(:no_boat) }
  if @arrival(at) is none { concerns.push(:no_day) }
  if shelter.reachable_on is some(date) and date < @sheet.counted_on { concerns.push(:day_passed) }
  if @is_too_late(at) { concerns.push(:too_late) }
  if not gaps.is_empty() { concerns.push(:goes_without(gaps)) }
  if concerns.is_empty() { none } else { Notice { shelter, concerns } }
}

fn Model.is_delivered_by(self, at: Size, days: Int) -> Bool {
  has_cargo(@sheet.shelters[at]) and (@arrival(at) else panic("packs need a day")) <= days
}

// The store is in tenths of a gram, and is opened every day.
fn Model.shelter_after(self, at: Size, days: Int) -> Shelter {
  var shelter = copy @sheet.shelters[at]
  for supply in Supply.all {
    terms = @sheet.terms.at(supply)
    var store = shelter.stock.at(supply).units * 100
    for today in 0..=days {
      if @arrival(at) == today { store += shelter.aboard.at(supply) * terms.pack.units * 100 }
      if today < days {
        store -= min(store, (shelter.people else @sheet.assumed_people) * terms.ration.units)
      }
    }

    left = Kg.units(store / 100)
    if left != shelter.stock.at(supply) { shelter.is_estimate.at(supply) = true }
    shelter.stock.at(supply) = left
  }

  if @is_delivered_by(at, days) {
    shelter.reachable_on = none
    shelter.typed = by_supply<Packs?>(_ => none)
    shelter.aboard = by_supply<Packs>(_ => 0)
  }

  shelter
}

fn Model.is_overdue(self, boat: Boat, days: Int) -> Bool {
  @rows().any(
    at => @boat(at) == boat
      and not @has_left(at)
      and @weight(at) > 0
      and (@arrival(at) else 0) <= days
  )
}

// This is none if the merge is refused. No drawn figure is near its limit.
fn Model.after_merge(self, from: Size, into: Size) -> Sheet? {
  pair = [@sheet.shelters[from], @sheet.shelters[into]]
  counts = pair.filter_map(shelter => shelter.people)
  if has_cargo(pair[0]) or (counts.size < 2 and counts != [0]) { return none }

  var together = copy pair[1]
  together.people = if counts is [first, second] { first + second } else { none }
  for supply in Supply.all {
    together.stock.at(supply) = Kg.units(pair.sum(shelter => shelter.stock.at(supply).units))
    together.is_estimate.at(supply) = pair.any(shelter => shelter.is_estimate.at(supply))
  }

  shelters = @rows()
    .filter(at => at != from)
    .map(at => if at == into { together } else { @sheet.shelters[at] })
  Sheet { ..@sheet, shelters }
}

test "any merge is the model's, and leaves a sheet that can be sent" (seed: u32) {
  for sheet in drawn_of_both_kinds(seed, 3) {
    model = Model(sheet)
    if not model.can_be_sent() { continue }
    for from, closing in sheet.shelters {
      for into, staying in sheet.shelters {
        if from == into { continue }
        next = some(merge.merged(sheet, closing, staying)) catch _ { none }
        expect next == model.after_merge(from, into)
        if next is some(after) { expect Model(after).can_be_sent() }
      }
    }
  }
}

type RoundDay = Int where 0 <= it <= 9

test "any round, and what's said before it, is the model's" (seed: u32, days: RoundDay) {
  for sheet in drawn_of_both_kinds(seed, 5) {
    var model = Model(sheet)
    if not model.can_be_sent() { continue }
    while model.give_a_pack() is not none {}

    date = model.date(days)
    shelters = model.rows().map(at => model.shelter_after(at, days))
    expect round.next_round(sheet, date) == Sheet { ..sheet, counted_on: date, shelters }

    lists = loading.loading_lists(Plan(sheet))
    delivered = model.rows().filter(at => model.is_delivered_by(at, days))
    expect round.stops_delivered(lists, date).map(stop => stop.shelter.id).sorted()
      == delivered.map(at => sheet.shelters[at].id).sorted()
    expect round.lists_overdue(lists, date).map(list => list.boat)
      == sheet.boats.filter(boat => model.is_overdue(boat, days))
  }
}

test "any sheet is shared as the model shares it, pack by pack" (seed: u32) {
  for sheet in drawn_of_both_kinds(seed, 10) {
    var model = Model(sheet)
    expect (plan.conflict_in(sheet) is none) == model.can_be_sent()
    if not model.can_be_sent() { continue }

    shares = Plan(sheet)
    for count, turn in shares.turns {
      expect shares.lines_after(count).map(line => line.packs) == model.packs()
      expect model.give_a_pack() == (plan.shelter_of(turn), shares.lines[turn].supply)
    }

    expect model.give_a_pack() is none
    expect shares.lines.map(line => line.packs) == model.packs()
  }
}

test "any sheet's cover, shortfalls, loading lists and notices are the model's" (seed: u32) {
  for sheet in drawn_of_both_kinds(seed, 10) {
    var model = Model(sheet)
    if not model.can_be_sent() { continue }
    while model.give_a_pack() is not none {}

    shares = Plan(sheet)
    forecasts = outlook.forecasts(shares)
    expect forecasts == model.rows().map(at => model.forecast(at))
    expect outlook.shortfalls(forecasts) == model.shortfalls()
    expect outlook.before_the_boat(forecasts) == model.before_the_boat()
    expect loading.loading_lists(shares) == sheet.boats.filter_map(boat => model.loading_list(boat))
    expect attention.notices(shares) == model.rows().filter_map(at => model.notice(at))
  }
}

test "the drawn sheets mostly have a plan, and often meet each conflict and each cause" {
  sheets = drawn_of_both_kinds(1, 300)
  conflicts = sheets.filter_map(plan.conflict_in)
  expect conflicts.size < sheets.size / 3
  expect conflicts.count(conflict => conflict is :over_stock(_, _)) >= 10
  expect conflicts.count(conflict => conflict is :over_weight(_, _)) >= 10
  expect conflicts.count(conflict => conflict is :undeliverable(_)) >= 10
  expect conflicts.count(conflict => conflict is :boat_has_left(_)) >= 10

  causes = sheets
    .filter(sheet => plan.conflict_in(sheet) is none)
    .flat_map(sheet => outlook.forecasts(Plan(sheet)))
    .flat_map(forecast => Supply.all.filter_map(supply => forecast.outlooks.at(supply).shortfall))
    .map(shortfall => shortfall.cause)
  for cause in Cause.all { expect causes.count(found => found == cause) >= 40 }
}
