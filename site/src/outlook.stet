// What a plan means for one supply at one shelter: how long it lasts, what's short, and why.
import ./cover { Need, comes_too_late, day, lasts_until }
import ./plan { Plan }
import ./sharing { Line }
import ./sheet { Sheet, Shelter }
import ./supplies { BySupply, Kg, Packs, Supply, by_supply }

pub table Cause      | words: Str {
  no_day             | "no delivery day"
  too_late           | "not reachable in time"
  no_boat            | "no boat"
  has_left           | "boat has left"
  typed              | "typed by hand"
  warehouse          | "warehouse empty"
  boat               | "boat full"
  warehouse_and_boat | "warehouse empty and boat full"
}

pub data Shortfall { packs: Int, cause: Cause }

pub data Outlook {
  packs: Packs,
  is_typed: Bool,
  // When it runs out without the delivery, and with it.
  before: Int,
  after: Int,
  gap: Int,
  // The packs that would feed the gap. If the delivery is too late, the shortfall has those days.
  missing: Int,
  shortfall: Shortfall?,
}

pub fn Outlook.packs_short(self) -> Int { @shortfall?.packs else 0 }

pub data Forecast { shelter: Shelter, outlooks: BySupply<Outlook> }

spec fn is_too_late(sheet: Sheet, shelter: Shelter) -> Bool {
  sheet.arrival_at(shelter) is some(arrival) and arrival >= sheet.target_days
}

// An outlook has the plan's packs, and is short by the fewest more that would last to the target.
// A delivery that comes too late counts for nothing, so then the whole time has to be fed.
spec fn is_true_outlook(seen: Outlook, plan: Plan, at: Int, supply: Supply) -> Bool {
  line = plan.line_for(at, supply)
  target = plan.sheet.target_days * day
  is_late = is_too_late(plan.sheet, plan.sheet.shelters[at])
  need = if is_late { Need { ..line.need, arrival: 0 } } else { line.need }
  in_time: Packs = if is_late { 0 } else { line.packs }

  seen.packs == line.packs
    and seen.is_typed == line.is_typed
    and seen.before == need.runs_out(0)
    and seen.after == need.runs_out(in_time)
    and seen.gap == line.need.gap()
    and cover.is_fewest_until_arrival(need, seen.missing)
    and if seen.shortfall is some(short) {
      short.packs > 0
        and lasts_until(need, in_time + short.packs, target)
        and not lasts_until(need, in_time + short.packs - 1, target)
        and is_true_cause(short.cause, plan, at, supply)
    } else {
      lasts_until(need, in_time, target)
    }
}

// The warehouse or the boat is blamed only if nothing else stands in the way.
spec fn is_true_cause(cause: Cause, plan: Plan, at: Int, supply: Supply) -> Bool {
  sheet = plan.sheet
  shelter = sheet.shelters[at]
  terms = sheet.terms.at(supply)
  is_in_time = shelter.reachable_on is not none and not is_too_late(sheet, shelter)
  is_reached = is_in_time and sheet.boat_of(shelter) is not none
  has_left = is_reached and sheet.has_left(shelter.boat_id)
  is_shared = is_reached and not has_left and shelter.typed.at(supply) is none
  is_empty = sharing.sent(plan.lines, supply) == terms.warehouse
  is_full = sheet.boat_of(shelter) is some(boat)
    and sharing.carried(plan.lines, boat) + terms.pack.units > sheet.boats[boat].limit.units

  match cause {
    :no_day => shelter.reachable_on is none
    :too_late => is_too_late(sheet, shelter)
    :no_boat => is_in_time and not is_reached
    :has_left => has_left
    :typed => is_reached and not has_left and not is_shared
    :warehouse => is_shared and is_empty and not is_full
    :boat => is_shared and is_full and not is_empty
    :warehouse_and_boat => is_shared and is_empty and is_full
  }
}

// One for each shelter, in the sheet's order.
pub fn forecasts(plan: Plan) -> List<Forecast> {
  claim result.size == plan.sheet.shelters.size
  claim every at, forecast in result { forecast.shelter == plan.sheet.shelters[at] }
  claim every at, forecast in result {
    every supply: Supply {
      is_true_outlook(forecast.outlooks.at(supply), plan, at, supply)
    }
  }

  // Nothing runs out early without a shortfall to show for it.
  claim every forecast in result {
    every supply: Supply {
      seen = forecast.outlooks.at(supply)
      (seen.shortfall is none) == (seen.after >= plan.sheet.target_days * day)
    }
  }

  claim never panics except [prelude.Slice.sum]

  leftovers = Leftovers {
    packs: by_supply(supply => plan.sheet.terms.at(supply).warehouse - plan.packs_sent(supply)),
    room: List.filled_by(plan.sheet.boats.size, at => plan.sheet.boats[at].limit - plan.load(at)),
  }

  List.filled_by(plan.sheet.shelters.size, at => Forecast {
    shelter: plan.sheet.shelters[at],
    outlooks: by_supply(supply => outlook_for(plan, at, supply, leftovers)),
  })
}

// Whoever would go without on any of the days to cover has packs missing or packs short, and no day
// is counted in both. This reads the sheet for itself, so it doesn't rest on how a line is made.
pub proof fn every_day_without_is_counted_once(plan: Plan, at: Size, supply: Supply, days: Int) {
  require at < plan.sheet.shelters.size and 1 <= days <= plan.sheet.target_days

  spec sheet = plan.sheet
  spec shelter = sheet.shelters[at]
  spec terms = sheet.terms.at(supply)
  spec seen = forecasts(plan)[at].outlooks.at(supply)
  spec arrival = sheet.arrival_at(shelter) else sheet.target_days

  // These are in tenths of a gram.
  spec daily_use = (shelter.people else sheet.assumed_people) * terms.ration.units
  spec stock = shelter.stock.at(supply).units * 100
  spec pack = terms.pack.units * 100
  spec left_on_arrival = max(0, stock - arrival * daily_use)
  spec is_fed = if days <= arrival {
    days * daily_use <= stock
  } else {
    (days - arrival) * daily_use <= left_on_arrival + seen.packs * pack
  }

  claim is_fed
    or if days <= arrival < sheet.target_days { seen.missing > 0 } else { seen.packs_short() > 0 }

  // The last pack missing is needed before the delivery, and the last pack short after it.
  claim if seen.missing > 0 {
    arrival < sheet.target_days and stock + (seen.missing - 1) * pack < arrival * daily_use
  }

  claim if seen.missing > 0 and seen.shortfall is some(short) {
    (seen.packs + short.packs - 1) * pack < (sheet.target_days - arrival) * daily_use
  }

  spec need = plan.line(at, supply).need
  prove is_true_outlook(seen, plan, at, supply)
  prove need.people * need.ration.units == daily_use
  prove need.on_hand.units * 100 == stock and need.pack.units * 100 == pack
  prove need.arrival == (sheet.arrival_at(shelter) else 0)
}

type Leftovers { packs: BySupply<Int>, room: List<Kg> }

spec fn Leftovers.are_left_by(self, plan: Plan) -> Bool {
  (every supply: Supply {
    @packs.at(supply) == plan.sheet.terms.at(supply).warehouse - sharing.sent(plan.lines, supply)
  })
    and @room.size == plan.sheet.boats.size
    and (every at, boat in plan.sheet.boats {
      @room[at].units == boat.limit.units - sharing.carried(plan.lines, at)
    })
}

fn outlook_for(plan: Plan, at: Size, supply: Supply, leftovers: Leftovers) -> Outlook {
  proved require at < plan.sheet.shelters.size and leftovers.are_left_by(plan)
  claim is_true_outlook(result, plan, at, supply)
  claim (result.shortfall is none) == (result.after >= plan.sheet.target_days * day)

  line = plan.line(at, supply)
  is_late = comes_too_late(line.need.arrival, plan.sheet.target_days)

  // A shelter that no boat reaches in time wants nothing from the sharing, but still lacks it all.
  short = if is_late {
    Need { ..line.need, arrival: 0 }.packs_to_last(plan.sheet.target_days)
  } else {
    line.wanted - line.packs
  }

  cause = if is_late { Cause.too_late } else { cause_for(line, plan.sheet.shelters[at], leftovers) }

  shortfall = if short > 0 { some(Shortfall { packs: short, cause }) } else { none }
  Outlook { ..cover_of(line, plan.sheet.target_days), shortfall }
}

// The part of an outlook that doesn't depend on the other lines.
pub fn cover_of(line: Line, target_days: Int) -> Outlook {
  before = line.need.runs_out(0)
  is_late = comes_too_late(line.need.arrival, target_days)
  Outlook {
    packs: line.packs,
    is_typed: line.is_typed,
    before,
    // Packs that are typed for a day past the target add nothing to the days before it.
    after: if is_late { before } else { line.runs_out() },
    gap: line.need.gap(),
    missing: if is_late { 0 } else { line.need.packs_missing() },
    shortfall: none,
  }
}

fn cause_for(line: Line, shelter: Shelter, leftovers: Leftovers) -> Cause {
  if shelter.reachable_on is none { return :no_day }
  boat = line.boat else return :no_boat
  if line.has_left { return :has_left }
  if line.is_typed { return :typed }
  if leftovers.packs.at(line.supply) > 0 { return :boat }
  if leftovers.room[boat] < line.need.pack { :warehouse_and_boat } else { :warehouse }
}

pub fn packs_short(forecasts: [Forecast], supply: Supply) -> Int {
  forecasts.sum(forecast => forecast.outlooks.at(supply).packs_short())
}

pub fn weight_short(forecasts: [Forecast], sheet: Sheet) -> Kg {
  Supply.all.sum(supply => sheet.terms.at(supply).pack * packs_short(forecasts, supply))
}

// The shelters that are short of anything, beginning with the one that runs out soonest.
pub fn shortfalls(forecasts: [Forecast]) -> List<Forecast> {
  claim is_permutation(result, forecasts.filter(forecast => forecast.is_short()))
  claim every supply: Supply {
    result.sum(forecast => forecast.outlooks.at(supply).packs_short())
      == forecasts.sum(forecast => forecast.outlooks.at(supply).packs_short())
  }

  forecasts
    .filter(forecast => forecast.first_shortage() is not none)
    .sorted_by(forecast => forecast.first_shortage() else 0)
}

spec fn Forecast.is_short(self) -> Bool {
  any supply: Supply { @outlooks.at(supply).shortfall is not none }
}

fn Forecast.first_shortage(self) -> Int? {
  claim (result is not none) == @is_short()

  Supply.all
    .map(supply => @outlooks.at(supply))
    .filter(seen => seen.shortfall is not none)
    .map(seen => seen.after)
    .min()
}

pub fn packs_missing(forecasts: [Forecast], supply: Supply) -> Int {
  forecasts.sum(forecast => forecast.outlooks.at(supply).missing)
}

// The shelters with packs missing, beginning with the one whose stock ends soonest.
pub fn before_the_boat(forecasts: [Forecast]) -> List<Forecast> {
  claim is_permutation(result, forecasts.filter(forecast => forecast.is_missing_packs()))

  forecasts
    .filter(forecast => forecast.end_of_stock() is not none)
    .sorted_by(forecast => forecast.end_of_stock() else 0)
}

spec fn Forecast.is_missing_packs(self) -> Bool {
  any supply: Supply { @outlooks.at(supply).missing > 0 }
}

fn Forecast.end_of_stock(self) -> Int? {
  claim (result is not none) == @is_missing_packs()

  Supply.all
    .map(supply => @outlooks.at(supply))
    .filter(seen => seen.missing > 0)
    .map(seen => seen.before)
    .min()
}

pub type Urgency = critical | short | covered

pub const critical_days = 3

pub fn urgency(runs_out: Int, target_days: Int) -> Urgency {
  if runs_out >= target_days * day { return :covered }
  if runs_out < critical_days * day { :critical } else { :short }
}

// However long the delivery lasts, people who go without until it comes aren't covered.
pub fn Outlook.urgency_after(self, target_days: Int) -> Urgency {
  claim (result == :covered) == (@after >= target_days * day and @missing <= 0)

  found = urgency(@after, target_days)
  if found == :covered and @missing > 0 { :short } else { found }
}
