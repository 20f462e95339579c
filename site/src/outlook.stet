// What a plan means for one supply at one shelter: how long it lasts, what's short, and why.
import ./cover { Need, day }
import ./plan { Plan }
import ./sharing { Line }
import ./sheet { Sheet, Shelter }
import ./supplies { BySupply, Kg, Packs, Supply, by_supply }

pub table Cause      | words: Str {
  no_day             | "no delivery day"
  too_late           | "not reachable in time"
  no_boat            | "no boat"
  typed              | "typed by hand"
  warehouse          | "warehouse empty"
  boat               | "boat full"
  warehouse_and_boat | "warehouse empty and boat full"
}

pub data Shortfall { packs: Int, cause: Cause }

pub data Outlook {
  packs: Packs,
  is_typed: Bool,
  // When it runs out without the delivery, and with it.
  before: Int,
  after: Int,
  gap: Int,
  shortfall: Shortfall?,
}

pub fn Outlook.packs_short(self) -> Int { @shortfall?.packs else 0 }

pub data Forecast { shelter: Shelter, outlooks: BySupply<Outlook> }

// One for each shelter, in the sheet's order.
pub fn forecasts(plan: Plan) -> List<Forecast> {
  claim result.size == plan.sheet.shelters.size
  claim every at, forecast in result { forecast.shelter == plan.sheet.shelters[at] }

  leftovers = Leftovers {
    packs: by_supply(supply => plan.sheet.terms.at(supply).warehouse - plan.packs_sent(supply)),
    room: List.filled_by(plan.sheet.boats.size, at => plan.sheet.boats[at].limit - plan.load(at)),
  }

  List.filled_by(plan.sheet.shelters.size, at => Forecast {
    shelter: plan.sheet.shelters[at],
    outlooks: by_supply(supply => outlook_for(plan, at, supply, leftovers)),
  })
}

type Leftovers { packs: BySupply<Int>, room: List<Kg> }

fn outlook_for(plan: Plan, at: Size, supply: Supply, leftovers: Leftovers) -> Outlook {
  line = plan.line(at, supply)
  is_too_late = line.need.arrival >= plan.sheet.target_days

  // A shelter that no boat reaches in time wants nothing from the sharing, but still lacks it all.
  missing = if is_too_late {
    Need { ..line.need, arrival: 0 }.packs_to_last(plan.sheet.target_days)
  } else {
    line.wanted - line.packs
  }

  cause = if is_too_late {
    Cause.too_late
  } else {
    cause_for(line, plan.sheet.shelters[at], leftovers)
  }

  shortfall = if missing > 0 { some(Shortfall { packs: missing, cause }) } else { none }
  Outlook { ..cover_of(line, plan.sheet.target_days), shortfall }
}

// The part of an outlook that doesn't depend on the other lines.
pub fn cover_of(line: Line, target_days: Int) -> Outlook {
  before = line.need.runs_out(0)
  Outlook {
    packs: line.packs,
    is_typed: line.is_typed,
    before,
    // Packs that are typed for a day past the target add nothing to the days before it.
    after: if line.need.arrival < target_days { line.runs_out() } else { before },
    gap: line.need.gap(),
    shortfall: none,
  }
}

fn cause_for(line: Line, shelter: Shelter, leftovers: Leftovers) -> Cause {
  if shelter.reachable_on is none { return :no_day }
  boat = line.boat else return :no_boat
  if line.is_typed { return :typed }
  if leftovers.packs.at(line.supply) > 0 { return :boat }
  if leftovers.room[boat] < line.need.pack { :warehouse_and_boat } else { :warehouse }
}

pub fn packs_short(forecasts: [Forecast], supply: Supply) -> Int {
  forecasts.sum(forecast => forecast.outlooks.at(supply).packs_short())
}

pub fn weight_short(forecasts: [Forecast], sheet: Sheet) -> Kg {
  Supply.all.sum(supply => sheet.terms.at(supply).pack * packs_short(forecasts, supply))
}

// The shelters that are short of anything, beginning with the one that runs out soonest.
pub fn shortfalls(forecasts: [Forecast]) -> List<Forecast> {
  forecasts
    .filter(forecast => forecast.first_shortage() is not none)
    .sorted_by(forecast => forecast.first_shortage() else 0)
}

fn Forecast.first_shortage(self) -> Int? {
  Supply.all
    .map(supply => @outlooks.at(supply))
    .filter(seen => seen.shortfall is not none)
    .map(seen => seen.after)
    .min()
}

pub type Urgency = critical | short | covered

pub const critical_days = 3

pub fn urgency(runs_out: Int, target_days: Int) -> Urgency {
  if runs_out >= target_days * day { return :covered }
  if runs_out < critical_days * day { :critical } else { :short }
}
