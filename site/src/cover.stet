// How long one supply lasts at one shelter. Times are in seconds from the morning on which the
// stock was counted, so that they can be compared as whole numbers.
import ./supplies { Kg, Packs, PackWeight, People, Ration, Weight }

pub const day = 86_400

// When a supply runs out if nobody uses it.
pub const forever = Int.max_value()

// A number of days after the count. It's wide enough for any two dates.
pub type DayCount = Int where 0 <= it <= 4_000_000

// A delivery that comes as the days to cover end, or later, feeds none of them.
pub fn comes_too_late(arrival: DayCount, target_days: Int) -> Bool { arrival >= target_days }

pub type Days = Decimal(1)

// Cover is rounded down, so that it never promises an hour that isn't there.
pub fn in_days(seconds: Int) -> Days? {
  claim (result is none) == (seconds == forever)
  claim if seconds >= 0 and result is some(days) {
    days.units * 8640 <= seconds < (days.units + 1) * 8640
  }

  if seconds == forever { none } else { Days.units(seconds / (day / 10)) }
}

pub data Need {
  people: People,
  ration: Ration,
  on_hand: Weight,
  pack: PackWeight,
  arrival: DayCount,
}

// These three amounts are in tenths of a gram.
fn Need.daily_use(self) -> Int { @people * @ration.units }
fn Need.stock(self) -> Int { @on_hand.units * 100 }
fn Need.pack_size(self) -> Int { @pack.units * 100 }

// A delivery can't feed the days before it arrives, so it starts from whichever is later: the end
// of the stock, or the arrival.
fn Need.head_start(self) -> Int { max(@stock(), @arrival * @daily_use()) }

pub fn Need.is_used(self) -> Bool { @people > 0 and @ration > 0 }

// Whether a weight, in hundredths of a kilogram, is enough for everyone's rations for this long.
pub spec fn feeds(need: Need, weight: Int, seconds: Int) -> Bool {
  need.people * need.ration.units * seconds <= weight * 100 * 24 * 60 * 60
}

// Either the stock and the packs together last from the count until this time, or the packs alone
// last from their arrival.
pub spec fn lasts_until(need: Need, packs: Int, seconds: Int) -> Bool {
  delivered = packs * need.pack.units
  feeds(need, need.on_hand.units + delivered, seconds)
    or (packs > 0 and feeds(need, delivered, seconds - need.arrival * 24 * 60 * 60))
}

// When the supply runs out for good, if this many packs are delivered.
pub fn Need.runs_out(self, packs: Packs) -> Int {
  claim result >= 0
  claim (result == forever) == (@people == 0 or @ration == 0)
  claim if result != forever {
    lasts_until(self, packs, result) and not lasts_until(self, packs, result + 1)
  }

  claim never panics

  if not @is_used() { return forever }
  delivered = packs * @pack_size()
  if packs > 0 and @stock() < @arrival * @daily_use() {
    return @arrival * day + delivered * day / @daily_use()
  }

  (@stock() + delivered) * day / @daily_use()
}

// How long the shelter goes without, between the end of its stock and the arrival.
pub fn Need.gap(self) -> Int {
  claim (result == 0) == lasts_until(self, 0, @arrival * day)
  claim result == 0 or @runs_out(0) + result == @arrival * day

  max(0, @arrival * day - @runs_out(0))
}

// The fewest packs that would feed the gap, if they could be got there some other way.
pub fn Need.packs_missing(self) -> Int {
  claim is_fewest_until_arrival(self, result)
  claim (result == 0) == (@gap() == 0)

  (@head_start() - @stock()).ceil_div(@pack_size())
}

// With the stock, these packs feed everyone from the count until the arrival, and no fewer would.
pub spec fn is_fewest_until_arrival(need: Need, packs: Int) -> Bool {
  weight = need.on_hand.units + packs * need.pack.units
  packs >= 0
    and feeds(need, weight, need.arrival * day)
    and (packs == 0 or not feeds(need, weight - need.pack.units, need.arrival * day))
}

// The fewest packs with which the supply lasts for this many days.
pub fn Need.packs_to_last(self, days: DayCount) -> Int {
  require @arrival < days
  claim result >= 0
  claim lasts_until(self, result, days * day)
  claim every fewer in 0..result { not lasts_until(self, fewer, days * day) }

  target = days * @daily_use()
  if @stock() >= target { return 0 }
  (target - @head_start()).ceil_div(@pack_size())
}

// What's left on the morning of a later day, if these packs come on the day of the arrival.
pub fn Need.left_after(self, days: DayCount, packs: Packs) -> Kg {
  claim result.units == store_on(self, packs, days) / 100
  claim never panics

  proof store_is_known(self, packs, days)
  supplied = if @arrival <= days { @head_start() + packs * @pack_size() } else { @stock() }
  Kg.units(max(0, supplied - days * @daily_use()) / 100)
}

// The same, a day at a time and in tenths of a gram. Each day uses its rations, or what there is.
pub spec fn store_on(need: Need, packs: Packs, days: DayCount) -> Int {
  delivered = if days == need.arrival { packs * need.pack.units * 100 } else { 0 }
  if days == 0 { return need.on_hand.units * 100 + delivered }
  max(0, store_on(need, packs, days - 1) - need.people * need.ration.units) + delivered
}

proof fn store_is_known(need: Need, packs: Packs, days: DayCount) {
  spec supplied = if need.arrival <= days {
    need.head_start() + packs * need.pack_size()
  } else {
    need.stock()
  }

  claim store_on(need, packs, days) == max(0, supplied - days * need.daily_use())

  if days > 0 { store_is_known(need, packs, days - 1) }
}

pub proof fn packs_to_last_is_exact(need: Need, days: DayCount, packs: Packs) {
  require need.arrival < days
  claim (need.runs_out(packs) >= days * day) == (packs >= need.packs_to_last(days))
}

pub proof fn more_packs_last_longer(need: Need, fewer: Packs, more: Packs) {
  require fewer <= more
  claim need.runs_out(fewer) <= need.runs_out(more)
}
