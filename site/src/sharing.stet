// Hands out the warehouse one pack at a time, each to the line that would run out first.
import ./cover { Need }
import ./supplies { BySupply, Kg, Packs, Supply, Weight }

part proofs/sharing

// One supply at one shelter.
pub data Line {
  supply: Supply,
  need: Need,
  // The boat's position in `Limits.boats`.
  boat: Size?,
  // The sharing takes a line no further than this.
  wanted: Int,
  is_typed: Bool = false,
  // Its boat has left, so its packs are aboard and no longer in the warehouse.
  has_left: Bool = false,
  packs: Packs = 0,
}

pub data Limits { warehouse: BySupply<Packs>, boats: List<Weight> }

pub fn Line.weight(self) -> Kg { @need.pack * @packs }
pub fn Line.runs_out(self) -> Int { @need.runs_out(@packs) }
pub fn Line.is_fixed(self) -> Bool { @is_typed or @has_left }
pub fn Line.is_waiting(self) -> Bool { not @is_fixed() and @packs < @wanted }

// The claims have sums of their own, which can't overflow. A load is in hundredths of a kilogram.
// What's sent is what has yet to be taken from the warehouse.
pub spec fn sent(lines: [Line], supply: Supply) -> Int {
  lines.sum(line => if line.supply == supply and not line.has_left { line.packs } else { 0 })
}

pub spec fn carried(lines: [Line], boat: Int) -> Int {
  lines.sum(line => if line.boat == boat { line.need.pack.units * line.packs } else { 0 })
}

pub spec fn is_within(lines: [Line], limits: Limits) -> Bool {
  (every supply: Supply { sent(lines, supply) <= limits.warehouse.at(supply) })
    and (every boat in 0..limits.boats.size { carried(lines, boat) <= limits.boats[boat].units })
}

pub fn packs_of(lines: [Line], supply: Supply) -> Int {
  claim result == sent(lines, supply)

  lines.sum(line => if line.supply == supply and not line.has_left { line.packs } else { 0 })
}

pub fn load_of(lines: [Line], boat: Int) -> Kg {
  claim result.units == carried(lines, boat)

  Kg.units(lines.sum(line => if line.boat == boat { line.weight().units } else { 0 }))
}

spec fn is_in_stock(line: Line, lines: [Line], limits: Limits) -> Bool {
  sent(lines, line.supply) < limits.warehouse.at(line.supply)
}

spec fn has_room(line: Line, lines: [Line], limits: Limits) -> Bool {
  line.boat is some(boat)
    and boat < limits.boats.size
    and carried(lines, boat) + line.need.pack.units <= limits.boats[boat].units
}

// No pack stays in the warehouse while a boat has room to take it to someone who needs it.
pub spec fn wastes_nothing(lines: [Line], limits: Limits) -> Bool {
  every line in lines {
    not (line.is_waiting() and is_in_stock(line, lines, limits) and has_room(line, lines, limits))
  }
}

// Nobody was given a pack while better off than someone who's still waiting, and who could have
// had that pack, or its place on the boat.
pub spec fn is_fair(lines: [Line], limits: Limits) -> Bool {
  every served in lines {
    every other in lines {
      if other.is_waiting()
          and (other.supply == served.supply or is_in_stock(other, lines, limits))
          and (fits_instead(other, served) or has_room(other, lines, limits)) {
        took_its_turn(served, other)
      }
    }
  }
}

spec fn fits_instead(line: Line, served: Line) -> Bool {
  line.boat == served.boat and line.need.pack <= served.need.pack
}

spec fn took_its_turn(served: Line, other: Line) -> Bool {
  served.is_fixed()
    or served.packs == 0
    or served.need.runs_out(served.packs - 1) <= other.runs_out()
}

// A line that's left waiting for room wouldn't fit even without all the packs that went to those
// who were better off. `is_fair` compares one pack with one, so it would let cartons crowd out a
// sack.
pub spec fn crowds_nobody_out(lines: [Line], limits: Limits) -> Bool {
  every line in lines { is_not_crowded_out(line, lines, limits) }
}

spec fn is_not_crowded_out(line: Line, lines: [Line], limits: Limits) -> Bool {
  if line.is_waiting()
      and is_in_stock(line, lines, limits)
      and not has_room(line, lines, limits)
      and line.boat is some(boat)
      and boat < limits.boats.size {
    carried_ahead_of(line, lines) + line.need.pack.units > limits.boats[boat].units
  }
}

// The part of its boat's load that was fixed, or went to those who were no better off than it is.
spec fn carried_ahead_of(waiting: Line, lines: [Line]) -> Int {
  lines.sum(line => weight_ahead_of(waiting, line))
}

spec fn weight_ahead_of(waiting: Line, line: Line) -> Int {
  if line.boat != waiting.boat { return 0 }
  if line.is_fixed() { return line.need.pack.units * line.packs }
  line.need.pack.units * packs_due_by(waiting.runs_out(), line.need, line.packs)
}

// How many of these packs were given while the supply would have run out by this time.
spec fn packs_due_by(time: Int, need: Need, packs: Packs) -> Int {
  claim 0 <= result <= packs

  if packs == 0 or need.runs_out(packs - 1) <= time { return packs }
  packs_due_by(time, need, packs - 1)
}

// What's left in the warehouse, and the weight that each boat can still take.
type Spare { packs: BySupply<Int>, room: List<Kg> }

fn Spare.can_serve(self, line: Line) -> Bool {
  room = @room.get(line.boat else return false) else return false
  line.is_waiting() and @packs.at(line.supply) > 0 and line.need.pack <= room
}

// The line that runs out first, of those that can take a pack. A tie goes to the earlier line.
fn next_in_turn(lines: [Line], ends: [Int], spare: Spare) -> Size? {
  require ends.size == lines.size
  claim if result is some(first) { first < lines.size and spare.can_serve(lines[first]) }
  claim every i in 0..lines.size {
    if spare.can_serve(lines[i]) {
      result is some(first) and (ends[first] < ends[i] or (ends[first] == ends[i] and first <= i))
    }
  }

  var soonest: Size? = none
  for i in 0..lines.size {
    if soonest is some(first) and ends[first] <= ends[i] { continue }
    if spare.can_serve(lines[i]) { soonest = i }
  }

  soonest
}

// Adds packs to the lines that aren't fixed. Returns the line that got each pack, in order.
pub fn share(edit lines: List<Line>, limits: Limits) -> List<Size> {
  proved require is_within(lines, limits)
  proved require every line in lines { line.is_fixed() or line.packs == 0 }

  claim is_within(lines, limits)
  claim lines.size == old lines.size
  claim every i, before in old lines {
    lines[i] == Line { ..before, packs: lines[i].packs }
      and if before.is_fixed() or before.boat is none {
        lines[i].packs == before.packs
      } else {
        lines[i].packs <= max(0, before.wanted)
      }
  }

  claim wastes_nothing(lines, limits)
  claim is_fair(lines, limits)
  claim crowds_nobody_out(lines, limits)

  var spare = Spare {
    packs: supplies.by_supply(supply => limits.warehouse.at(supply) - packs_of(lines, supply)),
    room: List.filled_by(limits.boats.size, boat => limits.boats[boat] - load_of(lines, boat)),
  }

  var ends = lines.map(line => line.runs_out())
  var turns = List<Size>()

  while next_in_turn(lines, ends, spare) is some(next) {
    decreases spare.packs.maize + spare.packs.beans + spare.packs.oil + spare.packs.soap
    invariant ends.size == lines.size and spare.room.size == limits.boats.size
    invariant every supply: Supply {
      0 <= spare.packs.at(supply) == limits.warehouse.at(supply) - sent(lines, supply)
    }

    invariant every boat in 0..limits.boats.size {
      0 <= spare.room[boat].units == limits.boats[boat].units - carried(lines, boat)
    }

    invariant every i in 0..lines.size { ends[i] == lines[i].runs_out() }
    invariant is_fair(lines, limits)
    invariant crowds_nobody_out(lines, limits)

    spec earlier = lines
    prove lines[next].packs <= sent(lines, lines[next].supply)
    edit line = lines[next]
    proof cover.more_packs_last_longer(line.need, line.packs, line.packs + 1)
    line.packs += 1
    spare.packs.at(line.supply) -= 1
    spare.room[line.boat else panic("only a line with a boat is served")] -= line.need.pack
    ends[next] = line.runs_out()
    turns.push(next)
    proof a_turn_crowds_nobody_out(earlier, lines, next, limits)
  }

  turns
}
