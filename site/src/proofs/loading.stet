// The lemmas that follow a plan's totals from boat to boat, and from stop to stop.
part of loading

spec fn sent_on(lines: [Line], supply: Supply, boat: Int) -> Int {
  lines.sum(line => if line.supply == supply and line.boat == boat { line.packs } else { 0 })
}

spec fn sent_on_first(lines: [Line], supply: Supply, boats: Int) -> Int {
  lines.sum(line => if line.supply == supply and line.boat is some(at) and at < boats {
    line.packs
  } else {
    0
  })
}

proof fn one_more_boat(lines: [Line], boat: Size) {
  claim every supply: Supply {
    sent_on_first(lines, supply, boat + 1)
      == sent_on_first(lines, supply, boat) + sent_on(lines, supply, boat)
  }
}

proof fn packs_have_a_boat(plan: Plan) {
  claim every at, shelter in plan.sheet.shelters {
    if gets_packs(plan, at) { plan.sheet.boat_of(shelter) is not none }
  }

  claim every supply: Supply {
    sent_on_first(plan.lines, supply, plan.sheet.boats.size)
      == sharing.sent(plan.lines, supply) + plan.sheet.afloat(supply)
  } by {
    packs_are_sent_or_aboard(plan, supply)
  }
}

proof fn four_more_lines(lines: [Line], from: Int, amount: fn(Line) -> Int) {
  require 0 <= from and from + 4 <= lines.size
  claim lines[..from + 4].sum(amount)
    == lines[..from].sum(amount)
      + amount(lines[from])
      + amount(lines[from + 1])
      + amount(lines[from + 2])
      + amount(lines[from + 3])

  prove lines[..from + 1].sum(amount) == lines[..from].sum(amount) + amount(lines[from])
}

proof fn one_more_shelter(plan: Plan, at: Size, boat: Size) {
  require at < plan.sheet.shelters.size

  spec is_on_boat = plan.sheet.boat_of(plan.sheet.shelters[at]) == boat
  spec before = plan.lines[..at * 4]
  spec after = plan.lines[..(at + 1) * 4]
  spec weight = plan.sheet.terms.maize.pack.units * plan.line_for(at, :maize).packs
    + plan.sheet.terms.beans.pack.units * plan.line_for(at, :beans).packs
    + plan.sheet.terms.oil.pack.units * plan.line_for(at, :oil).packs
    + plan.sheet.terms.soap.pack.units * plan.line_for(at, :soap).packs
  claim sharing.carried(after, boat)
    == sharing.carried(before, boat) + if is_on_boat { weight } else { 0 }
  claim every supply: Supply {
    sent_on(after, supply, boat)
      == sent_on(before, supply, boat)
        + if is_on_boat { plan.line_for(at, supply).packs } else { 0 }
  } by {
    four_more_lines(plan.lines, at * 4, line => if line.supply == supply and line.boat == boat {
      line.packs
    } else {
      0
    })
  }

  prove every supply: Supply {
    line = plan.line_for(at, supply)
    line.supply == supply
      and line.need.pack == plan.sheet.terms.at(supply).pack
      and (line.packs == 0 or (line.boat == boat) == is_on_boat)
  }

  four_more_lines(plan.lines, at * 4, line => if line.boat == boat {
    line.need.pack.units * line.packs
  } else {
    0
  })
}
