// The lemmas by which light packs never crowd out a heavier one that's needed sooner.
part of sharing

proof fn all_is_ahead(waiting: Line, lines: [Line]) {
  claim if waiting.boat is some(boat) and (every line in lines { took_its_turn(line, waiting) }) {
    carried_ahead_of(waiting, lines) == carried(lines, boat)
  }

  if lines.size > 0 { all_is_ahead(waiting, lines[..lines.size - 1]) }
}

// One pack goes to the line that runs out first, of those that can take one.
spec fn is_turn(before: [Line], after: [Line], next: Size, limits: Limits) -> Bool {
  next < before.size == after.size
    and has_room(before[next], before, limits)
    and after[next].packs == before[next].packs + 1
    and after[next] == Line { ..before[next], packs: after[next].packs }
    and (every i, line in before { i == next or after[i] == line })
    and (every line in before {
      if line.is_waiting()
          and is_in_stock(line, before, limits)
          and has_room(line, before, limits) {
        before[next].runs_out() <= line.runs_out()
      }
    })
}

proof fn a_turn_crowds_nobody_out(before: [Line], after: [Line], next: Size, limits: Limits) {
  require is_turn(before, after, next, limits)
  require is_fair(before, limits) and crowds_nobody_out(before, limits)
  claim crowds_nobody_out(after, limits)

  prove every at in 0..after.size { is_not_crowded_out(after[at], after, limits) } by {
    keeps_its_place(before, after, next, limits, at)
  }
}

proof fn keeps_its_place(before: [Line], after: [Line], next: Size, limits: Limits, at: Size) {
  require is_turn(before, after, next, limits) and at < before.size
  require is_fair(before, limits) and is_not_crowded_out(before[at], before, limits)
  claim is_not_crowded_out(after[at], after, limits)

  waiting = after[at]
  if not waiting.is_waiting() or not is_in_stock(waiting, after, limits) { return }
  prove sent(before, waiting.supply) <= sent(after, waiting.supply)

  // While a line has room, nobody who's better off is served. After that, what's ahead only grows.
  if has_room(before[at], before, limits) {
    cover.more_packs_last_longer(waiting.need, before[at].packs, waiting.packs)
    prove every line in before { took_its_turn(line, before[at]) }
    prove every line in after { took_its_turn(line, waiting) }
    all_is_ahead(waiting, after)
  } else {
    prove weight_ahead_of(waiting, before[next]) <= weight_ahead_of(waiting, after[next])
    prove carried_ahead_of(waiting, before) <= carried_ahead_of(waiting, after)
  }
}
