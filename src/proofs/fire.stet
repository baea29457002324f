// Why taking a firebreak away can only bring the fire sooner.
part of fire

// The fire could arrive at these minutes, if it were sometimes held up.
pub spec fn could_happen(drill: Exercise, firebreaks: Set<Cell>, arrivals: Arrivals) -> Bool {
  never_jumps(drill, firebreaks, arrivals)
    and spares_safe_ground(drill, arrivals)
    and every _, minute in arrivals { minute >= 0 }
}

// Taking firebreaks away leaves the fire every path that it had.
pub proof fn keeps_its_paths(
  drill: Exercise,
  more: Set<Cell>,
  fewer: Set<Cell>,
  arrivals: Arrivals,
) {
  require could_happen(drill, more, arrivals), every cell in fewer { more.has(cell) }

  claim could_happen(drill, fewer, arrivals)
}

// A fire that's never held up gets everywhere at least as soon as any other could.
pub proof fn is_soonest(
  drill: Exercise,
  firebreaks: Set<Cell>,
  other: Arrivals,
  arrivals: Arrivals,
) {
  require could_happen(drill, firebreaks, other)
  require is_never_held_up(drill, firebreaks, arrivals), arrivals.get(drill.ignition) == 0

  claim flood.is_no_later(other, arrivals)

  prove every cell, minute in other { arrivals.get(cell) is some(sooner) and sooner <= minute } by {
    is_soonest_until(drill, firebreaks, other, arrivals, minute)
  }
}

proof fn is_soonest_until(
  drill: Exercise,
  firebreaks: Set<Cell>,
  other: Arrivals,
  arrivals: Arrivals,
  until: Int,
) {
  require could_happen(drill, firebreaks, other)
  require is_never_held_up(drill, firebreaks, arrivals), arrivals.get(drill.ignition) == 0

  claim every cell, minute in other {
    if minute <= until { arrivals.get(cell) is some(sooner) and sooner <= minute }
  }

  crossings_keep_order(drill)
  if until >= 0 {
    is_soonest_until(drill, firebreaks, other, arrivals, until - 1)
  }
}
