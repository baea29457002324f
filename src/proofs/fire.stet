// Why taking a firebreak away can only bring the fire sooner.
part of fire

// The fire could arrive at these minutes, if it were sometimes held up.
pub spec fn could_happen(drill: Exercise, firebreaks: Set<Cell>, arrivals: Arrivals) -> Bool {
  never_jumps(drill, firebreaks, arrivals)
    and spares_safe_ground(drill, arrivals)
    and every _, minute in arrivals { minute >= 0 }
}

// Taking firebreaks away leaves the fire every path that it had.
pub proof fn keeps_its_paths(
  drill: Exercise,
  more: Set<Cell>,
  fewer: Set<Cell>,
  arrivals: Arrivals,
) {
  require could_happen(drill, more, arrivals), every cell in fewer { more.has(cell) }

  claim could_happen(drill, fewer, arrivals)
}

// A fire that's never held up gets everywhere at least as soon as any other could.
pub proof fn is_soonest(
  drill: Exercise,
  firebreaks: Set<Cell>,
  other: Arrivals,
  arrivals: Arrivals,
) {
  require could_happen(drill, firebreaks, other)
  require is_never_held_up(drill, firebreaks, arrivals), is_lit(drill, arrivals)

  claim flood.is_no_later(other, arrivals)

  prove every cell, minute in other { arrivals.get(cell) is some(sooner) and sooner <= minute } by {
    is_soonest_until(drill, firebreaks, other, arrivals, minute)
  }
}

proof fn is_soonest_until(
  drill: Exercise,
  firebreaks: Set<Cell>,
  other: Arrivals,
  arrivals: Arrivals,
  until: Int,
) {
  require could_happen(drill, firebreaks, other)
  require is_never_held_up(drill, firebreaks, arrivals), is_lit(drill, arrivals)

  claim every cell, minute in other {
    if minute <= until { arrivals.get(cell) is some(sooner) and sooner <= minute }
  }

  crossings_keep_order(drill)
  if until >= 0 {
    is_soonest_until(drill, firebreaks, other, arrivals, until - 1)
  }
}

// Until this minute, `other` spreads at least as well as `drill`. They have one map, `other` has
// all of `drill`'s embers so far, and a crossing that ends by then in either does so in both.
pub spec fn is_matched(drill: Exercise, other: Exercise, until: Int) -> Bool {
  drill.rows == other.rows
    and drill.ignition == other.ignition
    and every spot in drill.spots {
      spot.minute > until or has_embers(other, spot.cell, spot.minute)
    }
    and every still_air: Pace {
      every way: Direction {
        every start: Int {
          min(crossing_end(drill.wind, drill.changes, still_air, way, start), until + 1)
            == min(crossing_end(other.wind, other.changes, still_air, way, start), until + 1)
        }
      }
    }
}

pub proof fn crossings_agree_before(drill: Exercise, without: Exercise, index: Size) {
  require index < drill.changes.size, without.changes == drill.changes.without(index)
  require without == Exercise { ..drill, changes: without.changes }

  claim is_matched(drill, without, drill.changes[index].minute)
  claim is_matched(without, drill, drill.changes[index].minute)

  until = drill.changes[index].minute
  prove every still_air: Pace {
    every way: Direction {
      every start: Int {
        min(crossing_end(drill.wind, drill.changes, still_air, way, start), until + 1)
          == min(crossing_end(drill.wind, without.changes, still_air, way, start), until + 1)
      }
    }
  } by {
    ignores_later(drill.wind, drill.changes, index, still_air, way, start, until)
    ignores_later(drill.wind, without.changes, index, still_air, way, start, until)
  }
}

pub spec fn keeps_up_until(leader: Arrivals, follower: Arrivals, until: Int) -> Bool {
  every cell, minute in leader {
    if minute <= until { follower.get(cell) is some(reached) and reached <= minute }
  }
}

// Every cell that has burnt in one fire burnt as soon in the other, so that gets as far by `now`.
pub proof fn follows(
  drill: Exercise,
  other: Exercise,
  firebreaks: Set<Cell>,
  other_firebreaks: Set<Cell>,
  leader: Arrivals,
  follower: Arrivals,
  now: Int,
) {
  require is_matched(drill, other, now), could_happen(drill, firebreaks, leader)
  require is_never_held_up(other, other_firebreaks, follower), is_lit(other, follower)
  require keeps_up_until(leader, follower, now - 1)
  require every cell, minute in leader {
    if minute < now and other_firebreaks.has(cell) { firebreaks.has(cell) }
  }

  claim keeps_up_until(leader, follower, now)

  crossings_keep_order(other)
}
