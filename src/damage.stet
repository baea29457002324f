// What the fire burns.
import ./exercise { Exercise }
import ./fire
import ./flood
import ./grid { Cell, Direction }
import ./outcome { Outcome }

// Whether a cell catches alight if the fire arrives at it.
pub fn has_fuel(drill: Exercise, played: Outcome, cell: Cell) -> Bool {
  drill.terrain(cell)?.burn_minutes is not none and not played.firebreaks.has(cell)
}

spec fn burns(drill: Exercise, played: Outcome, cell: Cell) -> Bool {
  drill.terrain(cell) is some(:grass | :long_grass | :scrub | :forest | :house)
    and not played.firebreaks.has(cell)
}

pub data Damage { hectares: Int = 0, houses: Int = 0, escapes: Bool = false }

pub fn assess(drill: Exercise, played: Outcome) -> Damage {
  claim result.hectares == played.arrivals.keys().count(cell => burns(drill, played, cell))
  claim result.houses == played.arrivals.keys()
    .count(cell => burns(drill, played, cell) and drill.terrain(cell) == :house)
  claim result.escapes == any cell, _ in played.arrivals { drill.terrain(cell) is none }

  var total = Damage {}
  for cell, _ in played.arrivals {
    if drill.terrain(cell) is none { total.escapes = true }
    if not has_fuel(drill, played, cell) { continue }
    total.hectares += 1
    if drill.terrain(cell) == :house { total.houses += 1 }
  }

  total
}

// A fire that's called contained burns nothing at the edge of the map.
pub proof fn containment_is_real(drill: Exercise, played: Outcome, cell: Cell, way: Direction) {
  require fire.is_never_held_up(drill, played.firebreaks, played.arrivals)
  require played.arrivals.has(cell), burns(drill, played, cell)

  claim if assess(drill, played) returns total and not total.escapes {
    drill.terrain(cell.step(way)) is not none
  }

  prove flood.leads_to(cell, way, cell.step(way))
}
