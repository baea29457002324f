// The spread model. It uses only whole numbers, so every machine gives the same minutes.
import ./exercise { Exercise, Pace, Wind }
import ./flood { Arrivals, StepMinutes }
import ./grid { Cell, Direction, Eighths }

// For each km/h of wind, the percent that's added to the fire's speed, and to its time. The angle
// is from where the wind comes from, so 4 is the head of the fire and 0 is its back.
table wind_effect(angle: Eighths) -> (u8, u8) {
  4 => (10, 0)
  3 => (5, 0)
  2 => (0, 0)
  1 => (0, 3)
  0 => (0, 5)
}

// The minutes for the fire to cross a cell and reach its neighbor, rounded up.
pub fn crossing_minutes(still_air: Pace, wind: Wind, direction: Direction) -> StepMinutes {
  (boost, drag) = wind_effect(direction.angle_to(wind.from))
  meters = if direction.is_diagonal() { 141 } else { 100 }
  (still_air * meters * (100 + wind.speed * drag)).ceil_div(100 * (100 + wind.speed * boost))
}

// The fire arrives at the edge of a road, a creek or a firebreak, which is no place for a crew to
// be, and goes no further. It never arrives at safe ground.
fn step_minutes(
  drill: Exercise,
  firebreaks: Set<Cell>,
  from: Cell,
  direction: Direction,
) -> StepMinutes? {
  still_air = try (try drill.terrain(from)).burn_minutes
  if firebreaks.has(from) or drill.terrain(from.step(direction)) == :safe { return none }
  crossing_minutes(still_air, drill.wind, direction)
}

// Returns when the fire arrives at each cell. Where it escapes, that includes the cells just off
// the map.
pub fn spread(drill: Exercise, firebreaks: Set<Cell>) -> Arrivals uses nothing {
  flood.earliest(
    drill.ignition,
    goal: none,
    (from, direction) => step_minutes(drill, firebreaks, from, direction),
  )
}
