// Places and directions on a map.

// A square of ground, 100 m on each side, and so a hectare. `x` counts east and `y` south, from 0.
pub data Cell { x: Int, y: Int }

// The points of the compass, clockwise.
pub table Direction | label: Str | dx: Int | dy: Int {
  north             | "N"        | 0       | -1
  north_east        | "NE"       | 1       | -1
  east              | "E"        | 1       | 0
  south_east        | "SE"       | 1       | 1
  south             | "S"        | 0       | 1
  south_west        | "SW"       | -1      | 1
  west              | "W"        | -1      | 0
  north_west        | "NW"       | -1      | -1
}

pub fn Cell.step(self, direction: Direction) -> Cell {
  Cell { x: @x + direction.dx, y: @y + direction.dy }
}

// The column and the row, counted from 1 as people do.
pub fn Cell.label(self) -> Text { "{@x + 1},{@y + 1}" }

pub fn Direction.is_diagonal(self) -> Bool { @dx != 0 and @dy != 0 }

// The angle between two directions, in eighths of a turn.
pub type Eighths = Int where 0 <= it <= 4

pub fn Direction.angle_to(self, other: Direction) -> Eighths {
  apart = (Int(self) - Int(other)).abs()
  min(apart, 8 - apart)
}

// The directions in which a crew moves. A line of such steps has no gap that fire could slip
// through.
pub const sides: [Direction; 4] = [:north, :east, :south, :west]

pub spec fn share_a_side(a: Cell, b: Cell) -> Bool { (a.x - b.x).abs() + (a.y - b.y).abs() == 1 }

pub fn Cell.is_beside(self, other: Cell) -> Bool {
  claim result == share_a_side(self, other)

  sides.any(side => @step(side) == other)
}
