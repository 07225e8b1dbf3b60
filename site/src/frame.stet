// Where the grid lies in the picture of the sky, whose y counts down from the top.
import ./grid { Point }
import ./travel

pub const cell = 40.0
pub const width = 880.0
pub const height = 660.0
pub const ground = 610.0

const margin = 40.0

pub fn x(column: Int) -> F64 { margin + F64(column) * cell }
pub fn y(row: Int) -> F64 { ground - F64(row) * cell }

// How far sound goes across the picture in this many ticks.
pub fn distance(ticks: F64) -> F64 { travel.meters(ticks) / F64(grid.meters_per_cell) * cell }

// An SVG transform that moves the origin to a grid point.
pub fn move_to(point: Point) -> Text { "translate({x(point.x)} {y(point.y)})" }

// A position on the grid, in cells, that needn't be a whole point.
pub data Position { x: F64, y: F64 }

// The event gives pixels on the screen, and the picture may be drawn at any size.
pub fn position_of(event: PointerEvent) -> Position {
  scale = width / event.width
  Position { x: (event.x * scale - margin) / cell, y: (ground - event.y * scale) / cell }
}

pub fn Position.nearest(self, points: [Point]) -> Point {
  points.min_by(point => (F64(point.x) - @x).hypot(F64(point.y) - @y))
    else panic("there are no points to choose from")
}
