// Where the grid lies in the picture of the sky, whose y counts down from the top.
import ./grid { Point }
import ./stretch { Stretch }
import ./travel

pub const cell = 40.0
pub const width = 880.0
pub const height = 660.0
pub const ground = 610.0

const margin = 40.0

pub fn x(column: Int) -> F64 { margin + F64(column) * cell }
pub fn y(row: Int) -> F64 { ground - F64(row) * cell }

// How far sound goes across the picture in this many ticks.
pub fn distance(ticks: F64) -> F64 { travel.meters(ticks) / F64(grid.meters_per_cell) * cell }

// An SVG transform that moves the origin to a grid point.
pub fn move_to(point: Point) -> Text { "translate({x(point.x)} {y(point.y)})" }

pub fn path(lines: [Stretch]) -> Text {
  lines.map(line => "M{x(line.from.x)} {y(line.from.y)}L{x(line.to.x)} {y(line.to.y)}").join("")
}

// A line that has no length is drawn as a dot, if it has round ends.
pub fn dots(points: [Point]) -> Text {
  points.map(point => "M{x(point.x)} {y(point.y)}h0").join("")
}

// A position on the grid, in cells, that needn't be a whole point.
pub data Position { x: F64, y: F64 }

// The event gives pixels on the screen, and the picture may be drawn at any size.
pub fn position_of(event: PointerEvent) -> Position {
  scale = width / event.width
  Position { x: (event.x * scale - margin) / cell, y: (ground - event.y * scale) / cell }
}

pub fn Position.of(point: Point) -> Position { Position { x: F64(point.x), y: F64(point.y) } }

pub fn Position.distance_to(self, other: Position) -> F64 { (other.x - @x).hypot(other.y - @y) }

pub fn Position.toward(self, other: Position, fraction: F64) -> Position {
  Position { x: @x + (other.x - @x) * fraction, y: @y + (other.y - @y) * fraction }
}

// Whether the straight way from here to `other` cuts through a line.
pub fn Position.crosses(self, other: Position, line: Stretch) -> Bool {
  (from, to) = (Position.of(line.from), Position.of(line.to))
  turn(from, to, self) * turn(from, to, other) < 0.0
    and turn(self, other, from) * turn(self, other, to) < 0.0
}

// This is positive if the way through three positions turns left, and negative if it turns right.
fn turn(first: Position, second: Position, third: Position) -> F64 {
  (second.x - first.x) * (third.y - first.y) - (second.y - first.y) * (third.x - first.x)
}

// This stops short of the grid point above the post, so that can still be chosen.
pub fn Position.is_on_letter_of(self, post: Point) -> Bool {
  (@x - F64(post.x)).abs() < 0.5 and 0.0 < @y - F64(post.y) < 0.97
}

pub fn Position.nearest(self, points: [Point]) -> Point {
  points.min_by(point => @distance_to(Position.of(point)))
    else panic("there are no points to choose from")
}
