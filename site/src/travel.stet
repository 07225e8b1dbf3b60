// How long sound takes to reach a post. Every trace, sound and arc is timed by this file.
import ./grid { Point, meters_per_cell }
import ./stretch { Stretch }

// In meters a second.
pub const speed_of_sound = 343

// A post tells time in ticks, and listens for long enough to hear the far corner of the grid.
pub const ms_per_tick = 25
pub const tick_count = 290

pub type Tick = Int where 0 <= it < tick_count

const cm_per_cell = meters_per_cell * 100

// A place that may lie between grid points, in centimeters.
pub data Spot { x: Int, y: Int }
  where 0 <= x <= grid.last_column * cm_per_cell and 0 <= y <= grid.last_row * cm_per_cell

pub fn spot_at(point: Point) -> Spot { Spot { x: point.x * cm_per_cell, y: point.y * cm_per_cell } }

// Cuts a stretch into pieces of about `meters` each, and returns the middle of each piece.
pub fn spots_along(line: Stretch, meters: Int) -> List<Spot> {
  (from, to) = (spot_at(line.from), spot_at(line.to))
  count = (squared_distance(from, to).isqrt() + meters * 50) / (meters * 100)
  List.filled_by(count, i => Spot {
    x: from.x + (to.x - from.x) * (2 * i + 1) / (2 * count),
    y: from.y + (to.y - from.y) * (2 * i + 1) / (2 * count),
  })
}

pub fn squared_distance(one: Spot, other: Spot) -> Int {
  claim result >= 0 and (result == 0) == (one == other)

  (one.x - other.x) * (one.x - other.x) + (one.y - other.y) * (one.y - other.y)
}

// The tick during which sound from `source` reaches `post`.
pub fn arrival_tick(source: Spot, post: Point) -> Tick {
  // Sound hasn't got there before that tick begins, and has by the time that it ends.
  spec squared_mm = 100 * squared_distance(source, spot_at(post))
  spec mm_per_tick = speed_of_sound * ms_per_tick
  claim (result * mm_per_tick) * (result * mm_per_tick) <= squared_mm
  claim squared_mm < ((result + 1) * mm_per_tick) * ((result + 1) * mm_per_tick)

  millimeters = (100 * squared_distance(source, spot_at(post))).isqrt()
  millimeters / (speed_of_sound * ms_per_tick)
}

// These two take a time in ticks, which may be part of the way through one.
pub fn seconds(ticks: F64) -> F64 { ticks * F64(ms_per_tick) / 1000.0 }
pub fn meters(ticks: F64) -> F64 { seconds(ticks) * F64(speed_of_sound) }
