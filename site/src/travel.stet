// How long sound takes to reach a post. Every trace, sound and arc is timed by this file.
import ./grid { Point, meters_per_cell }
import ./stretch { Stretch }

// In meters a second.
pub const speed_of_sound = 343

// A post tells time in ticks, and listens for long enough to hear the far corner of the grid.
pub const ms_per_tick = 25
pub const tick_count = 290

pub type Tick = Int where 0 <= it < tick_count

const cm_per_cell = meters_per_cell * 100

// A place that may lie between grid points, in centimeters.
pub data Spot { x: Int, y: Int }
  where 0 <= x <= grid.last_column * cm_per_cell and 0 <= y <= grid.last_row * cm_per_cell

pub fn spot_at(point: Point) -> Spot {
  claim result.x == 10_000 * point.x and result.y == 10_000 * point.y

  Spot { x: point.x * cm_per_cell, y: point.y * cm_per_cell }
}

// Cuts a stretch into pieces of about `meters` each, and returns the middle of each piece.
pub fn spots_along(line: Stretch, meters: Int) -> List<Spot> {
  require 1 <= meters <= 1000
  claim never panics

  // The number of pieces is the stretch's length over `meters`, to the nearest whole number.
  spec squared_meters = 100 * 100 * (line.across() * line.across() + line.up() * line.up())
  spec under = max(2 * result.size - 1, 0) * meters
  spec over = (2 * result.size + 1) * meters
  claim under * under <= 4 * squared_meters < over * over
  claim every i, spot in result { is_part_way(spot, line, 2 * i + 1, 2 * result.size) }

  (from, to) = (spot_at(line.from), spot_at(line.to))
  count = (squared_distance(from, to).isqrt() + meters * 50) / (meters * 100)
  proof rounds_to_nearest(
    squared_distance(from, to),
    squared_distance(from, to).isqrt(),
    meters,
    count,
  )
  prove squared_distance(from, to) == 10_000 * squared_meters
  List.filled_by(count, i => Spot {
    x: from.x + (to.x - from.x) * (2 * i + 1) / (2 * count),
    y: from.y + (to.y - from.y) * (2 * i + 1) / (2 * count),
  })
}

proof fn rounds_to_nearest(squared_cm: Int, cm: Int, meters: Int, count: Int) {
  require cm >= 0 and cm * cm <= squared_cm < (cm + 1) * (cm + 1)
  require meters >= 1 and count == (cm + meters * 50) / (meters * 100)

  spec under = max(2 * count - 1, 0) * meters
  spec over = (2 * count + 1) * meters
  claim 2500 * (under * under) <= squared_cm < 2500 * (over * over)

  squares_keep_order(50 * under, cm)
  squares_keep_order(cm + 1, 50 * over)
}

proof fn squares_keep_order(less: Int, more: Int) {
  require 0 <= less <= more

  claim less * less <= more * more
}

// Whether a spot is `parts` out of `whole` along a stretch, in whole centimeters from its start.
pub spec fn is_part_way(spot: Spot, line: Stretch, parts: Int, whole: Int) -> Bool {
  is_quotient(spot.x - 10_000 * line.from.x, 10_000 * line.across() * parts, whole)
    and is_quotient(spot.y - 10_000 * line.from.y, 10_000 * line.up() * parts, whole)
}

// It's rounded toward zero.
pub spec fn is_quotient(value: Int, total: Int, divisor: Int) -> Bool {
  left_over = total - value * divisor
  if total >= 0 { 0 <= left_over < divisor } else { -divisor < left_over <= 0 }
}

pub fn squared_distance(one: Spot, other: Spot) -> Int {
  claim result >= 0 and (result == 0) == (one == other)

  (one.x - other.x) * (one.x - other.x) + (one.y - other.y) * (one.y - other.y)
}

// The tick during which sound from `source` reaches `post`.
pub fn arrival_tick(source: Spot, post: Point) -> Tick {
  // Sound hasn't got there before that tick begins, and has by the time that it ends.
  spec squared_mm = 100 * squared_distance(source, spot_at(post))
  spec mm_per_tick = speed_of_sound * ms_per_tick
  claim (result * mm_per_tick) * (result * mm_per_tick) <= squared_mm
  claim squared_mm < ((result + 1) * mm_per_tick) * ((result + 1) * mm_per_tick)
  claim every tick in 0..tick_count { arrives_during(tick, source, post) == (tick == result) }
  claim never panics

  millimeters = (100 * squared_distance(source, spot_at(post))).isqrt()
  millimeters / (speed_of_sound * ms_per_tick)
}

// Whether sound from `source` reaches `post` during a tick, in which it goes 8,575 mm. This is
// worked out afresh, so that it shares no slip with the code above.
pub spec fn arrives_during(tick: Int, source: Spot, post: Point) -> Bool {
  (across, up) = (10 * source.x - 100_000 * post.x, 10 * source.y - 100_000 * post.y)
  (near, far) = (8575 * tick, 8575 * (tick + 1))
  near * near <= across * across + up * up < far * far
}

// These two take a time in ticks, which may be part of the way through one.
pub fn seconds(ticks: F64) -> F64 { ticks * F64(ms_per_tick) / 1000.0 }
pub fn meters(ticks: F64) -> F64 { seconds(ticks) * F64(speed_of_sound) }
