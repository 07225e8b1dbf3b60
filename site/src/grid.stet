// The grid that everything stands on. It's a slice through the sky, with y counting up from the
// ground.
import json { Json }

pub const meters_per_cell = 100

pub const last_column = 20
pub const last_row = 14

// The cloud, and the rain under it, hide these columns from the ground up to `cloud_top`.
pub const cloud_left = 4
pub const cloud_right = 16
pub const cloud_top = 11

pub type Column = Int where 0 <= it <= last_column
pub type Row = Int where 0 <= it <= last_row

pub data Point { x: Column, y: Row }
pub Point is Ordered
pub Point is Json

// Returns none if that's off the grid.
pub fn point_at(x: Int, y: Int) -> Point? { Point { x: try Column.of(x), y: try Row.of(y) } }

pub fn Point.is_in_cloud(self) -> Bool { cloud_left <= @x <= cloud_right and @y <= cloud_top }

// A post has to stand at least two cells from the cloud.
pub fn Point.is_clear_of_cloud(self) -> Bool {
  claim result == every other: Point {
    if other.is_in_cloud() { (other.x - @x).abs() >= 2 or (other.y - @y).abs() >= 2 }
  }

  spec nearest = Point { x: @x.clamp(cloud_left, cloud_right), y: min(@y, cloud_top) }
  prove nearest.is_in_cloud()
  @x <= cloud_left - 2 or @x >= cloud_right + 2 or @y >= cloud_top + 2
}

pub const all_points: List<Point> = List.filled_by((last_column + 1) * (last_row + 1), i => Point {
  x: i / (last_row + 1),
  y: i % (last_row + 1),
})

pub const cloud_points: List<Point> = all_points.filter(point => point.is_in_cloud())

pub proof fn cloud_points_are_the_cloud() {
  claim every point: Point { cloud_points.has(point) == point.is_in_cloud() }

  prove every point: Point {
    if point.is_in_cloud() {
      cloud_points[(point.x - cloud_left) * (cloud_top + 1) + point.y] == point
    }
  }
}

// The points where a line or a post may go.
pub const usable_points: List<Point> =
  all_points.filter(point => point.is_in_cloud() or point.is_clear_of_cloud())

// A good place for a newcomer to begin.
pub const first_post_place = Point { x: 1, y: 4 }
