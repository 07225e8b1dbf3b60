// The round that's being played. Every change to it goes through this file.
import ./grid { Point }
import ./round { Round }
import ./storm { Storm }

pub var current = Round(Storm { level: :spark, number: 1 })

pub fn place_post(place: Point) { _ = @current.place_post(place) }
