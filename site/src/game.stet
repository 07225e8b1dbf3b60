// The round that's being played. Every change to it goes through this file.
import ./grid { Point }
import ./round { Round }
import ./storm { Storm }
import ./thunder { Clap }

pub var current = Round(Storm { level: :spark, number: 1 })

pub fn place_post(place: Point) { _ = @current.place_post(place) }

pub fn set_arcs(index: Int, claps: [Clap]) { @current.set_arcs(index, claps) }

pub fn toggle_arc(index: Int, clap: Clap) {
  arcs = @current.posts[index].arcs
  set_arcs(index, if arcs.has(clap) { arcs.filter(other => other != clap) } else { arcs + [clap] })
}
