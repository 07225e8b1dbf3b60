// What's saved of a round. It has only the player's moves, and the round is rebuilt by making them
// again, so nothing that's been saved can break a round's rules.
import json { Json }
import ./figure { Figure }
import ./grid { Point }
import ./round { Round }
import ./storm { Storm }
import ./stretch { Stretch }
import ./thunder { Clap }

pub data Progress { storm: Storm, posts: List<PlacedPost>, lines: List<Stretch>, has_flashed: Bool }
pub Progress is Json

pub data PlacedPost { place: Point, arcs: List<Clap> }
pub PlacedPost is Json

pub fn Progress.of(played: Round) -> Progress {
  Progress {
    storm: played.storm,
    posts: played.posts.map(post => PlacedPost { place: post.place, arcs: post.arcs }),
    lines: played.sketch.links,
    has_flashed: played.has_flashed,
  }
}

pub fn Progress.resume(self) -> Round {
  var resumed = Round(@storm)
  for post in @posts {
    if resumed.place_post(post.place) { resumed.set_arcs(resumed.posts.size - 1, post.arcs) }
  }

  resumed.set_sketch(Figure.of(@lines.filter(line => line.is_in_cloud())))
  if @has_flashed { resumed.flash() }
  resumed
}
