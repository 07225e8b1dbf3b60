// What a player can do to a round, apart from flashing it. A chase passes these on to its round.
import ./grid { Point }
import ./round { Round }
import ./sketch { Sketch }
import ./thunder { Clap }

pub type Move =
  | place_post(Point)
  | take_back
  | set_arcs(index: Int, claps: List<Clap>)
  | toggle_arc(index: Int, clap: Clap)
  | set_sketch(Sketch)

pub fn Move.make(self, edit round: Round) {
  claim round.storm == old round.storm and round.allowance == old round.allowance
  claim round.has_flashed == old round.has_flashed
  claim if round.has_flashed { round.sketch == old round.sketch }
  claim round.posts.size - old round.posts.size == match self {
    :place_post(place) if (old round).can_place(place) => 1
    :take_back if (old round).can_take_back() => -1
    else => 0
  }

  match self {
    :place_post(place) => _ = round.place_post(place)
    :take_back => round.take_back()
    :set_arcs(index, claps) => round.set_arcs(index, claps)
    :toggle_arc(index, clap) => round.toggle_arc(index, clap)
    :set_sketch(sketch) => round.set_sketch(sketch.figure)
  }
}
