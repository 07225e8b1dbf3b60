// What's saved of a round. It has only the player's moves, and the round is rebuilt by making them
// again, so nothing that's been saved can break a round's rules. A chase is saved as its rounds,
// and is resumed only if they and their allowances fit together.
import json { Json }
import ./chase { Chase }
import ./figure { Figure }
import ./grid { Point }
import ./round { Post, Round }
import ./storm { Number, Storm }
import ./stretch { Stretch }
import ./thunder { Clap }

pub data Progress {
  storm: Storm,
  posts: List<PlacedPost>,
  lines: List<Stretch>,
  has_flashed: Bool,
  was_seen_before: Bool = false,
  allowance: Size? = none,
  has_taken_back: Bool = false,
}

pub Progress is Json

pub data PlacedPost { place: Point, arcs: List<Clap> }
pub PlacedPost is Json

pub fn Progress.of(played: Round) -> Progress {
  Progress {
    storm: played.storm,
    posts: played.posts.map(post => PlacedPost { place: post.place, arcs: post.arcs }),
    lines: played.sketch.links,
    has_flashed: played.has_flashed,
    was_seen_before: played.was_seen_before,
    allowance: played.allowance,
    has_taken_back: played.has_taken_back,
  }
}

// Whether a round would accept all of the saved posts.
spec fn Progress.has_legal_posts(self) -> Bool {
  @posts.size <= @storm.level.posts
    and (@has_flashed or @posts.size <= (@allowance else @posts.size))
    and every i, post in @posts {
      post.place.is_clear_of_cloud()
        and every earlier in 0..i { @posts[earlier].place != post.place }
    }
}

spec fn are_restored(posts: [Post], saved: [PlacedPost]) -> Bool {
  posts.size == saved.size and every i, post in posts {
    post.place == saved[i].place
      and post.arcs == post.trace.claps().filter(clap => saved[i].arcs.has(clap))
  }
}

pub fn Progress.resume(self) -> Round {
  claim result.storm == @storm and result.has_flashed == @has_flashed
  claim result.allowance == @allowance and result.has_taken_back == @has_taken_back
  claim result.was_seen_before == (@has_flashed and @was_seen_before)
  claim result.sketch.is_drawn_by(@lines.filter(line => line.is_in_cloud()))
  claim if @has_legal_posts() { are_restored(result.posts, @posts) }

  var resumed = Round(@storm, allowance: @allowance, has_taken_back: @has_taken_back)
  resumed.set_sketch(Figure.of(@lines.filter(line => line.is_in_cloud())))

  // The posts come after the flash, since some may be free ones that are over a chase's allowance.
  if @has_flashed { resumed.flash(@was_seen_before) }
  for i, post in @posts {
    invariant if @has_legal_posts() { are_restored(resumed.posts, @posts[..i]) }

    if resumed.place_post(post.place) { resumed.set_arcs(resumed.posts.size - 1, post.arcs) }
  }

  resumed
}

// What's saved of a round brings back that very round.
pub proof fn nothing_is_lost(played: Round) {
  claim if Progress.of(played) returns saved {
    if saved.resume() returns resumed { resumed == played }
  }

  figure.links_redraw_it(Progress.of(played).resume().sketch, played.sketch)
}

pub data ChaseProgress { flashed: List<Progress>, round: Progress }
pub ChaseProgress is Json

pub fn ChaseProgress.of(played: Chase) -> ChaseProgress {
  ChaseProgress {
    flashed: played.flashed.map(done => Progress.of(done)),
    round: Progress.of(played.round),
  }
}

pub fn ChaseProgress.number(self) -> Number { @round.storm.number }

// Returns none if what was saved breaks a chase's rules.
pub fn ChaseProgress.resume(self) -> Chase? {
  Chase.of(@flashed.map(done => done.resume()), @round.resume())
}

// What's saved of a chase brings back that very chase, so a reload returns no post.
pub proof fn no_chase_is_lost(played: Chase) {
  claim if ChaseProgress.of(played) returns saved {
    if saved.resume() returns resumed { resumed == played }
  }

  // Each of its rounds comes back, and those still fit together.
  nothing_is_lost(played.round)
  prove every done in played.flashed { Progress.of(done).resume() == done } by {
    nothing_is_lost(done)
  }
}
