// One storm being played: its hidden bolt, the posts that have heard it, and the player's sketch.
import ./figure { Figure }
import ./grid { Point }
import ./mirror
import ./score { Score }
import ./storm { Storm }
import ./stretch { Stretch }
import ./thunder { Clap, Trace, hear }

// `arcs` has the claps that the player has selected.
pub data Post { place: Point, trace: Trace, arcs: List<Clap> = [] }

pub type Round {
  pub readonly storm: Storm,
  bolt: Figure,
  // In a chase, how many posts can be spared for this storm. A single storm has none.
  pub readonly allowance: Size?,
  pub readonly posts: List<Post> = [],
  pub readonly sketch: Figure = Figure(),
  pub readonly has_flashed: Bool = false,
  // Whether an earlier round had already shown this bolt when this one flashed.
  pub readonly was_seen_before: Bool = false,
  pub readonly has_taken_back: Bool,
}
  // There's only one strike, and every post hears that one.
  claim @bolt == Figure.of(@storm.bolt().stretches)
  claim every post in @posts { post.trace == hear(@bolt, post.place) }
  claim @posts.size <= @storm.level.posts
  claim if @allowance is some(spared) and not @has_flashed { @posts.size <= spared }
  claim every post in @posts { post.place.is_clear_of_cloud() }
  claim every later in 0..@posts.size {
    every earlier in 0..later { @posts[earlier].place != @posts[later].place }
  }
  // A post's arcs are some of the claps that it heard, in order and with no repeats.
  claim every post in @posts {
    post.arcs == post.trace.claps().filter(clap => post.arcs.has(clap))
  }
  claim @bolt.is_in_cloud() and @sketch.is_in_cloud()
  claim if @was_seen_before { @has_flashed }
  // A take-back that's been used stays used.
  claim every method {
    if old @has_taken_back { @has_taken_back }
  }
  // The only post that ever leaves its place is the newest, by a single storm's one take-back.
  claim every method {
    every i, post in old @posts {
      (i < @posts.size and @posts[i].place == post.place)
        or (i == old @posts.size - 1
          and @has_taken_back
          and not (old @has_taken_back or old @has_flashed or old @is_in_chase()))
    }
  }

pub fn Round.new(storm: Storm, allowance: Size? = none, has_taken_back: Bool = false) -> Round {
  claim result.storm == storm and result.posts.is_empty() and result.sketch.is_empty()
  claim result.allowance == allowance and not result.has_flashed
  claim result.has_taken_back == has_taken_back

  Round { storm, bolt: Figure.of(storm.bolt().stretches), allowance, has_taken_back }
}

pub fn Round.is_in_chase(self) -> Bool { @allowance is not none }

// How many more posts the round would accept now. After the flash, they cost a chase nothing.
pub fn Round.posts_left(self) -> Int {
  if @allowance is some(spared) and not @has_flashed {
    min(spared, @storm.level.posts) - @posts.size
  } else {
    @storm.level.posts - @posts.size
  }
}

// How many posts have to agree for a point to glow or a mirror line to show, once `placed` of them
// stand. A chase can't afford to wait for all of the level's.
fn Round.quorum(self, placed: Int) -> Int {
  claim result == if @allowance is none { @storm.level.posts } else { max(placed, 1) }

  if @is_in_chase() { max(placed, 1) } else { @storm.level.posts }
}

// Whether there's work that would be lost by leaving.
pub fn Round.is_under_way(self) -> Bool {
  claim if @posts.size > 0 or @sketch.links.size > 0 {
    result == not @has_flashed
  } else {
    not result
  }

  not @has_flashed and not (@posts.is_empty() and @sketch.is_empty())
}

pub fn Round.post_at(self, place: Point) -> Int? { @posts.find_where(post => post.place == place) }

pub fn Round.can_place(self, place: Point) -> Bool {
  claim result
    == (place.is_clear_of_cloud()
      and @posts.size < @storm.level.posts
      and (if @allowance is some(spared) { @has_flashed or @posts.size < spared } else { true })
      and every post in @posts { post.place != place })

  place.is_clear_of_cloud() and @posts_left() > 0 and @post_at(place) is none
}

// Returns false if a post can't go there. One may still be placed after the flash, just to listen.
pub fn Round.place_post(edit self, place: Point) -> Bool {
  claim result == old @can_place(place)
  claim identical(self, Round { ..old self, posts: @posts })
  claim if result {
    @posts.size == old @posts.size + 1 and @posts[..old @posts.size] == old @posts
  } else {
    @posts == old @posts
  }

  claim if result {
    @posts[@posts.size - 1].place == place and @posts[@posts.size - 1].arcs.is_empty()
  }

  if not @can_place(place) { return false }
  @posts.push(Post { place, trace: hear(@bolt, place) })
  true
}

// A chase has no take-back, since a post that it has spent never comes back.
pub fn Round.can_take_back(self) -> Bool {
  claim result
    == (@posts.size > 0 and not @has_taken_back and not @has_flashed and @allowance is none)

  not (@posts.is_empty() or @has_taken_back or @has_flashed or @is_in_chase())
}

// Removes the newest post, if the round allows that.
pub fn Round.take_back(edit self) {
  claim if old @can_take_back() {
    identical(self, Round { ..old self, posts: @posts, has_taken_back: true })
      and @posts == (old @posts)[..old @posts.size - 1]
  } else {
    identical(self, old self)
  }

  // The player gets the post back, and may put it in the same place.
  claim if old @can_take_back() { @can_place((old @posts)[old @posts.size - 1].place) }

  if not @can_take_back() { return }
  _ = @posts.pop()
  @has_taken_back = true
}

// The player is warned of a mirror line only until the flash.
pub fn Round.mirror_line(self) -> Stretch? {
  claim result
    == if @has_flashed {
      none
    } else {
      mirror.line_of(@posts.map(post => post.place), @quorum(@posts.size))
    }

  if @has_flashed { return none }
  mirror.line_of(@posts.map(post => post.place), @quorum(@posts.size))
}

// The mirror line that one more post would make.
pub fn Round.mirror_line_with(self, place: Point) -> Stretch? {
  claim result
    == if @can_place(place) and not @has_flashed {
      mirror.line_of(@posts.map(post => post.place) + [place], @quorum(@posts.size + 1))
    } else {
      none
    }

  if @has_flashed or not @can_place(place) { return none }
  mirror.line_of(@posts.map(post => post.place) + [place], @quorum(@posts.size + 1))
}

// Any of these that the post didn't hear are left out.
pub fn Round.set_arcs(edit self, index: Int, claps: [Clap]) {
  require 0 <= index < @posts.size
  claim identical(self, Round { ..old self, posts: @posts })
  claim @posts.size == old @posts.size
  claim every i, post in @posts { post.place == (old @posts)[i].place }
  claim every i, post in @posts { i == index or post == (old @posts)[i] }
  claim @posts[index].arcs == (old @posts)[index].trace.claps().filter(clap => claps.has(clap))

  @posts[index].arcs = @posts[index].trace.claps().filter(clap => claps.has(clap))
}

// Switches one clap that the post heard, and no other.
pub fn Round.toggle_arc(edit self, index: Int, clap: Clap) {
  require 0 <= index < @posts.size
  claim identical(self, Round { ..old self, posts: @posts })
  claim @posts.size == old @posts.size and @posts[index].place == (old @posts)[index].place
  claim every i, post in @posts { i == index or post == (old @posts)[i] }
  claim every heard in @posts[index].trace.claps() {
    (@posts[index].arcs.has(heard) != (old @posts)[index].arcs.has(heard)) == (heard == clap)
  }

  arcs = @posts[index].arcs
  @set_arcs(index, if arcs.has(clap) { arcs.filter(other => other != clap) } else { arcs + [clap] })
}

// Once the bolt has been seen, the sketch can't be touched up.
pub fn Round.set_sketch(edit self, take sketch: Figure) {
  proved require sketch.is_in_cloud()
  claim identical(
    self,
    if old @has_flashed { old self } else { Round { ..old self, sketch: old sketch } },
  )

  if not @has_flashed { @sketch = sketch }
}

pub fn Round.flash(edit self, was_seen_before: Bool) {
  claim identical(self, Round { ..old self, has_flashed: true, was_seen_before })

  @has_flashed = true
  @was_seen_before = was_seen_before
}

// A round gives out its bolt only after the flash.
pub fn Round.revealed_bolt(self) -> Figure? {
  claim if @has_flashed { result == @bolt } else { result is none }

  if @has_flashed { @bolt } else { none }
}

pub fn Round.score(self) -> Score? {
  claim if @has_flashed { result == score.of(@sketch, @bolt) } else { result is none }
  claim if result is some(scored) and not @bolt.is_empty() {
    (scored.points() == 100) == (@sketch == @bolt)
  }

  score.of(@sketch, try @revealed_bolt())
}

// A point in the cloud, and how many posts have an arc through it. It glows if that's all the posts
// that the level has, or in a chase, all those placed so far.
pub data Crossing { key point: Point, posts: Int, glows: Bool }

spec fn Post.has_arc_through(self, point: Point) -> Bool {
  any clap in @arcs { clap.could_be_from(point, @place) }
}

// The points where the arcs of two or more posts agree, or those on the arcs of a chase's lone
// post.
pub fn Round.crossings(self) -> List<Crossing> {
  spec least = if @is_in_chase() and @posts.size <= 1 { 1 } else { 2 }
  claim every point: Point {
    result.any(crossing => crossing.point == point)
      == (point.is_in_cloud() and @posts.count(post => post.has_arc_through(point)) >= least)
  }

  claim every crossing in result {
    crossing.posts == @posts.count(post => post.has_arc_through(crossing.point))
  }

  claim every point: Point {
    result.any(crossing => crossing.point == point and crossing.glows)
      == (point.is_in_cloud()
        and (if @is_in_chase() { @posts.size >= 1 } else { @posts.size == @storm.level.posts })
        and @posts.all(post => post.has_arc_through(point)))
  }

  proof grid.cloud_points_are_the_cloud()
  quorum = @quorum(@posts.size)
  var found = List<Crossing>()
  for i, point in grid.cloud_points {
    invariant every crossing in found {
      crossing.point.is_in_cloud()
        and crossing.posts >= least
        and crossing.posts == @posts.count(post => post.has_arc_through(crossing.point))
        and crossing.glows == (crossing.posts == quorum)
    }

    invariant every done in grid.cloud_points[..i] {
      if @posts.count(post => post.has_arc_through(done)) >= least {
        found.any(crossing => crossing.point == done)
      }
    }

    count = posts_agreeing_on(point, @posts)
    if count >= min(quorum, 2) {
      found.push(Crossing { point, posts: count, glows: count == quorum })
    }
  }

  found
}

pub fn posts_agreeing_on(point: Point, posts: [Post]) -> Int {
  claim result == posts.count(post => post.has_arc_through(point))

  posts.count(post => post.arcs.any(clap => clap.could_be_from(point, post.place)))
}

// No player is misled: once all the posts are placed and all their arcs drawn, every kink glows.
// In a chase, one post is enough.
pub proof fn every_kink_can_glow(round: Round, kink: Point) {
  require round.posts.size == round.storm.level.posts
    or (round.is_in_chase() and round.posts.size >= 1)
  require round.bolt.has_kink_at(kink)
  require every post in round.posts { post.arcs == post.trace.claps() }
  require every post in round.posts { hear(round.bolt, post.place) returns _ }

  claim round.crossings().any(crossing => crossing.point == kink and crossing.glows)

  prove every post in round.posts { post.has_arc_through(kink) } by {
    thunder.every_kink_has_an_arc(round.bolt, post.place)
  }
}

// No mirror line, shown or foreseen, is a clue: the same posts have the same one in any storm.
pub proof fn mirror_is_no_clue(one: Round, other: Round, next: Point) {
  require one.storm.level == other.storm.level and one.has_flashed == other.has_flashed
  require one.allowance == other.allowance
  require one.posts.map(post => post.place) == other.posts.map(post => post.place)

  claim one.mirror_line() == other.mirror_line()
  claim one.mirror_line_with(next) == other.mirror_line_with(next)
}
