// A chase: the four storms that share a number, from Spark to Supercell, on six posts in all.
import json { Json }
import ./move { Move }
import ./round { Round }
import ./score { Percent }
import ./storm { Level, Number, Storm }

pub const post_count = 6
pub const storm_count = 4

pub type Chase {
  pub readonly round: Round,
  // Each storm's round as it stood at its flash, so without the free posts that came after.
  pub readonly flashed: List<Round>,
  // Scoring is slow, so these aren't worked out again at every move.
  pub readonly scores: List<Percent>,
}
  claim fit_together(@flashed, @round)
  claim @scores.size == @flashed.size
  claim every i, done in @flashed { done.score()?.points() == @scores[i] }
  // No more than six posts are spent, and there's always one for each storm still to come.
  claim 0 <= @posts_spent() and @posts_spent() + @storms_to_come() <= 6
  // A post that's spent never comes back, and a storm's result never changes.
  claim every method { @posts_spent() >= old @posts_spent() }
  claim every method {
    @flashed.size >= old @flashed.size and @flashed[..old @flashed.size] == old @flashed
  }

// Whether `flashed` has just the storms that lead up to `round`, and left it the posts that it has.
fn fit_together(flashed: [Round], round: Round) -> Bool {
  flashed.size == Int(round.storm.level) + (if round.has_flashed { 1 } else { 0 })
    and (every i, done in flashed {
      done.has_flashed and Int(done.storm.level) == i and done.storm.number == round.storm.number
    })
    and posts_of(flashed) + storm_count - flashed.size <= post_count
    and if round.has_flashed {
      round.is_in_chase() and flashed[flashed.size - 1].sketch == round.sketch
    } else {
      round.allowance == allowance_after(flashed)
    }
}

fn posts_of(rounds: [Round]) -> Int {
  require rounds.size <= storm_count
  claim never panics
  claim result == rounds.sum(round => round.posts.size)

  rounds.sum(round => round.posts.size)
}

// The next storm may have all the posts that are left, less one for each storm after it.
fn allowance_after(flashed: [Round]) -> Size? {
  Size.of(post_count - posts_of(flashed) - (storm_count - flashed.size - 1))
}

fn points(round: Round) -> Percent {
  round.score()?.points() else panic("only a flash has a score")
}

pub fn Chase.new(number: Number) -> Chase {
  claim result.round.storm == Storm { level: :spark, number } and not result.round.has_flashed
  claim result.posts_left() == 6 and result.total() == 0 and result.round.sketch.is_empty()

  first = Round(Storm { level: :spark, number }, allowance: allowance_after([]))
  Chase { round: first, flashed: [], scores: [] }
}

// Returns none unless a chase could have these rounds.
pub fn Chase.of(take flashed: List<Round>, take round: Round) -> Chase? {
  if not fit_together(flashed, round) { return none }
  scores = flashed.map(points)
  Chase { round, flashed, scores }
}

pub fn Chase.number(self) -> Number { @round.storm.number }

// This counts from 1.
pub fn Chase.stage(self) -> Int { Int(@round.storm.level) + 1 }

pub fn Chase.storms_to_come(self) -> Int { storm_count - @stage() }

pub fn Chase.posts_spent(self) -> Int {
  posts_of(@flashed) + if @round.has_flashed { 0 } else { @round.posts.size }
}

pub fn Chase.posts_left(self) -> Int { post_count - @posts_spent() }

pub fn Chase.total(self) -> Int {
  claim result == @scores.sum() and 0 <= result <= 400

  @scores.sum()
}

pub fn Chase.is_finished(self) -> Bool { @flashed.size == storm_count }

// Whether there's work that would be lost by leaving, which there is between storms too.
pub fn Chase.is_under_way(self) -> Bool {
  claim result
    == (@flashed.size < 4
      and (@flashed.size > 0 or @round.posts.size > 0 or @round.sketch.links.size > 0))

  if @flashed.is_empty() { @round.is_under_way() } else { not @is_finished() }
}

pub fn Chase.make(edit self, move: Move) {
  claim @round.storm == old @round.storm and @flashed == old @flashed

  // A post costs one before the flash, and nothing after it.
  claim @posts_spent() - old @posts_spent()
    == if @round.has_flashed { 0 } else { @round.posts.size - old @round.posts.size }

  // A post is refused at a free place only if it's over the level's number or held back.
  claim if move is :place_post(place) {
    (@round.posts.size > old @round.posts.size)
      == (place.is_clear_of_cloud()
        and (every post in old @round.posts { post.place != place })
        and old @round.posts.size < @round.storm.level.posts
        and (@round.has_flashed or old @posts_left() > @storms_to_come()))
  }

  move.make(edit @round)
}

pub fn Chase.flash(edit self, was_seen_before: Bool) {
  require not @round.has_flashed
  claim @flashed == old @flashed + [@round] and @posts_spent() == old @posts_spent()
  claim @round.storm == old @round.storm and @round.sketch == old @round.sketch
  claim @round.has_flashed and @round.was_seen_before == was_seen_before

  @round.flash(was_seen_before)
  @flashed.push(@round)
  @scores.push(points(@round))
}

// Does nothing before this storm's flash, or after the last one's.
pub fn Chase.go_on(edit self) {
  claim @number() == old @number() and @posts_spent() == old @posts_spent()
  claim @flashed == old @flashed
  claim if old @round.has_flashed and old @stage() < 4 {
    @stage() == old @stage() + 1 and @round.posts.is_empty() and @round.sketch.is_empty()
  } else {
    identical(self, old self)
  }

  if not @round.has_flashed { return }
  level = Level.all.get(@flashed.size) else return
  @round = Round(Storm { level, number: @number() }, allowance: allowance_after(@flashed))
}

// What a finished chase came to.
pub data Tally { total: Int, posts: Int }
  where 0 <= total <= storm_count * 100 and 0 <= posts <= post_count

pub Tally is Json

pub fn Tally.beats(self, other: Tally) -> Bool {
  claim result == (@total > other.total or (@total == other.total and @posts < other.posts))

  (@total, other.posts) > (other.total, @posts)
}

// Returns none unless the chase counts toward the best.
pub fn Chase.tally(self) -> Tally? {
  claim (result is not none)
    == (@flashed.size == 4
      and every done in @flashed { done.has_flashed and not done.was_seen_before })
  claim if result is some(tally) {
    tally.total == @scores.sum() and tally.posts == @posts_spent()
  }

  if not @is_finished() or @flashed.any(done => done.was_seen_before) { return none }
  Tally { total: @total(), posts: @posts_spent() }
}
