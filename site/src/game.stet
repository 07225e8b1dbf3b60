// The single storm or the chase that's being played. Every change to it goes through this file.
import router
import storage
import extra/undo
import widgets/toasts
import ./bests
import ./chase { Chase }
import ./dealing
import ./grid { Point }
import ./pen
import ./play { Play }
import ./playback
import ./progress { ChaseProgress, Progress }
import ./round { Round }
import ./rounds { Rounds }
import ./sketch { Sketch }
import ./storm { Level, Number, Storm }
import ./stretch { Stretch }
import ./thunder { Clap, hear }

// A tab that was opened under an earlier release may have its one round here.
live only_round = storage.slot<Progress?>("round", none, area: :session)

// Each tab keeps its own rounds, so that two tabs never overwrite each other's.
live saved = storage.slot(
  "rounds",
  Rounds.from_old_slot(@only_round.value),
  area: :session,
  on.outside_change: catch_up(),
)

pub var played = opening_play()
pub live current = @played.round()
pub live current_chase = if @played is :chase(chase) { some(chase) } else { none }
pub var history = undo.History<Sketch>.new()

// How often the tab had given this storm or chase up before. That tells this round from a later one
// that looks the same, as two empty ones do, though Undo may have a whole sketch in one.
var earlier_tries = @saved.value.times_given_up(@played.name())

// What each post would hear if the sketch were the bolt.
pub live own_traces = @current.posts.map(post => hear(@current.sketch, post.place))

// The address always names just the storm or the chase, so that it can be shared.
tested claim (router.query("storm"), router.query("chase")) == match @played {
  :single(round) => (some(round.storm.name()), none)
  :chase(chase) => (none, some("{chase.number()}"))
}

task name_play_in_address {
  restart on @current.storm, @current.is_in_chase(), router.url

  match @played {
    :single(round) => router.replace("?storm={round.storm.name()}")
    :chase(chase) => router.replace("?chase={chase.number()}")
  }
}

task save_play {
  restart on @played, @earlier_tries

  match @played {
    :single(round) => {
      latest = Progress.of(round)
      @saved.change(all => all.keep_single(latest))
    }
    :chase(chase) => {
      latest = ChaseProgress.of(chase)
      @saved.change(all => all.keep_chase(latest))
    }
  }
}

fn opening_play() -> Play {
  if storm.read_number(router.query("chase") else "") is some(number) {
    return @saved.value.resume_or_start(:chase(number))
  }

  @saved.value.resume_or_start(
    :single(storm.named(router.query("storm") else "") else random_storm(:spark))
  )
}

// Back may wake this page after a later one in the same tab has played on, or given up.
fn catch_up() {
  name = @played.name()
  latest = @saved.value.resume_or_start(name)
  if latest != @played or @saved.value.times_given_up(name) != @earlier_tries { take_up(latest) }
}

// Nothing that the page holds of the last round may reach the next.
fn take_up(take next: Play) {
  playback.stop()
  pen.choose(:pencil)
  @history.clear()
  @earlier_tries = @saved.value.times_given_up(next.name())
  @played = next
}

fn random_storm(level: Level) -> Storm {
  dealing.random_storm(level, @saved.value, bests.seen_storms())
}

fn random_chase() -> Number { dealing.random_chase(@saved.value, bests.seen_storms()) }

pub type Deal = single(Level) | chase

// Gives up the round or the chase that's being played, for a new one.
pub fn start(deal: Deal) {
  given_up = @played.name()
  bests.refresh_seen()
  take_up(match deal {
    :single(level) => :single(Round(random_storm(level)))
    :chase => :chase(Chase(random_chase()))
  })

  @saved.change(all => all.give_up(given_up))
}

pub fn go_on() {
  var chase = @current_chase else return
  chase.go_on()
  take_up(:chase(chase))
}

// Places a post if there's room for one, and plays what the post at that place hears.
pub fn listen_at(place: Point) {
  @played.make(:place_post(place))
  if @current.post_at(place) is some(index) {
    play_strike(index)
  } else if @current_chase is some(chase) {
    toasts.show(why_no_more_posts(chase))
  }
}

fn why_no_more_posts(chase: Chase) -> Text {
  level = chase.round.storm.level
  if chase.round.has_flashed or chase.posts_left() > chase.storms_to_come() {
    "A {level.title} takes at most {level.posts} posts."
  } else if chase.storms_to_come() > 0 {
    "There's no post to spare. One is held back for each storm still to come."
  } else {
    "The chase has no posts left."
  }
}

fn play_strike(index: Int) {
  playback.play(:strike(index), @current.posts[index].trace, @current.posts[index].place)
}

pub fn take_back() {
  @played.make(:take_back)

  // Only the thunder at the post that's gone is stopped.
  if playback.recording is some(:strike(index) | :sketch(index)) and index >= @current.posts.size {
    playback.stop()
  }
}

pub fn set_arcs(index: Int, claps: [Clap]) { @played.make(:set_arcs(index, claps)) }

pub fn toggle_arc(index: Int, clap: Clap) { @played.make(:toggle_arc(index, clap)) }

pub fn draw(line: Stretch) {
  proved require line.is_in_cloud()

  revise((edit sketch, edit steps) => steps.change(edit sketch, it => it.draw(line)))
}

pub fn erase(links: [Stretch]) {
  revise((edit sketch, edit steps) => steps.change(edit sketch, it => {
    for link in links { it.erase(link) }
  }))
}

pub fn undo_change() {
  revise((edit sketch, edit steps) => { steps.undo(edit sketch) })
}

pub fn redo_change() {
  revise((edit sketch, edit steps) => { steps.redo(edit sketch) })
}

fn revise(change: fn(edit Sketch, edit undo.History<Sketch>)) {
  if @current.has_flashed { return }
  var sketch = Sketch(@current.sketch)
  change(edit sketch, edit @history)
  if sketch.figure == @current.sketch { return }

  // The thunder of the old sketch would no longer match the picture.
  if playback.recording is some(:sketch(_)) { playback.stop() }
  @played.make(:set_sketch(sketch))
}

// As in a real storm, the thunder follows the flash.
pub fn flash() {
  flashed = @current.storm
  is_first = bests.note_flash(flashed)
  @played.flash(was_seen_before: not is_first)
  if is_first and @current.score() is some(score) { bests.record(flashed.level, score.points()) }
  if @current_chase is some(chase) and chase.tally() is some(tally) { bests.record_chase(tally) }
  if not @current.posts.is_empty() { play_strike(0) }
}
