// The round that's being played. Every change to it goes through this file.
import router
import storage
import extra/undo
import ./bests
import ./grid { Point }
import ./playback
import ./progress { Progress }
import ./round { Round }
import ./rounds { Rounds }
import ./sketch { Sketch }
import ./storm { Level, Storm }
import ./stretch { Stretch }
import ./thunder { Clap, hear }

// A tab that was opened under an earlier release may have its one round here.
live only_round = storage.slot<Progress?>("round", none, area: :session)

// Each tab keeps its own rounds, so that two tabs never overwrite each other's.
live saved =
  storage.slot("rounds", Rounds(@only_round.value), area: :session, on.outside_change: catch_up())

pub var current = opening_round()
pub var history = undo.History<Sketch>.new()

// What each post would hear if the sketch were the bolt.
pub live own_traces = @current.posts.map(post => hear(@current.sketch, post.place))

// The address always names the storm, so that it can be shared.
tested claim router.query("storm") == @current.storm.name()

task name_storm_in_address {
  restart on @current.storm, router.url

  router.replace("?storm={@current.storm.name()}")
}

task save_round {
  restart on @current

  latest = Progress.of(@current)
  @saved.change(all => all.keep(latest))
}

fn opening_round() -> Round {
  chosen = storm.named(router.query("storm") else "") else random_storm(:spark)
  if @saved.value.at(chosen) is some(earlier) { earlier.resume() } else { Round(chosen) }
}

// Back may wake this page after a later one in the same tab has played on.
fn catch_up() {
  latest = @saved.value.at(@current.storm) else return
  if latest != Progress.of(@current) { take_up(latest.resume()) }
}

fn take_up(take next: Round) {
  playback.stop()
  @history.clear()
  @current = next
}

fn random_storm(level: Level) -> Storm {
  choices = @saved.value.storms_to_deal(level, bests.seen_storms())
  choices[Random.below(choices.size)]
}

// Gives up the round that's being played, for a new one.
pub fn start(level: Level) {
  given_up = @current.storm
  bests.refresh_seen()
  take_up(Round(random_storm(level)))
  @saved.change(all => all.forget(given_up))
}

// Places a post if there's room for one, and plays what the post at that place hears.
pub fn listen_at(place: Point) {
  _ = @current.place_post(place)
  if @current.post_at(place) is some(index) { play_strike(index) }
}

fn play_strike(index: Int) {
  playback.play(:strike(index), @current.posts[index].trace, @current.posts[index].place)
}

pub fn set_arcs(index: Int, claps: [Clap]) { @current.set_arcs(index, claps) }

pub fn toggle_arc(index: Int, clap: Clap) { @current.toggle_arc(index, clap) }

pub fn draw(line: Stretch) {
  proved require line.is_in_cloud()

  revise((edit sketch, edit steps) => steps.change(edit sketch, it => it.draw(line)))
}

pub fn erase(links: [Stretch]) {
  revise((edit sketch, edit steps) => steps.change(edit sketch, it => {
    for link in links { it.erase(link) }
  }))
}

pub fn undo_change() {
  revise((edit sketch, edit steps) => { steps.undo(edit sketch) })
}

pub fn redo_change() {
  revise((edit sketch, edit steps) => { steps.redo(edit sketch) })
}

fn revise(change: fn(edit Sketch, edit undo.History<Sketch>)) {
  if @current.has_flashed { return }
  var sketch = Sketch(@current.sketch)
  change(edit sketch, edit @history)
  if sketch.figure == @current.sketch { return }

  // The thunder of the old sketch would no longer match the picture.
  if playback.recording is some(:sketch(_)) { playback.stop() }
  @current.set_sketch(sketch.figure)
}

// As in a real storm, the thunder follows the flash.
pub fn flash() {
  flashed = @current.storm
  is_first = bests.note_flash(flashed)
  @current.flash(was_seen_before: not is_first)
  if is_first and @current.score() is some(score) { bests.record(flashed.level, score.points()) }
  if not @current.posts.is_empty() { play_strike(0) }
}
