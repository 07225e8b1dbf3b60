// The single storm or the chase that's being played, and the moves that change it.
import widgets/toasts
import ./address
import ./bests
import ./dealing
import ./grid { Point }
import ./playback
import ./refusal
import ./rounds { Attempt }
import ./saving
import ./sketch { Sketch }
import ./thunder { Clap, hear }

pub var attempt = opening_attempt()
pub live played = @attempt.play
pub live current = @played.round()
pub live current_chase = if @played is :chase(chase) { some(chase) } else { none }
pub live is_chasing = @played is :chase(_)

// What each post would hear if the sketch were the bolt.
pub live own_traces = @current.posts.map(post => hear(@current.sketch, post.place))

task save {
  restart on @attempt

  saving.keep(@played)
}

fn opening_attempt() -> Attempt {
  saving.rounds.resume_or_start(
    address.named() else :single(dealing.random_storm(:spark, saving.rounds, bests.seen_storms()))
  )
}

// This is for switching.stet, which first clears away what the page holds of the last round.
pub fn switch_to(take next: Attempt) { @attempt = next }

// Places a post if there's room for one, and plays what the post at that place hears. Returns
// whether it placed one.
pub fn listen_at(place: Point) -> Bool {
  is_placed = @current.can_place(place)
  @attempt.play.make(:place_post(place))
  if @current.post_at(place) is some(index) {
    play_strike(index)
  } else if @current_chase is some(chase) {
    toasts.show(refusal.why_no_more_posts(chase))
  }

  is_placed
}

fn play_strike(index: Int) {
  playback.play(:strike(index), @current.posts[index].trace, @current.posts[index].place)
}

pub fn take_back() {
  @attempt.play.make(:take_back)

  // Only the thunder at the post that's gone is stopped.
  if playback.recording is some(:strike(index) | :sketch(index)) and index >= @current.posts.size {
    playback.stop()
  }
}

pub fn set_arcs(index: Int, claps: [Clap]) { @attempt.play.make(:set_arcs(index, claps)) }

pub fn toggle_arc(index: Int, clap: Clap) { @attempt.play.make(:toggle_arc(index, clap)) }

pub fn set_sketch(take sketch: Sketch) {
  // The thunder of the old sketch would no longer match the picture.
  if playback.recording is some(:sketch(_)) { playback.stop() }
  @attempt.play.make(:set_sketch(sketch))
}

// As in a real storm, the thunder follows the flash.
pub fn flash() {
  flashed = @current.storm
  is_first = bests.note_flash(flashed)
  @attempt.play.flash(was_seen_before: not is_first)
  if is_first and @current.score() is some(score) { bests.record(flashed.level, score.points()) }
  if @current_chase is some(chase) and chase.tally() is some(tally) { bests.record_chase(tally) }
  if not @current.posts.is_empty() { play_strike(0) }
}
