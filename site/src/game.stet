// The round that's being played. Every change to it goes through this file.
import extra/undo
import ./figure { Figure }
import ./grid { Point }
import ./playback { Recording }
import ./round { Round }
import ./storm { Storm }
import ./stretch { Stretch }
import ./thunder { Clap }

pub var current = Round(Storm { level: :spark, number: 1 })
pub var history = undo.History<Figure>.new()

// Places a post if there's room for one, and plays what the post at that place hears.
pub fn listen_at(place: Point) {
  _ = @current.place_post(place)
  if @current.post_at(place) is some(index) { play(:strike(index)) }
}

fn play(recording: Recording) {
  match recording {
    :strike(index) =>
      playback.play(recording, @current.posts[index].trace, @current.posts[index].place)
  }
}

pub fn play_or_stop(recording: Recording) {
  if playback.recording == recording { playback.stop() } else { play(recording) }
}

pub fn set_arcs(index: Int, claps: [Clap]) { @current.set_arcs(index, claps) }

pub fn toggle_arc(index: Int, clap: Clap) {
  arcs = @current.posts[index].arcs
  set_arcs(index, if arcs.has(clap) { arcs.filter(other => other != clap) } else { arcs + [clap] })
}

pub fn draw(line: Stretch) {
  var sketch = @current.sketch
  @history.change(edit sketch, it => it.draw(line))
  @current.set_sketch(sketch)
}

pub fn erase(links: [Stretch]) {
  var sketch = @current.sketch
  @history.change(edit sketch, it => {
    for link in links { it.erase(link) }
  })

  @current.set_sketch(sketch)
}

pub fn undo_change() {
  var sketch = @current.sketch
  @history.undo(edit sketch)
  @current.set_sketch(sketch)
}

pub fn redo_change() {
  var sketch = @current.sketch
  @history.redo(edit sketch)
  @current.set_sketch(sketch)
}
