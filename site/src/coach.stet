// A line or two under the sky that says what to do next.
import ./game
import ./round

table Step   | title: Str                                       | advice: Str {
  first_post | "Lightning has struck, somewhere in this cloud." | "Pick a spot beside or above it for a listening post. A post stays where it's put."
  more_posts | "Hear the same strike from another side."        | "Place your next post well away from the others, so that their arcs cross sharply."
  arcs       | "Select the claps."                              | "Each dot over a trace is a clap, and draws an arc at its distance. Every kink, fork and tip is on an arc from every post."
  sketch     | "Sketch where the arcs agree."                   | "A point glows when all the posts have an arc through it. Drag from one point to another to draw a stretch."
  compare    | "Listen to your own thunder."                    | "It's the gold trace. Change your sketch until that fills the strike's shadow at every post, and then see the flash."
  matched    | "Your thunder is the strike's."                  | "Every post hears your sketch just as it heard the bolt. See the flash."
}

live step = next_step()

fn next_step() -> Step {
  posts = game.current.posts
  if posts.is_empty() { return :first_post }
  if game.current.posts_left() > 0 { return :more_posts }
  if game.own_traces == posts.map(post => post.trace) { return :matched }
  if not game.current.sketch.is_empty() { return :compare }
  if round.crossings(posts).any(crossing => crossing.posts == posts.size) { :sketch } else { :arcs }
}

pub view Coach() {
  <p class="coach" role="status"><strong>{@step.title}</strong> " " {@step.advice}</p>
}
