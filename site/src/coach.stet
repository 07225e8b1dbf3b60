// A line or two that says what to do next.
import ./game

table Step   | title: Str                                       | advice: Str {
  first_post | "Lightning has struck, somewhere in this cloud." | "Nobody saw the bolt, but you can redraw it from its thunder. Place a listening post beside or above the cloud."
  chase_post | "Lightning has struck, somewhere in this cloud." | "Six posts have to last for four storms, and each one is spent for good. Place one beside or above the cloud."
  more_posts | "Hear the same strike from another side."        | "Place the next post well away from the others. Then their arcs will cross sharply."
  last_post  | "Hear the same strike from another side."        | "Place the last post well away from the others. Don't line the posts up through the cloud."
  arcs       | "Select the claps."                              | "Each dot over a trace is a clap, and draws an arc at its distance. Every kink, fork and tip is on an arc from every post."
  sketch     | "Sketch where the arcs agree."                   | "A point glows when all the posts have an arc through it. Drag from one point to another to draw a stretch."
  compare    | "Listen to your own thunder."                    | "It's the gold trace. Change your sketch until that fills the strike's shadow at every post, and then see the flash."
  matched    | "Your thunder is the strike's."                  | "Every post hears your sketch just as it heard the bolt. See the flash."
  unheard    | "There it is."                                   | "You can still place a post, to hear what it sounded like."
  flashed    | "There it is."                                   | "Play the strike at any post, and watch each part of the bolt light up as it's heard."
}

// A chase can't wait for all of a level's posts, so this follows the advice while one is allowed.
const offer = "Or spend another post. Don't line the posts up through the cloud."

fn Step.takes_offer(self) -> Bool { self is :arcs | :sketch | :compare }

live step = next_step()

fn next_step() -> Step {
  posts = game.current.posts
  if game.current.has_flashed {
    return if posts.is_empty() { :unheard } else { :flashed }
  }

  if posts.is_empty() {
    return if game.is_chasing { :chase_post } else { :first_post }
  }

  if not game.is_chasing {
    if game.current.posts_left() > 1 { return :more_posts }
    if game.current.posts_left() == 1 { return :last_post }
  }

  if game.own_traces == posts.map(post => post.trace) { return :matched }
  if not game.current.sketch.is_empty() { return :compare }
  if game.current.crossings().any(crossing => crossing.glows) { :sketch } else { :arcs }
}

// All the advice lies hidden under what's showing. That keeps room for the longest, so the sky
// never moves under the pointer.
pub view Coach() {
  <div class="coach">
    for other in Step.all {
      <p class="room"><Advice step={other} can_offer={game.is_chasing}/></p>
    }
    <p role="status">
      <Advice step={@step} can_offer={game.is_chasing and game.current.posts_left() > 0}/>
    </p>
  </div>
}

view Advice(step: Step, can_offer: Bool) {
  <strong>{step.title}</strong>
  " {step.advice}"
  if can_offer and step.takes_offer() { " {offer}" }
}
