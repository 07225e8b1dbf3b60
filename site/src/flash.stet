// The flash that shows the bolt, and the score that follows it.
import random
import ./figure { Figure }
import ./frame
import ./score { Score, reach_meters }

// The whole sky lights up once, and the bolt stays behind when that fades.
pub view Lightning(bolt: Figure) {
  <svg
    class="lightning"
    viewBox="0 0 {frame.width} {frame.height}"
    role="img"
    aria-label="The bolt"
  >
    <filter id="glow" filterUnits="userSpaceOnUse"><feGaussianBlur stdDeviation="16"/></filter>
    <path class="glow" d={frame.path(bolt.links)} filter="url(#glow)"/>
    <path class="crackle" d={crackle(bolt, 1)}/>
    <path class="crackle" d={crackle(bolt, 2)}/>
    <path class="bolt" d={frame.path(bolt.links)}/>
  </svg>
  <div class="glare"></div>
}

// A thin, jagged thread that winds around the bolt. It's only for show.
fn crackle(bolt: Figure, seed: Int) -> Text {
  var rng = random.new(seed), path = ""
  for link in bolt.links {
    (x, y) = (frame.x(link.from.x), frame.y(link.from.y))
    (end_x, end_y) = (frame.x(link.to.x), frame.y(link.to.y))
    steps = (link.length() * 3.0).to_int_clamped()
    path.add("M{x} {y}")
    for step in 1..steps {
      along = F64(step) / F64(steps)
      path.add(
        "L{x + (end_x - x) * along + rng.normal() * 4.0} {y + (end_y - y) * along + rng.normal() * 4.0}"
      )
    }

    path.add("L{end_x} {end_y}")
  }

  path
}

table verdict(points: Int) -> Str {
  100     => "That's the very bolt."
  85..=99 => "Very nearly the bolt."
  60..=84 => "You caught its shape."
  30..=59 => "You caught part of it."
  else    => "That one got away."
}

pub view Result(score: Score, was_seen_before: Bool, children: view()) {
  <section class="result" aria-label="Your score" tabindex="-1" autofocus>
    <p class="points"><strong>"{score.points()}"</strong> <span>"of 100"</span></p>
    <div class="detail">
      <h2>{verdict(score.points())}</h2>
      <p class="sum">
        <b class="found">"{score.found}% of the bolt found"</b>
        " × "
        <b class="on-target">"{score.on_target}% of your sketch on target"</b>
      </p>
      <p>"A near miss earns part credit, down to none at {reach_meters} m."</p>
      if was_seen_before {
        <p class="seen">"You've seen this bolt before, so this doesn't count toward your best."</p>
      }
    </div>
    <div class="next">children()</div>
  </section>
}
