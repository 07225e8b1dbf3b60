// The arcs of the selected claps, and the grid points where they agree.
import ./frame
import ./game
import ./grid { Point }
import ./thunder { Clap }

pub view Arcs() {
  live crossings = game.current.crossings()

  // The arcs fade away outside the cloud, where there's nothing to find.
  <radialGradient id="fade" gradientUnits="userSpaceOnUse" cx="440" cy="390" r="420">
    <stop offset="0.7" stop-color="#fff"/>
    <stop offset="1" stop-color="#222"/>
  </radialGradient>
  <mask id="near-cloud">
    <rect width={frame.width} height={frame.ground + 6.0} fill="url(#fade)"/>
  </mask>
  <g mask="url(#near-cloud)">
    for i, post in game.current.posts key i {
      <g class="post-{i}">
        for clap in post.arcs key clap.first { <Arc post={post.place} clap={clap}/> }
      </g>
    }
  </g>
  for crossing in @crossings {
    <circle
      class="crossing"
      class.unanimous={crossing.glows}
      cx={frame.x(crossing.point.x)}
      cy={frame.y(crossing.point.y)}
      r="6"
    />
  }
}

// An arc is as thick as its clap is long.
view Arc(post: Point, clap: Clap) {
  <circle
    class="arc"
    cx={frame.x(post.x)}
    cy={frame.y(post.y)}
    r={frame.distance(clap.middle())}
    stroke-width={frame.distance(F64(clap.last - clap.first + 1))}
  />
}
