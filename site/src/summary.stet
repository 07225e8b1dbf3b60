// What a finished chase came to.
import ./chase { Chase, storm_count }
import ./frame
import ./grid
import ./round { Round }
import ./storms { AnotherChase }

pub view Summary(chase: Chase) {
  <section class="chase-summary" aria-label="Your chase">
    <h2>"The chase is over."</h2>
    <ol>
      for i, done in chase.flashed key i { <Outcome done={done} points={chase.scores[i]}/> }
    </ol>
    <footer>
      <div>
        <p class="total"><strong>"{chase.total()}"</strong> " out of {storm_count * 100}"</p>
        <p class="spent">"{chase.posts_spent().with_noun("post", "posts")} spent"</p>
      </div>
      <AnotherChase/>
    </footer>
    if chase.tally() is none {
      <p class="seen">
        "You'd seen one of these bolts before, so this chase doesn't count toward your best."
      </p>
    }
  </section>
}

// The pictures show the cloud, and a cell around it.
const left = frame.x(grid.cloud_left - 1)
const top = frame.y(grid.cloud_top + 1)
const width = frame.x(grid.cloud_right + 1) - left
const height = frame.y(-1) - top

view Outcome(done: Round, points: Int) {
  <li>
    <svg
      viewBox="{left} {top} {width} {height}"
      role="img"
      aria-label="Your sketch with the {done.storm.level.title}'s bolt"
    >
      <rect class="ground" x={left} y={frame.ground} width={width} height={frame.cell}/>
      <path class="drawn" d={frame.path(done.sketch.links)}/>
      if done.revealed_bolt() is some(bolt) { <path class="struck" d={frame.path(bolt.links)}/> }
    </svg>
    <h3>{done.storm.level.title}</h3>
    <p class="score"><span class="sr-only">"scored "</span>"{points}"</p>
    <p class="posts">{done.posts.size.with_noun("post", "posts")}</p>
  </li>
}
