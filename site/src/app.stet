// The Shape of Thunder: redraw a hidden lightning bolt from what a few listening posts hear.
import ./game
import ./sky { Sky }
import ./traces { TraceCard }

view Page() {
  <div class="page dark">
    <header>
      <h1>"The Shape of " <em>"Thunder"</em></h1>
    </header>
    <main>
      <div class="board"><Sky/></div>
      <div class="panel">
        for i, post in game.current.posts key i { <TraceCard post={post} index={i}/> }
      </div>
    </main>
  </div>
}
