// The button that explains the game.
import icons { Icon }
import widgets/dialog { Dialog }
import widgets/shortcuts
import ./commands
import ./lessons { Lessons }
import ./travel { speed_of_sound }

pub view Help() {
  var is_open = false

  <button
    class="ghost icon"
    aria-label="How to play"
    data-tip="How to play"
    on.click={@is_open = true}
  >
    <Icon name={icons.circle_question_mark}/>
  </button>
  if @is_open {
    <Dialog class="help" aria-label="How to play" on.close={@is_open = false}>
      <header>
        <h2>"How to play"</h2>
        <button class="ghost icon" aria-label="Close" on.click={@is_open = false}>
          <Icon name={icons.x}/>
        </button>
      </header>
      <div class="halves">
        <div><Instructions/></div>
        <div class="examples"><Lessons/></div>
      </div>
    </Dialog>
  }
}

view Instructions() {
  <p>
    "A bolt makes all its noise in one instant, but sound goes only {speed_of_sound} meters a second. "
    "So thunder is the bolt itself, read out from its nearest part to its furthest."
  </p>
  <ol>
    <li>
      <b>"Place your posts"</b>
      " around the cloud. They all hear the same strike. Once a round, before the flash, Take back "
      "on the newest post's card lets you place it again."
    </li>
    <li>
      <b>"Select claps"</b>
      " to draw arcs. A point that every post agrees on glows, and may be a kink."
    </li>
    <li><b>"Sketch the bolt."</b> " Drag, or click from point to point and twice on the last."</li>
    <li><b>"Listen to your thunder,"</b> " and compare its trace with the strike's."</li>
    <li><b>"See the flash."</b> " The closer your sketch is to the bolt, the more it scores."</li>
  </ol>
  <p>
    <b>"A chase"</b>
    " is four storms, one of each level, on only six posts. A post that's placed before the flash "
    "is spent for good, with no take-back, and one is held back for each storm still to come. "
    "Points glow from the first post on, so many are false, and the rumbles tell which are joined. "
    "The best chase has the highest total, and then the fewest posts. It counts only if you'd seen "
    "none of its bolts."
  </p>
  <p>"In the sky, the arrow keys move the cursor, and Enter clicks."</p>
  <shortcuts.Sheet commands={commands.keyed}/>
}
