// The controls that reach each of a post's claps in turn, since a finger can't aim at close ones.
import icons { Icon }
import ./game
import ./posts { letter }
import ./round { Post }
import ./stepping

pub view Stepper(post: Post, index: Int, edit current: Int?) {
  live claps = post.trace.claps()
  live clap = @current.map(at => @claps[at])

  <div class="stepper">
    <StepButtons count={@claps.size} index={index} current={edit @current}/>
    <button
      class="small"
      role="switch"
      aria-label="Arc at post {letter(index)}"
      aria-checked={@clap is some(clap) and post.arcs.has(clap)}
      disabled={@clap is none}
      on.click={if @clap is some(clap) { game.toggle_arc(index, clap) }}
    >
      <span class="lamp"></span>"Arc"
    </button>
  </div>
}

// These stay enabled at the ends, so that the keyboard doesn't lose its place.
view StepButtons(count: Size, index: Int, edit current: Int?) {
  <button
    class="small"
    aria-label="Earlier clap at post {letter(index)}"
    on.click={@current = stepping.earlier(@current, count)}
  >
    <Icon name={icons.chevron_left}/>"Earlier clap"
  </button>
  <button
    class="small"
    aria-label="Later clap at post {letter(index)}"
    on.click={@current = stepping.later(@current, count)}
  >
    "Later clap"<Icon name={icons.chevron_right}/>
  </button>
}
