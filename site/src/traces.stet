// The card that shows what one post heard, with the sketch's thunder mirrored under it.
import ./chart { Span }
import ./game
import ./pen
import ./play_button { PlayButton }
import ./playback
import ./posts { letter }
import ./round { Post }
import ./stepper { Stepper }
import ./take_back { TakeBack }
import ./thunder { Trace }
import ./travel

// The time that's being pointed at on one post's chart, or that of the clap that has the focus.
pub data Probe { post: Int, ticks: F64 }

pub var probe: Probe? = none

// A chart that's removed from under the pointer never hears it leave.
task forget_probe {
  restart on game.current.storm, game.current.has_taken_back

  @probe = none
}

pub view TraceCard(post: Post, own: Trace, index: Int) {
  // Which of the post's claps was last stepped to or clicked. It goes when the card does.
  var current: Int? = none

  live claps = post.trace.claps()
  live has_every_arc = post.arcs == @claps
  live likeness = post.trace.likeness(own)

  <section class="trace-card post-{index}" aria-label="Post {letter(index)}">
    <header>
      <h2><span class="sr-only">"Post "</span>{letter(index)}</h2>
      <p class="summary">
        {@claps.size.with_noun("clap", "claps")}
        if not game.current.sketch.is_empty() {
          " " <span class="likeness" class.exact={@likeness == 100}>"{@likeness}% alike"</span>
        }
      </p>
      <PlayButton
        recording={:strike(index)}
        trace={post.trace}
        post={post.place}
        aria-label="Strike at post {letter(index)}"
      >
        "Strike"
      </PlayButton>
      <PlayButton
        recording={:sketch(index)}
        trace={own}
        post={post.place}
        aria-label="Yours at post {letter(index)}"
        disabled={game.current.sketch.is_empty()}
      >
        "Yours"
      </PlayButton>
      <button
        class="small"
        aria-label="All arcs of post {letter(index)}"
        aria-pressed={@has_every_arc}
        on.click={game.set_arcs(index, if @has_every_arc { [] } else { @claps })}
      >
        "All arcs"
      </button>
    </header>
    <Chart post={post} own={own} index={index} current={edit @current}/>
    <footer>
      <Stepper post={post} index={index} current={edit @current}/>
      if game.current.can_take_back() and index == game.current.posts.size - 1 { <TakeBack/> }
    </footer>
  </section>
}

view Chart(post: Post, own: Trace, index: Int, edit current: Int?) {
  live span = chart.span_for(post.place)

  <div
    class="chart"
    on.pointermove={@probe = Probe { post: index, ticks: @span.ticks_at(event.x / event.width) }}
    on.pointerleave={@probe = none}
  >
    <svg
      viewBox="{@span.start} -100 {@span.size()} 200"
      preserveAspectRatio="none"
      aria-hidden="true"
    >
      <g transform="scale(1 -1)">
        <path class="goal" d={chart.outline(post.trace, @span)}/>
        if not game.current.sketch.is_empty() { <path class="own" d={chart.outline(own, @span)}/> }
      </g>
      <path class="heard" d={chart.outline(post.trace, @span)}/>
    </svg>
    for (second, ticks) in @span.seconds() key second {
      <span class="second" style.left="{@span.percent(ticks)}%">"{second} s"</span>
    }
    if playback.recording == :strike(index) or playback.recording == :sketch(index) {
      <Playhead span={@span}/>
    }
    if marked_time(post, index) is some(ticks) {
      <span
        class="marker"
        class.late={@span.percent(ticks) > 70.0}
        style.left="{@span.percent(ticks)}%"
      >
        <span>{chart.describe(ticks)}</span>
      </span>
    }
    <div aria-live="polite">
      if @current is some(at) {
        <CurrentClap ticks={post.trace.claps()[at].middle()} span={@span}/>
      }
    </div>
    <ClapButtons post={post} index={index} span={@span} current={edit @current}/>
  </div>
}

// This is apart from the marker, which follows the pointer, so that neither hides the other.
view CurrentClap(ticks: F64, span: Span) {
  <span class="current" class.late={span.percent(ticks) > 60.0} style.left="{span.percent(ticks)}%">
    <span>{chart.describe(ticks)}</span>
  </span>
}

// Pointing into the cloud marks, on every chart, when sound from that point would arrive.
fn marked_time(post: Post, index: Int) -> F64? {
  if @probe is some(probe) and probe.post == index { return probe.ticks }
  point = try pen.cursor
  if not point.is_in_cloud() { return none }
  F64(travel.arrival_tick(travel.spot_at(point), post.place)) + 0.5
}

view ClapButtons(post: Post, index: Int, span: Span, edit current: Int?) {
  for at, target in chart.targets(post.trace.claps()) {
    middle = target.clap.middle()
    <button
      class="plain clap"
      style.left="{span.percent(target.from)}%"
      style.right="{100.0 - span.percent(target.to)}%"
      aria-label="Post {letter(index)}'s clap at {chart.describe(middle)}"
      aria-pressed={post.arcs.has(target.clap)}
      on.click={
        game.toggle_arc(index, target.clap)
        @current = at
      }
      on.focus={@probe = Probe { post: index, ticks: middle }}
      on.blur={@probe = none}
    >
      <span
        class="pin"
        style.left="{(middle - target.from) * 100.0 / (target.to - target.from)}%"
      ></span>
    </button>
  }
}

// It waits at the left while the sound is still crossing the open air.
view Playhead(span: Span) {
  <span class="playhead" style.left="{span.percent(playback.ticks).clamp(0.0, 100.0)}%"></span>
}
