// The card that shows what one post heard.
import icons { Icon }
import ./chart { Span }
import ./game
import ./playback { Recording }
import ./posts { letter }
import ./round { Post }

pub view TraceCard(post: Post, index: Int) {
  live span = chart.span_for(post.place)
  live claps = post.trace.claps()
  live has_every_arc = post.arcs == @claps

  <section class="trace-card post-{index}" aria-label="Post {letter(index)}">
    <header>
      <h2><span class="sr-only">"Post "</span>{letter(index)}</h2>
      <p class="summary">{@claps.size.with_noun("clap", "claps")}</p>
      <PlayButton
        recording={:strike(index)}
        label="Strike"
        aria-label="Strike at post {letter(index)}"
      />
      <button
        class="small ghost"
        aria-label="All arcs of post {letter(index)}"
        aria-pressed={@has_every_arc}
        on.click={game.set_arcs(index, if @has_every_arc { [] } else { @claps })}
      >
        "All arcs"
      </button>
    </header>
    <div class="chart">
      <svg
        viewBox="{@span.start} -100 {@span.size()} 200"
        preserveAspectRatio="none"
        aria-hidden="true"
      >
        <path class="heard" d={chart.outline(post.trace, @span)}/>
      </svg>
      for (second, ticks) in @span.seconds() key second {
        <span class="second" style.left="{@span.percent(ticks)}%">"{second} s"</span>
      }
      if playback.recording == :strike(index) { <Playhead span={@span}/> }
      <ClapButtons post={post} index={index} span={@span}/>
    </div>
  </section>
}

view ClapButtons(post: Post, index: Int, span: Span) {
  for target in chart.targets(post.trace.claps()) {
    middle = target.clap.middle()
    <button
      class="plain clap"
      style.left="{span.percent(target.from)}%"
      style.right="{100.0 - span.percent(target.to)}%"
      aria-label="Post {letter(index)}'s clap at {chart.describe(middle)}"
      aria-pressed={post.arcs.has(target.clap)}
      on.click={game.toggle_arc(index, target.clap)}
    >
      <span
        class="pin"
        style.left="{(middle - target.from) * 100.0 / (target.to - target.from)}%"
      ></span>
    </button>
  }
}

view PlayButton(recording: Recording, label: Str, ...button) {
  live is_playing = playback.recording == recording

  <button
    class="small ghost"
    aria-pressed={@is_playing}
    on.click={game.play_or_stop(recording)}
    ...
  >
    <Icon name={if @is_playing { icons.square } else { icons.play }}/>{label}
  </button>
}

// It waits at the left while the sound is still crossing the open air.
view Playhead(span: Span) {
  <span class="playhead" style.left="{span.percent(playback.ticks).clamp(0.0, 100.0)}%"></span>
}
