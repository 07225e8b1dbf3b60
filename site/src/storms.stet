// Choosing a storm or a chase, and sharing one.
import icons { Icon }
import widgets/dialog
import widgets/toasts
import ./bests
import ./game
import ./storm { Level }
import ./switching { Deal }

live noun = if game.is_chasing { "chase" } else { "storm" }

// No level is the chosen one in a chase, so each of their buttons leaves it.
live chosen_level = if game.is_chasing { none } else { some(game.current.storm.level) }

action start(deal: Deal) {
  skip if running

  if game.played.is_under_way() {
    is_sure = await dialog.confirm(
      "Leave this {@noun}?",
      detail: if game.is_chasing {
        "Your posts, your sketches and your total will be lost."
      } else {
        "Your posts and your sketch will be lost."
      },
      accept: "Leave it",
      decline: "Keep playing",
    )
    if not is_sure { return }
  }

  switching.start(deal)
}

action share() {
  skip if running

  if await Clipboard.write(Window.address()) {
    toasts.show("Copied a link to this {@noun}.", kind: :success)
  } else {
    toasts.show("Copy this page's address to share the {@noun}.")
  }
}

pub view LevelPicker() {
  <div class="segmented levels" role="group" aria-label="Level">
    for level in Level.all {
      <button
        aria-pressed={level == @chosen_level}
        data-tip="{level.stretch_count()} stretches, {level.posts} posts"
        on.click={if level != @chosen_level { start(:single(level)) }}
      >
        {level.title}
        if bests.at(level) is some(points) {
          " " <small><span class="sr-only">"best "</span>"{points}"</small>
        }
      </button>
    }
  </div>
}

pub view ChaseButton() {
  <div class="segmented chase">
    <button
      aria-pressed={game.is_chasing}
      data-tip="Four storms on six posts"
      on.click={start(:chase)}
    >
      "Chase"
      if bests.best_chase is some(best) {
        " "
        <small>
          <span class="sr-only">"best "</span>
          "{best.total}, {best.posts.with_noun("post", "posts")}"
        </small>
      }
    </button>
  </div>
}

pub view StormButtons() {
  <button class="ghost" aria-label="New storm" on.click={start(:single(game.current.storm.level))}>
    <Icon name={icons.cloud_lightning}/><span class="wide-only">"New storm"</span>
  </button>
  <button
    class="ghost icon"
    aria-label="Copy a link to this {@noun}"
    data-tip="Copy a link to this {@noun}"
    on.click={share()}
  >
    <Icon name={icons.link}/>
  </button>
}

// A player who has done well is offered the next level.
pub view WhatNext(points: Int) {
  live level = game.current.storm.level
  live harder = if points >= 85 { Level.all.get(Int(@level) + 1) } else { none }

  <button class.primary={@harder is none} on.click={start(:single(@level))}>
    "Another {@level.title}"
  </button>
  if @harder is some(next) {
    <button class="primary" on.click={start(:single(next))}>"Try a {next.title}"</button>
  }
}

pub view AnotherChase() {
  <button class="primary" on.click={start(:chase)}>"Another chase"</button>
}
