// Choosing a storm, and sharing one.
import icons { Icon }
import widgets/dialog
import widgets/toasts
import ./bests
import ./game
import ./pen
import ./storm { Level }

action start(level: Level) {
  skip if running

  if game.played.is_under_way() {
    is_sure = await dialog.confirm(
      "Leave this storm?",
      detail: "Your posts and your sketch will be lost.",
      accept: "Leave it",
      decline: "Keep playing",
    )
    if not is_sure { return }
  }

  game.start(level)
  pen.choose(:pencil)
}

action share() {
  skip if running

  if await Clipboard.write(Window.address()) {
    toasts.show("Copied a link to this storm.", kind: :success)
  } else {
    toasts.show("Copy this page's address to share the storm.")
  }
}

pub view LevelPicker() {
  <div class="segmented levels" role="group" aria-label="Level">
    for level in Level.all {
      <button
        aria-pressed={level == game.current.storm.level}
        data-tip="{level.stretch_count()} stretches, {level.posts} posts"
        on.click={if level != game.current.storm.level { start(level) }}
      >
        {level.title}
        if bests.at(level) is some(points) {
          " " <small><span class="sr-only">"best "</span>"{points}"</small>
        }
      </button>
    }
  </div>
}

pub view StormButtons() {
  <button class="ghost" aria-label="New storm" on.click={start(game.current.storm.level)}>
    <Icon name={icons.cloud_lightning}/><span class="wide-only">"New storm"</span>
  </button>
  <button
    class="ghost icon"
    aria-label="Copy a link to this storm"
    data-tip="Copy a link to this storm"
    on.click={share()}
  >
    <Icon name={icons.link}/>
  </button>
}

// A player who has done well is offered the next level.
pub view WhatNext(points: Int) {
  live level = game.current.storm.level
  live harder = if points >= 85 { Level.all.get(Int(@level) + 1) } else { none }

  <button class.primary={@harder is none} on.click={start(@level)}>"Another {@level.title}"</button>
  if @harder is some(next) {
    <button class="primary" on.click={start(next)}>"Try a {next.title}"</button>
  }
}
