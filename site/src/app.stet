// The Shape of Thunder: redraw a hidden lightning bolt from what a few listening posts hear.
import icons { Icon }
import router
import widgets/dialog { ConfirmDialog }
import widgets/shortcuts
import widgets/toasts { ToastList }
import widgets/tooltips { Tooltips }
import ./address { Address }
import ./bests
import ./chase { Chase }
import ./chase_bar { ChaseBar, NextStorm }
import ./coach { Coach }
import ./commands
import ./flash { Result }
import ./game
import ./help { Help }
import ./lessons { Lessons }
import ./mirror_warning { MirrorNote }
import ./play { Play }
import ./playback
import ./progress { Progress }
import ./round { Round }
import ./saving
import ./sky { Sky }
import ./speaker { Speaker, WebAudio }
import ./storm { Storm }
import ./storms { ChaseButton, LevelPicker, StormButtons, WhatNext }
import ./summary { Summary }
import ./switching
import ./toolbar { Toolbar }
import ./traces { TraceCard }

// A round keeps its bolt to itself until the flash, so nothing else may grow one from its storm.
claim never uses Storm.bolt except [Round.new]

// Nor may anything peek by flashing a spare round. Only the player's flash, or a saved one, shows
// it.
claim never uses Round.flash except [game.flash, Progress.resume]
claim never uses Progress.resume except [game.opening_attempt, switching.catch_up]

// Only a flash uses up a storm, and only a flash can set a best score.
claim never uses bests.note_flash except [game.flash]
claim never uses bests.record except [game.flash]
claim never uses bests.record_chase except [game.flash]

// A score is offered as a best only when its storm has just flashed for the first time.
claim before bests.record(level, _) {
  any bests.note_flash(flashed) returned true { level == flashed.level }
}

// A chase is offered as the best only if it counts, and with the tally that it came to.
claim before bests.record_chase(offered) {
  any Chase.tally returned counted { counted == offered }
}

// A round or a chase that's under way is given up only if the player has agreed to that.
claim before switching.start(_) {
  Play.is_under_way returned false or dialog.confirm returned true
}

// Nothing may go around that question, or around clearing away the last round.
claim never uses saving.give_up except [switching.start]
claim never uses game.switch_to except [switching.start, switching.go_on, switching.catch_up]

// The address always names just the storm or the chase, so that it can be shared.
tested claim (router.query("storm"), router.query("chase")) == match game.played {
  :single(round) => (some(round.storm.name()), none)
  :chase(chase) => (none, some("{chase.number()}"))
}

with Speaker = WebAudio {}

view Page() {
  var listener = shortcuts.Listener()

  <div
    class="page dark"
    on.keydown={if @listener.press(event, commands.keyed) is some(chosen) { commands.run(chosen) }}
  >
    <header>
      <h1>"The Shape of " <em>"Thunder"</em></h1>
      <div class="choices"><LevelPicker/><ChaseButton/></div>
      <StormButtons/>
      <button
        class="ghost icon"
        aria-label="Mute"
        aria-pressed={playback.is_muted}
        on.click={commands.run(:mute)}
      >
        <Icon name={if playback.is_muted { icons.volume_x } else { icons.volume_2 }}/>
      </button>
      <Help/>
    </header>
    <main class.chasing={game.is_chasing}>
      <Coach/>
      if game.current_chase is some(chase) { <ChaseBar chase={chase}/> }
      <div class="board">
        <Sky/>
        if game.current.score() is some(score) {
          <Result score={score} was_seen_before={game.current.was_seen_before}>
            match game.played {
              :single(_) => <WhatNext points={score.points()}/>
              :chase(chase) => if not chase.is_finished() { <NextStorm/> }
            }
          </Result>
        } else {
          <Toolbar/>
        }
      </div>
      <div class="panel">
        if game.current_chase is some(chase) and chase.is_finished() { <Summary chase={chase}/> }
        <MirrorNote/>
        if game.current.posts.is_empty() { <Lessons/> }
        for i, post in game.current.posts key (game.current.storm, post.place) {
          <TraceCard post={post} own={game.own_traces[i]} index={i}/>
        }
      </div>
    </main>
    <Address name={game.played.name()}/>
    <ConfirmDialog/>
    <ToastList/>
    <Tooltips/>
  </div>
}
