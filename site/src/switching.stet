// How one round gives way to another: by a new deal, by a chase's next storm, or by Back.
import ./bests
import ./chase { Chase }
import ./dealing
import ./game
import ./pen
import ./playback
import ./round { Round }
import ./rounds { Attempt }
import ./saving
import ./sketching
import ./storm { Level }

pub type Deal = single(Level) | chase

// Gives up the round or the chase that's being played, for a new one.
pub fn start(deal: Deal) {
  given_up = game.played.name()
  bests.refresh_seen()
  take_up(saving.rounds.attempt(match deal {
    :single(level) =>
      :single(Round(dealing.random_storm(level, saving.rounds, bests.seen_storms())))
    :chase => :chase(Chase(dealing.random_chase(saving.rounds, bests.seen_storms())))
  }))

  saving.give_up(given_up)
}

pub fn go_on() {
  var chase = game.current_chase else return
  chase.go_on()
  take_up(saving.rounds.attempt(:chase(chase)))
}

// A page that has only just opened has nothing to catch up with.
task watch_saves {
  run while saving.outside_changes > 0
  restart on saving.outside_changes

  catch_up()
}

// Back may wake this page after a later one in the same tab has played on, or given up.
fn catch_up() {
  latest = saving.rounds.resume_or_start(game.played.name())
  if latest != game.attempt { take_up(latest) }
}

// Nothing that the page holds of the last round may reach the next.
fn take_up(take next: Attempt) {
  playback.stop()
  pen.choose(:pencil)
  sketching.forget_steps()
  game.switch_to(next)
}
