// The tab's rounds and chases, as the browser stores them. Each tab keeps its own, so that two tabs
// never overwrite each other's.
import storage
import ./play { Name, Play }
import ./progress { ChaseProgress, Progress }
import ./rounds { Rounds }

// How often this page has found that another page of the tab had saved, as when Back wakes it.
pub var outside_changes = 0

// A tab that was opened under an earlier release may have its one round here.
live old_slot = storage.slot<Progress?>("round", none, area: :session)

live slot = storage.slot(
  "rounds",
  Rounds.from_old_slot(@old_slot.value),
  area: :session,
  on.outside_change: @outside_changes += 1,
)

pub live rounds = @slot.value

pub fn keep(play: Play) {
  match play {
    :single(round) => {
      latest = Progress.of(round)
      @slot.change(saved => saved.keep_single(latest))
    }
    :chase(chase) => {
      latest = ChaseProgress.of(chase)
      @slot.change(saved => saved.keep_chase(latest))
    }
  }
}

pub fn give_up(name: Name) { @slot.change(saved => saved.give_up(name)) }
