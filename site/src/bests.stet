// The best score at each level, the best chase, and the storms whose bolts have been seen. They're
// all kept in the browser.
import json { Json }
import storage
import ./chase { Tally }
import ./score { Percent }
import ./storm { Level, Storm }

data Best { level: Level, points: Percent }
Best is Json

live saved = storage.slot("bests", List<Best>())
live seen = storage.slot("seen", Set<Storm>())
live saved_chase = storage.slot<Tally?>("best_chase", none)

pub live best_chase = @saved_chase.value

pub fn at(level: Level) -> Percent? {
  @saved.value.first_where(best => best.level == level)?.points
}

pub fn seen_storms() -> Set<Storm> { @seen.value }

// A tab that's been asleep may not have heard of other tabs' flashes.
pub fn refresh_seen() { @seen.read_again() }

// Remembers that a storm has flashed, and returns whether that's its first flash in this browser.
// This goes by what's saved now, since another tab may have flashed it after this one opened it.
pub fn note_flash(storm: Storm) -> Bool { @seen.change(all => remember(edit all, storm)) }

fn remember(edit storms: Set<Storm>, storm: Storm) -> Bool {
  claim result == not old storms.has(storm)
  claim every other: Storm {
    storms.has(other) == (other == storm or old storms.has(other))
  }

  storms.add(storm)
}

pub fn record(level: Level, points: Percent) {
  @saved.change(all => {
    if all.any(best => best.level == level and best.points >= points) { return }
    all.retain(best => best.level != level)
    all.push(Best { level, points })
  })
}

pub fn record_chase(tally: Tally) { @saved_chase.change(best => keep_better(edit best, tally)) }

fn keep_better(edit best: Tally?, tally: Tally) {
  claim best == if old best is some(earlier) and not tally.beats(earlier) { earlier } else { tally }

  if best is some(earlier) and not tally.beats(earlier) { return }
  best = tally
}
