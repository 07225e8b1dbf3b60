// The rounds that a tab has open, one for each storm. A link can take the tab to another storm at
// any time, and Back has to find the first as it was left.
import json { Json }
import ./progress { Progress }
import ./storm { Level, Storm, last_number }

pub type Rounds { all: List<Progress> }
pub Rounds is Json

pub fn Rounds.new(first: Progress?) -> Rounds {
  Rounds { all: if first is some(saved) { [saved] } else { [] } }
}

pub fn Rounds.at(self, storm: Storm) -> Progress? {
  claim if result is some(saved) { saved.storm == storm }

  @all.first_where(saved => saved.storm == storm)
}

pub fn Rounds.keep(edit self, latest: Progress) {
  claim @at(latest.storm) == latest
  claim every other: Storm { other == latest.storm or @at(other) == old @at(other) }

  @forget(latest.storm)
  @all.push(latest)
}

pub fn Rounds.forget(edit self, storm: Storm) {
  claim @at(storm) is none
  claim every other: Storm { other == storm or @at(other) == old @at(other) }

  @all.retain(saved => saved.storm != storm)
}

// The storms that a new round may be drawn from. Drawing one that's open would wipe its round.
pub fn Rounds.fresh_storms(self, level: Level) -> List<Storm> {
  claim every storm: Storm {
    result.has(storm) == (storm.level == level and @at(storm) is none)
  }

  var fresh = List<Storm>()
  for number in 1..=last_number {
    invariant every done: Storm {
      fresh.has(done) == (done.level == level and done.number < number and @at(done) is none)
    }

    storm = Storm { level, number }
    if @at(storm) is none { fresh.push(storm) }
  }

  fresh
}

// Of the fresh storms, those that haven't been seen, or all of them once none of those is left.
pub fn Rounds.storms_to_deal(self, level: Level, seen: Set<Storm>) -> List<Storm> {
  spec has_unseen = any storm: Storm {
    storm.level == level and @at(storm) is none and not seen.has(storm)
  }

  claim every storm: Storm {
    result.has(storm)
      == (storm.level == level and @at(storm) is none and not (has_unseen and seen.has(storm)))
  }

  fresh = @fresh_storms(level)
  unseen = fresh.filter(storm => not seen.has(storm))
  if unseen.is_empty() { fresh } else { unseen }
}
