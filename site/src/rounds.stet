// The rounds that a tab has open, one for each storm, and its chases. A link can take the tab to
// another storm at any time, and Back has to find the first as it was left.
import json { Json }
import ./chase { Chase }
import ./play { Name, Play }
import ./progress { ChaseProgress, Progress }
import ./round { Round }
import ./storm { Level, Number, Storm, last_number }

pub type Rounds {
  all: List<Progress>,
  chases: List<ChaseProgress> = [],
  // A name is here once for each time that it was given up.
  given_up: List<Name> = [],
}

pub Rounds is Json

pub fn Rounds.new(first: Progress?) -> Rounds {
  Rounds { all: if first is some(saved) { [saved] } else { [] } }
}

pub fn Rounds.at(self, storm: Storm) -> Progress? {
  claim if result is some(saved) { saved.storm == storm }

  @all.first_where(saved => saved.storm == storm)
}

pub fn Rounds.keep(edit self, latest: Progress) {
  claim @at(latest.storm) == latest
  claim every other: Storm { other == latest.storm or @at(other) == old @at(other) }
  claim @chases == old @chases and @given_up == old @given_up

  @forget(latest.storm)
  @all.push(latest)
}

fn Rounds.forget(edit self, storm: Storm) {
  claim @at(storm) is none
  claim every other: Storm { other == storm or @at(other) == old @at(other) }
  claim @chases == old @chases and @given_up == old @given_up

  @all.retain(saved => saved.storm != storm)
}

pub fn Rounds.chase_at(self, number: Number) -> ChaseProgress? {
  claim if result is some(saved) { saved.number() == number }

  @chases.first_where(saved => saved.number() == number)
}

pub fn Rounds.keep_chase(edit self, latest: ChaseProgress) {
  claim @chase_at(latest.number()) == latest and @all == old @all and @given_up == old @given_up
  claim every other: Number {
    other == latest.number() or @chase_at(other) == old @chase_at(other)
  }

  @forget_chase(latest.number())
  @chases.push(latest)
}

fn Rounds.forget_chase(edit self, number: Number) {
  claim @chase_at(number) is none and @all == old @all and @given_up == old @given_up
  claim every other: Number { other == number or @chase_at(other) == old @chase_at(other) }

  @chases.retain(saved => saved.number() != number)
}

// What a reload, a link or Back finds under a name.
pub fn Rounds.open(self, name: Name) -> Play {
  claim result.name() == name

  // With nothing saved, as after it's been given up, it starts afresh.
  claim if name is :single(storm) and @at(storm) is none { result == :single(Round(storm)) }
  claim if name is :chase(number) and @chase_at(number) is none { result == :chase(Chase(number)) }

  match name {
    :single(storm) => :single(@at(storm)?.resume() else Round(storm))
    :chase(number) => :chase(@chase_at(number)?.resume() else Chase(number))
  }
}

pub fn Rounds.give_up(edit self, name: Name) {
  claim every other: Storm {
    @at(other) == if name == :single(other) { none } else { old @at(other) }
  }

  claim every other: Number {
    @chase_at(other) == if name == :chase(other) { none } else { old @chase_at(other) }
  }

  claim every other: Name {
    @times_given_up(other) == old @times_given_up(other) + (if other == name { 1 } else { 0 })
  }

  match name {
    :single(storm) => @forget(storm)
    :chase(number) => @forget_chase(number)
  }

  @given_up.push(name)
}

pub fn Rounds.times_given_up(self, name: Name) -> Int { @given_up.count(it => it == name) }

// All four storms of an open chase are open, since flashing one singly would spoil the chase.
fn Rounds.is_open(self, storm: Storm) -> Bool {
  claim result == (@at(storm) is not none or @chase_at(storm.number) is not none)

  @at(storm) is not none or @chase_at(storm.number) is not none
}

// The storms that a new round may be drawn from. Drawing one that's open would wipe its round.
pub fn Rounds.fresh_storms(self, level: Level) -> List<Storm> {
  claim every storm: Storm {
    result.has(storm) == (storm.level == level and not @is_open(storm))
  }

  var fresh = List<Storm>()
  for number in 1..=last_number {
    invariant every done: Storm {
      fresh.has(done) == (done.level == level and done.number < number and not @is_open(done))
    }

    storm = Storm { level, number }
    if not @is_open(storm) { fresh.push(storm) }
  }

  fresh
}

// Of the fresh storms, those that haven't been seen, or all of them once none of those is left.
pub fn Rounds.storms_to_deal(self, level: Level, seen: Set<Storm>) -> List<Storm> {
  spec has_unseen = any storm: Storm {
    storm.level == level and not @is_open(storm) and not seen.has(storm)
  }

  claim every storm: Storm {
    result.has(storm)
      == (storm.level == level and not @is_open(storm) and not (has_unseen and seen.has(storm)))
  }

  fresh = @fresh_storms(level)
  unseen = fresh.filter(storm => not seen.has(storm))
  if unseen.is_empty() { fresh } else { unseen }
}

fn Rounds.fresh_chases(self) -> List<Number> {
  claim every number: Number { result.has(number) == (@chase_at(number) is none) }

  var fresh = List<Number>()
  for number in 1..=last_number {
    if @chase_at(number) is none { fresh.push(number) }
  }

  fresh
}

// The chases that a new one may be drawn from: those with no storm that's seen or open, or once
// there are none of those, all that aren't open themselves.
pub fn Rounds.chases_to_deal(self, seen: Set<Storm>) -> List<Number> {
  spec has_unspoiled = any number: Number { @is_unspoiled(number, seen) }
  claim every number: Number {
    result.has(number)
      == (@chase_at(number) is none and (not has_unspoiled or @is_unspoiled(number, seen)))
  }

  fresh = @fresh_chases()
  unspoiled = fresh.filter(number => @is_unspoiled(number, seen))
  if unspoiled.is_empty() { fresh } else { unspoiled }
}

fn Rounds.is_unspoiled(self, number: Number, seen: Set<Storm>) -> Bool {
  claim result == every level: Level {
    not @is_open(Storm { level, number }) and not seen.has(Storm { level, number })
  }

  Level.all.all(level => {
    not @is_open(Storm { level, number }) and not seen.has(Storm { level, number })
  })
}
