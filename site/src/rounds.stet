// What a tab keeps of its single rounds, one for each storm, and of its chases. A link can take the
// tab to another storm at any time, and Back has to find the first as it was left.
import json { Json }
import ./chase { Chase }
import ./play { Name, Play }
import ./progress { ChaseProgress, Progress }
import ./round { Round }
import ./storm { Number, Storm }

pub type Rounds {
  singles: List<Progress>,
  chases: List<ChaseProgress> = [],
  // A name is here once for each time that it was given up.
  given_up: List<Name> = [],
}

// The single rounds were saved under this name before there were chases.
pub Rounds is Json { singles as "all" }

// An earlier release kept just one round, in a slot of its own. A tab starts with that, if any.
pub fn Rounds.from_old_slot(only_round: Progress?) -> Rounds {
  Rounds { singles: if only_round is some(saved) { [saved] } else { [] } }
}

pub fn Rounds.single_at(self, storm: Storm) -> Progress? {
  claim if result is some(saved) { saved.storm == storm }

  @singles.first_where(saved => saved.storm == storm)
}

pub fn Rounds.keep_single(edit self, latest: Progress) {
  claim @single_at(latest.storm) == latest
  claim every other: Storm {
    other == latest.storm or @single_at(other) == old @single_at(other)
  }

  claim @chases == old @chases and @given_up == old @given_up

  @forget_single(latest.storm)
  @singles.push(latest)
}

fn Rounds.forget_single(edit self, storm: Storm) {
  claim @single_at(storm) is none
  claim every other: Storm { other == storm or @single_at(other) == old @single_at(other) }
  claim @chases == old @chases and @given_up == old @given_up

  @singles.retain(saved => saved.storm != storm)
}

pub fn Rounds.chase_at(self, number: Number) -> ChaseProgress? {
  claim if result is some(saved) { saved.number() == number }

  @chases.first_where(saved => saved.number() == number)
}

pub fn Rounds.keep_chase(edit self, latest: ChaseProgress) {
  claim @chase_at(latest.number()) == latest
    and @singles == old @singles
    and @given_up == old @given_up
  claim every other: Number {
    other == latest.number() or @chase_at(other) == old @chase_at(other)
  }

  @forget_chase(latest.number())
  @chases.push(latest)
}

fn Rounds.forget_chase(edit self, number: Number) {
  claim @chase_at(number) is none and @singles == old @singles and @given_up == old @given_up
  claim every other: Number { other == number or @chase_at(other) == old @chase_at(other) }

  @chases.retain(saved => saved.number() != number)
}

// One go at a storm or a chase, which ends when that's given up. Two goes can have the same moves
// and still differ in what isn't saved, as two empty rounds do if Undo has a whole sketch in one.
// `earlier_tries` tells them apart, so a page that Back wakes can see that its own go has ended.
pub data Attempt { play: Play, earlier_tries: Int }

pub fn Rounds.attempt(self, take play: Play) -> Attempt {
  Attempt { earlier_tries: @times_given_up(play.name()), play }
}

// What a reload, a link or Back finds under a name.
pub fn Rounds.resume_or_start(self, name: Name) -> Attempt {
  claim result.play.name() == name

  // With nothing saved, as after it's been given up, it starts afresh.
  claim if name is :single(storm) and @single_at(storm) is none {
    result.play == :single(Round(storm))
  }

  claim if name is :chase(number) and @chase_at(number) is none {
    result.play == :chase(Chase(number))
  }

  @attempt(match name {
    :single(storm) => :single(@single_at(storm)?.resume() else Round(storm))
    :chase(number) => :chase(@chase_at(number)?.resume() else Chase(number))
  })
}

pub fn Rounds.give_up(edit self, name: Name) {
  claim every other: Storm {
    @single_at(other) == if name == :single(other) { none } else { old @single_at(other) }
  }

  claim every other: Number {
    @chase_at(other) == if name == :chase(other) { none } else { old @chase_at(other) }
  }

  claim every other: Name {
    @times_given_up(other) == old @times_given_up(other) + (if other == name { 1 } else { 0 })
  }

  match name {
    :single(storm) => @forget_single(storm)
    :chase(number) => @forget_chase(number)
  }

  @given_up.push(name)
}

fn Rounds.times_given_up(self, name: Name) -> Int { @given_up.count(it => it == name) }
