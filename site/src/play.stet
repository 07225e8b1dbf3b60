// What a tab is playing: a single storm or a chase. Either way, there's one round in hand.
import json { Json }
import ./chase { Chase }
import ./move { Move }
import ./round { Round }
import ./storm { Number, Storm }

pub type Play = single(Round) | chase(Chase)

// What an address can name.
pub type Name = single(Storm) | chase(Number)
pub Name is Json

pub fn Play.name(self) -> Name {
  match self {
    :single(round) => :single(round.storm)
    :chase(chase) => :chase(chase.number())
  }
}

pub fn Play.round(self) -> Round {
  match self {
    :single(round) => round
    :chase(chase) => chase.round
  }
}

pub fn Play.is_under_way(self) -> Bool {
  claim if self is :single(round) { result == round.is_under_way() }
  claim if self is :chase(chase) { result == chase.is_under_way() }

  match self {
    :single(round) => round.is_under_way()
    :chase(chase) => chase.is_under_way()
  }
}

pub fn Play.make(edit self, move: Move) {
  match edit self {
    :single(round) => move.make(edit round)
    :chase(chase) => chase.make(move)
  }
}

pub fn Play.flash(edit self, was_seen_before: Bool) {
  match edit self {
    :single(round) => round.flash(was_seen_before)
    :chase(chase) => chase.flash(was_seen_before)
  }
}
