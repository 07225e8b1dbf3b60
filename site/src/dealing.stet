// Choosing a new storm or chase. One that the tab has open is never dealt, since that would wipe
// its round, and one that's been seen is dealt only when no other is left.
import ./rounds { Rounds }
import ./storm { Level, Number, Storm, last_number }

pub fn random_storm(level: Level, rounds: Rounds, seen: Set<Storm>) -> Storm {
  choices = storms_to_deal(level, rounds, seen)
  choices[Random.below(choices.size)]
}

pub fn random_chase(rounds: Rounds, seen: Set<Storm>) -> Number {
  choices = chases_to_deal(rounds, seen)
  choices[Random.below(choices.size)]
}

// All four storms of an open chase are open, since flashing one singly would spoil the chase.
fn is_open(storm: Storm, rounds: Rounds) -> Bool {
  claim result == (rounds.single_at(storm) is not none or rounds.chase_at(storm.number) is not none)

  rounds.single_at(storm) is not none or rounds.chase_at(storm.number) is not none
}

fn fresh_storms(level: Level, rounds: Rounds) -> List<Storm> {
  claim every storm: Storm {
    result.has(storm) == (storm.level == level and not is_open(storm, rounds))
  }

  var fresh = List<Storm>()
  for number in 1..=last_number {
    invariant every done: Storm {
      fresh.has(done)
        == (done.level == level and done.number < number and not is_open(done, rounds))
    }

    storm = Storm { level, number }
    if not is_open(storm, rounds) { fresh.push(storm) }
  }

  fresh
}

// Of the level's storms that aren't open, those that haven't been seen, or all of them once none of
// those is left.
fn storms_to_deal(level: Level, rounds: Rounds, seen: Set<Storm>) -> List<Storm> {
  spec has_unseen = any storm: Storm {
    storm.level == level and not is_open(storm, rounds) and not seen.has(storm)
  }

  claim every storm: Storm {
    result.has(storm)
      == (storm.level == level
        and not is_open(storm, rounds)
        and not (has_unseen and seen.has(storm)))
  }

  fresh = fresh_storms(level, rounds)
  unseen = fresh.filter(storm => not seen.has(storm))
  if unseen.is_empty() { fresh } else { unseen }
}

fn fresh_chases(rounds: Rounds) -> List<Number> {
  claim every number: Number { result.has(number) == (rounds.chase_at(number) is none) }

  var fresh = List<Number>()
  for number in 1..=last_number {
    if rounds.chase_at(number) is none { fresh.push(number) }
  }

  fresh
}

// The chases with no storm that's seen or open, or once there are none of those, all that aren't
// open themselves.
fn chases_to_deal(rounds: Rounds, seen: Set<Storm>) -> List<Number> {
  spec has_unspoiled = any number: Number { is_unspoiled(number, rounds, seen) }
  claim every number: Number {
    result.has(number)
      == (rounds.chase_at(number) is none
        and (not has_unspoiled or is_unspoiled(number, rounds, seen)))
  }

  fresh = fresh_chases(rounds)
  unspoiled = fresh.filter(number => is_unspoiled(number, rounds, seen))
  if unspoiled.is_empty() { fresh } else { unspoiled }
}

fn is_unspoiled(number: Number, rounds: Rounds, seen: Set<Storm>) -> Bool {
  claim result == every level: Level {
    not is_open(Storm { level, number }, rounds) and not seen.has(Storm { level, number })
  }

  Level.all.all(level => {
    not is_open(Storm { level, number }, rounds) and not seen.has(Storm { level, number })
  })
}
