import ./chase { Chase }
import ./progress { ChaseProgress, Progress }
import ./round { Round }

fn storms_but(level: Level, spared: [Int]) -> Set<Storm> {
  all = List.filled_by(last_number, i => Storm { level, number: i + 1 })
  Set.of(all.filter(it => not spared.has(it.number)))
}

// Chase 1 is open, and so is the single storm tempest-2.
fn two_open() -> Rounds {
  var open = Rounds.from_old_slot(Progress.of(Round(Storm { level: :tempest, number: 2 })))
  open.keep_chase(ChaseProgress.of(Chase(1)))
  open
}

test "a chase is dealt from those with no storm that's seen or open" {
  expect chases_to_deal(two_open(), storms_but(each(Level.all), [1, 2, 3, 9999])) == [3, 9999]
}

test "with no such chase left, any is dealt but one that's open" {
  choices = chases_to_deal(two_open(), storms_but(:squall, [1, 2]))
  expect choices.size == 9998 and not choices.has(1)
}

test "no storm of an open chase is dealt singly, until the chase is given up" {
  var open = two_open()
  seen = storms_but(:supercell, [1, 2])
  expect storms_to_deal(:supercell, open, seen).map(it => it.name()) == ["supercell-2"]
  open.give_up(:chase(1))
  expect storms_to_deal(:supercell, open, seen).size == 2
}
