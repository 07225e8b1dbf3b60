import json
import test_tabs { BrowserTab, css, open_blank_tab, open_tab }
import ./chase { Chase }
import ./player { drag_line, flash_short_line }
import ./progress { ChaseProgress, Progress }
import ./round { Round }

fn storms_but(level: Level, spared: [Int]) -> Set<Storm> {
  all = List.filled_by(last_number, i => Storm { level, number: i + 1 })
  Set.of(all.filter(it => not spared.has(it.number)))
}

// Chase 1 is open, and so is the single storm tempest-2.
fn two_open() -> Rounds {
  var open = Rounds.from_old_slot(Progress.of(Round(Storm { level: :tempest, number: 2 })))
  open.keep_chase(ChaseProgress.of(Chase(1)))
  open
}

test "a chase is dealt from those with no storm that's seen or open" {
  expect chases_to_deal(two_open(), storms_but(each(Level.all), [1, 2, 3, 9999])) == [3, 9999]
}

test "with no such chase left, any is dealt but one that's open" {
  choices = chases_to_deal(two_open(), storms_but(:squall, [1, 2]))
  expect choices.size == 9998 and not choices.has(1)
}

test "no storm of an open chase is dealt singly, until the chase is given up" {
  var open = two_open()
  seen = storms_but(:supercell, [1, 2])
  expect storms_to_deal(:supercell, open, seen).map(it => it.name()) == ["supercell-2"]
  open.give_up(:chase(1))
  expect storms_to_deal(:supercell, open, seen).size == 2
}

// Saves that every storm of a level has been seen, apart from those with the `spared` numbers.
fn see_all(tab: BrowserTab, level: Level, spared: [Int], is_heard: Bool = true) {
  tab.store(:local, "seen", json.encode(storms_but(level, spared)), is_heard: is_heard)
}

test "New storm and a level's button deal the one storm that's neither seen nor open"
    with test_tabs {
  (button, opened) = each(("New storm", "squall-7"), ("Squall", "spark-1"))
  tab = open_tab("/?storm=squall-7")
  tab.visit("/?storm={opened}")
  see_all(tab, :squall, [7, 4321], is_heard: each(true, false))
  tab.click(button)
  expect tab.address() == "/?storm=squall-4321"
}

test "Chase deals the one chase that has no storm seen or open" with test_tabs {
  tab = open_tab("/?chase=7")
  tab.visit("/?storm=supercell-8")
  see_all(tab, :spark, [7, 8, 4321], is_heard: each(true, false))
  tab.click("Chase")
  expect tab.address() == "/?chase=4321"
}

test "an address with no storm opens one that hasn't been seen" with test_tabs {
  tab = open_blank_tab()
  see_all(tab, :spark, [9999])
  tab.visit("/")
  expect tab.address() == "/?storm=spark-9999"
}

// A test's first random storm is always number 2870.
test "Another Spark isn't the one that's just been seen" with test_tabs {
  tab = open_tab("/?storm=spark-2870")
  drag_line(tab, 5, 5, 6, 3)
  tab.click("See the flash")
  tab.press_in("Another Spark", "enter")
  expect tab.address() != "/?storm=spark-2870" and tab.count(css(".bolt")) == 0
}

// A test's first random storm is always number 2870.
test "once every storm that isn't open has been seen, one of those is dealt" with test_tabs {
  tab = open_tab("/?storm=spark-2870")
  see_all(tab, :spark, if each(true, false) { [2870] } else { [] })
  tab.click("New storm")
  expect tab.address().starts_with("/?storm=spark-") and tab.address() != "/?storm=spark-2870"
  flash_short_line(tab)
  expect tab.is_visible("You've seen this bolt before, so this doesn't count toward your best.")
}
