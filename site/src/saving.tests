import random
import test_tabs { BrowserTab, css, open_blank_tab, open_tab }
import ./player { click_at, drag_line, flash_short_line, next_storm, post_places, sketch, standing }

with test_tabs

test "a reload keeps the posts, the arcs, the sketch and the flash" {
  tab = open_tab("/?storm=spark-1")
  click_at(tab, 1, 0)
  tab.click("Post A's clap at 2.04 s, 699 m")
  drag_line(tab, 11, 11, 8, 8)
  drawn = sketch(tab)
  tab.reload()
  expect tab.attribute("Post A's clap at 2.04 s, 699 m", "aria-pressed") == "true"
  expect tab.count(css(".arc")) == 1 and sketch(tab) == drawn and tab.count(css(".bolt")) == 0

  tab.click("See the flash")
  tab.reload()
  expect tab.texts(css(".points strong")) == ["29"]
}

test "a link to another storm starts afresh, and two tabs keep their own rounds" {
  tab = open_tab("/?storm=spark-1")
  other = open_tab("/?storm=spark-1")
  drag_line(tab, 5, 5, 6, 3)
  drag_line(other, 5, 5, 5, 6)
  tab.reload()
  expect sketch(tab) == "M240 410L280 490"
  tab.visit("/?storm=squall-2")
  expect sketch(tab) == "" and tab.is_visible("8 stretches and 2 forks, from top to ground")
}

test "Back from another storm's link finds the round as it was left" {
  tab = open_tab("/?storm=spark-1")
  click_at(tab, 1, 0)
  drag_line(tab, 5, 5, 6, 3)
  tab.visit(each("/?storm=squall-2", "/"))
  tab.back()
  expect tab.address() == "/?storm=spark-1"
  expect sketch(tab) == "M240 410L280 490" and post_places(tab) == [(1, 0)]
}

test "the page opens even if what was saved is damaged" {
  tab = open_blank_tab()
  tab.store(:session, "round", `{"storm": 7}`)
  tab.store(:session, "rounds", `{"all": [{"storm": 7}]}`)
  tab.store(:local, "bests", `[{"level": "spark", "points": 900}]`)
  tab.store(:local, "seen", `[{"level": "spark", "number": 0}]`)
  tab.store(:local, "best_chase", `{"total": 900, "posts": 4}`)
  tab.visit("/?storm=spark-1")
  expect tab.texts(css(".levels button")) == ["Spark", "Squall", "Tempest", "Supercell"]
  expect tab.texts(css(".chase button")) == ["Chase"]
  expect tab.is_visible("4 stretches and 1 fork, from top to ground")
}

test "a round that was saved before a tab could keep several is still there" {
  tab = open_blank_tab()
  tab.store(
    :session,
    "round",
    `{"storm": {"level": "spark", "number": 1}, "posts": [], "has_flashed": false, "lines": [{"from": {"x": 5, "y": 5}, "to": {"x": 6, "y": 3}}]}`,
  )
  tab.visit("/?storm=spark-1")
  expect sketch(tab) == "M240 410L280 490"
}

test "a round from that old slot doesn't come back once it's been given up" {
  tab = open_blank_tab()
  tab.store(
    :session,
    "round",
    `{"storm": {"level": "spark", "number": 1}, "posts": [{"place": {"x": 1, "y": 4}, "arcs": []}], "has_flashed": false, "lines": []}`,
  )
  tab.visit("/?storm=spark-1")
  expect post_places(tab) == [(1, 4)]
  tab.click("New storm")
  tab.click("Leave it")
  tab.visit("/?storm=spark-1")
  expect post_places(tab).is_empty()
  tab.reload()
  expect post_places(tab).is_empty()
}

test "a round plays on when it can't be saved, and is all saved once there's room" {
  tab = open_tab("/?storm=spark-1")
  tab.set_storage_full(true)
  drag_line(tab, 5, 5, 6, 3)
  tab.hide()
  tab.show()
  expect sketch(tab) == "M240 410L280 490"

  tab.set_storage_full(false)
  drag_line(tab, 6, 3, 8, 2)
  tab.reload()
  expect sketch(tab) == "M240 410L280 490M280 490L360 530"
}

test "a round that has never been saved plays on too" {
  tab = open_blank_tab()
  tab.set_storage_full(true)
  tab.visit("/?storm=spark-1")
  drag_line(tab, 5, 5, 6, 3)
  tab.hide()
  tab.show()
  click_at(tab, 1, 4)
  expect sketch(tab) == "M240 410L280 490" and post_places(tab) == [(1, 4)]
}

type Move = place_post | draw | flash | follow_link | back | reload | new_storm

const addresses: List<Text> = ["/?storm=spark-1", "/?storm=spark-2", "/?storm=squall-1", "/"]

// All that the player has made of the round that's showing.
fn work_shown(tab: BrowserTab) -> (Int, Text, List<Text>) {
  (post_places(tab).size, sketch(tab), tab.texts(css(".points strong")))
}

test "wherever a tab goes, each storm's round lasts until the player gives it up" {
  set_time_limit(120s)
  var rng = random.new(each(1..=3))
  tab = open_tab(addresses[0])
  untouched = work_shown(tab)
  var work = Map<Text, (Int, Text, List<Text>)>(), steps_back = 0
  for _ in 0..50 {
    here = tab.address()
    move = Move.all[rng.below(Move.all.size)]
    match move {
      :place_post => click_at(tab, 1, rng.below(12))
      :draw => drag_line(tab, 5, rng.below(12), 9, rng.below(12))
      :flash => if tab.count(css("button.flash:enabled")) == 1 { tab.click("See the flash") }
      :follow_link => {
        address = addresses[rng.below(addresses.size)]
        if address != here { steps_back += 1 }
        tab.visit(address)
      }
      :back => if steps_back > 0 {
        steps_back -= 1
        tab.back()
      }
      :reload => tab.reload()
      :new_storm => {
        tab.click("New storm")
        if tab.is_visible("Leave it") { tab.click("Leave it") }
        work[here] = untouched
      }
    }

    if move is :place_post | :draw | :flash { work[here] = work_shown(tab) }
    expect work_shown(tab) == (work.get(tab.address()) else untouched)
  }
}

test "a chase plays on when it can't be saved, and is all saved once there's room" {
  tab = open_blank_tab()
  is_full_at_first = each(true, false)
  tab.set_storage_full(is_full_at_first)
  tab.visit("/?chase=1")
  tab.set_storage_full(true)
  click_at(tab, 1, 4)
  flash_short_line(tab)
  tab.hide()
  tab.show()
  expect standing(tab) == "Storm 1 of 4, Spark, 5 posts left, Total 29"

  tab.set_storage_full(false)
  next_storm(tab)
  tab.reload()
  expect standing(tab) == "Storm 2 of 4, Squall, 5 posts left, Total 29"
}

test "giving up a chase leaves the single round of its storm alone, and the other way around" {
  (kept, given_up) = each(("/?storm=spark-1", "/?chase=1"), ("/?chase=1", "/?storm=spark-1"))
  tab = open_tab(kept)
  click_at(tab, 1, 4)
  tab.visit(given_up)
  tab.click("New storm")
  tab.visit(kept)
  expect post_places(tab).size == 1
}
