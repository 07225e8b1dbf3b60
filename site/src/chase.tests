import random
import ./figure { Figure }
import ./shapes { at, line }
import ./sketch { Sketch }

// Tries posts at this many new places, and returns how many were accepted.
fn try_posts(edit chase: Chase, count: Int) -> Int {
  before = chase.round.posts.size
  for row in before..before + count { chase.make(:place_post(at(1, row))) }
  chase.round.posts.size - before
}

test "a greedy player gets three posts and then one a storm, and a thrifty one has some left" {
  (wanted, accepted, left) = each(
    ([4, 4, 4, 4], [3, 1, 1, 1], 0),
    ([2, 2, 4, 4], [2, 2, 1, 1], 0),
    ([0, 4, 4, 4], [0, 3, 2, 1], 0),
    ([1, 1, 1, 4], [1, 1, 1, 2], 1),
    ([0, 0, 0, 0], [0, 0, 0, 0], 6),
  )
  var chase = Chase(9999)
  for i, name in ["spark-9999", "squall-9999", "tempest-9999", "supercell-9999"] {
    expect chase.round.storm.name() == name and try_posts(edit chase, wanted[i]) == accepted[i]
    chase.flash(was_seen_before: false)
    chase.go_on()
  }

  expect chase.stage() == 4 and chase.posts_left() == left
}

test "the total adds up each flash, and the chase counts only after four first flashes" {
  seen_stage = each(0..=4)
  lines = [line(11, 11, 8, 8), line(8, 11, 7, 8), line(10, 11, 12, 10), line(7, 11, 10, 9)]
  var chase = Chase(1)
  for i, total in [29, 45, 55, 70] {
    chase.go_on()
    chase.make(:place_post(at(1, 4)))
    chase.make(:set_sketch(Sketch(Figure.of([lines[i]]))))
    expect chase.tally() is none and chase.is_under_way()
    chase.flash(was_seen_before: chase.stage() == seen_stage)
    expect chase.total() == total
  }

  expect try_posts(edit chase, 3) == 1 and not chase.is_under_way()
  expect chase.tally() == if seen_stage == 0 { Tally { total: 70, posts: 4 } } else { none }
}

test "a higher total wins, and of equal totals, fewer posts" {
  best = Tally { total: 300, posts: 5 }
  expect Tally { total: 301, posts: 6 }.beats(best) and Tally { total: 300, posts: 4 }.beats(best)
  expect not Tally { total: 299, posts: 0 }.beats(best) and not best.beats(best)
  expect not Tally { total: 300, posts: 6 }.beats(best)
}

type Step = post | take_back | flash | go_on

test "a chase's posts agree with a plain count" {
  var rng = random.new(each(1..=40))
  var chase = Chase(7), stage = 1, left = 6, placed = 0, has_flashed = false
  for _ in 0..40 {
    match [Step.post, :post, :take_back, :flash, :go_on][rng.below(5)] {
      :post => {
        has_room = placed < (if stage == 4 { 2 } else { 3 })
        is_accepted = has_room and (has_flashed or left - 1 >= 4 - stage)
        expect try_posts(edit chase, 1) == if is_accepted { 1 } else { 0 }
        if is_accepted { placed += 1 }
        if is_accepted and not has_flashed { left -= 1 }
      }
      // A post is spent for good, so this changes no count.
      :take_back => chase.make(:take_back)
      :flash => if not has_flashed {
        chase.flash(was_seen_before: false)
        has_flashed = true
      }
      :go_on => {
        chase.go_on()
        if has_flashed and stage < 4 {
          stage += 1
          placed = 0
          has_flashed = false
        }
      }
    }

    expect (chase.stage(), chase.posts_left(), chase.round.posts.size) == (stage, left, placed)
    expect chase.is_finished() == (stage == 4 and has_flashed)
  }
}
