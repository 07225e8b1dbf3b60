import test_tabs { css, open_tab, wait }
import ./figure { Figure }
import ./player { click_at, drag_line, number }
import ./shapes { at, line }
import ./storm { Storm }
import ./thunder { hear }

data FakeSpeaker {}

FakeSpeaker is Speaker {
  fn play(self, _samples: [F32], _pan: F64) {}
  fn stop(self) {}
}

with test_tabs

test "each new post plays the same bolt, as it's heard from there" with Speaker = FakeSpeaker {} {
  tab = open_tab("/?storm=spark-1")
  bolt = Figure.of(Storm { level: :spark, number: 1 }.bolt().stretches)
  for i, place in [at(1, 0), at(19, 6)] {
    click_at(tab, place.x, place.y)
    expect Speaker.play.calls[i].args.samples == synth.samples(hear(bolt, place))
  }

  expect Speaker.play.calls[0].args.pan > 0.0 and Speaker.play.calls[1].args.pan < 0.0
}

test "the ring and the playhead move at the speed of sound, and go when the thunder ends" {
  tab = open_tab("/?storm=spark-1")
  click_at(tab, 1, 0)
  wait(2s)

  // That's 686 m at 0.4 units a meter, give or take two frames.
  expect number(tab, ".ring", "r").is_near(274.4, 5.0)
  expect tab.bounding_box(css(".playhead")).x.is_near(tab.bounding_boxes(css(".second"))[1].x, 5.0)
  wait(4s)
  expect tab.count(css(".ring")) == 0 and tab.count(css(".playhead")) == 0
}

test "the sound is stopped when its ring goes, and no sooner" with Speaker = FakeSpeaker {} {
  // The last of this thunder arrives at 4.35 s, and it dies away for 1.2 s more.
  tab = open_tab("/?storm=spark-1")
  click_at(tab, 1, 0)
  wait(5400ms)
  expect tab.count(css(".ring")) == 1 and Speaker.stop.calls.is_empty()
  wait(300ms)
  expect tab.count(css(".ring")) == 0 and Speaker.stop.calls.size == 1
}

test "only one thunder plays at a time, and its button stops it" {
  tab = open_tab("/?storm=spark-1")
  click_at(tab, 1, 0)
  click_at(tab, 19, 0)
  expect tab.count(css(".ring")) == 1 and tab.count(css(".post-1 .ring")) == 1
  tab.click("Strike at post A")
  expect tab.count(css(".ring")) == 1 and tab.count(css(".post-0 .ring")) == 1
  tab.click("Strike at post A")
  expect tab.count(css(".ring")) == 0
}

test "muting silences the thunder, which still plays on the screen" with Speaker = FakeSpeaker {} {
  tab = open_tab("/?storm=spark-1")
  click_at(tab, 1, 0)
  tab.click("Mute")
  expect Speaker.stop.calls.size == 1
  click_at(tab, 19, 0)
  expect Speaker.play.calls.size == 1 and tab.count(css(".post-1 .ring")) == 1
}

test "your own thunder is the sketch's, and stops if the sketch changes"
    with Speaker = FakeSpeaker {} {
  tab = open_tab("/?storm=spark-1")
  click_at(tab, 1, 0)
  click_at(tab, 19, 6)
  expect tab.is_disabled("Yours at post B")
  drag_line(tab, 5, 5, 6, 3)
  tab.click("Yours at post B")
  expect Speaker.play.calls[2].args.samples
    == synth.samples(hear(Figure.of([line(5, 5, 6, 3)]), at(19, 6)))
  expect tab.attribute(css(".post-1 .sounding .core"), "d") == "M240 410L280 490"
  tab.click("Undo")
  expect tab.count(css(".ring")) == 0 and Speaker.stop.calls.size == 1
}

test "a take-back stops the thunder at its post, and no other" with Speaker = FakeSpeaker {} {
  set_time_limit(120s)
  (button, rings) = each(
    (some("Strike at post A"), 1),
    (some("Yours at post A"), 1),
    (some("Yours at post B"), 0),
    // B's strike plays as it's placed.
    (none, 0),
  )
  tab = open_tab("/?storm=spark-1")
  drag_line(tab, 11, 11, 8, 8)
  click_at(tab, 1, 4)
  click_at(tab, 19, 2)
  if button is some(name) { tab.click(name) }
  expect tab.count(css(".ring")) == 1
  tab.click("Take back")
  expect tab.count(css(".ring")) == rings and Speaker.stop.calls.size == 1 - rings

  // At post A, the last of either thunder arrives at 3.56 s, and it dies away for 1.2 s more.
  wait(4500ms)
  expect tab.count(css(".ring")) == rings
  wait(500ms)
  expect tab.count(css(".ring")) == 0 and Speaker.stop.calls.size == 1
}

test "a muted page stays muted" {
  tab = open_tab("/")
  tab.press("m")
  tab.reload()
  expect tab.attribute("Mute", "aria-pressed") == "true"
}
