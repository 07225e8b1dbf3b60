import test_tabs { css, open_tab }
import ./figure { Figure }
import ./player {
  click_at, drag_line, draw_first_spark, glows_at, number, pause, place_three_posts, point_to,
  select_all_arcs,
}
import ./shapes { at }
import ./storm { Storm }

with test_tabs

test "a post's card lists its claps, at the times of the bolt's kinks" {
  tab = open_tab("/?storm=spark-1")
  click_at(tab, 1, 0)

  // The kinks are 500, 700, 854, 1,063 and 1,487 m from this post. Each is in the tick shown.
  expect tab.texts(css(".summary")) == ["5 claps"]
  for clap in [
    "1.46 s, 502 m", "2.04 s, 699 m", "2.49 s, 853 m", "3.09 s, 1,059 m", "4.34 s, 1,488 m",
  ] {
    expect tab.is_visible("Post A's clap at {clap}")
  }
}

test "selecting a clap draws an arc at its distance, and selecting it again takes that away" {
  tab = open_tab("/?storm=spark-1")
  click_at(tab, 1, 0)
  tab.click("Post A's clap at 1.46 s, 502 m")
  expect (number(tab, ".arc", "cx"), number(tab, ".arc", "cy")) == (80.0, 610.0)
  expect number(tab, ".arc", "r").is_near(501.6 * 0.4, 0.1)
  expect number(tab, ".arc", "stroke-width").is_near(8.575 * 0.4, 0.01)
  expect tab.attribute("Post A's clap at 1.46 s, 502 m", "aria-pressed") == "true"
  tab.click("Post A's clap at 1.46 s, 502 m")
  expect tab.count(css(".arc")) == 0
}

test "a long clap's arc covers the distances from its first tick to its last" {
  tab = open_tab("/?storm=tempest-1")
  click_at(tab, 1, 0)
  tab.click("All arcs of post A")
  bolt = Figure.of(Storm { level: :tempest, number: 1 }.bolt().stretches)
  claps = thunder.hear(bolt, at(1, 0)).claps()
  expect tab.count(css(".arc")) == claps.size and claps.any(clap => clap.last > clap.first + 1)

  // Sound goes 8.575 m in a tick, which is 3.43 units.
  for i, clap in claps {
    arc = ".arc:nth-of-type({i + 1})"
    (radius, width) = (number(tab, arc, "r"), number(tab, arc, "stroke-width"))
    expect (radius - width / 2.0).is_near(3.43 * F64(clap.first), 0.01)
    expect (radius + width / 2.0).is_near(3.43 * F64(clap.last + 1), 0.01)
  }
}

test "a click on the first spike of a long clap selects that clap, and not its neighbor" {
  tab = open_tab("/?storm=squall-5")
  click_at(tab, 1, 4)

  // This clap runs from tick 139 to tick 148.
  span = chart.span_for(at(1, 4))
  width = tab.bounding_box(css(".chart")).width
  tab.point_at(css(".chart"), width * span.percent(139.5) / 100.0, 40.0)
  tab.pointer_down()
  tab.pointer_up()
  expect tab.name_of(css(".clap[aria-pressed=true]")) == "Post A's clap at 3.60 s, 1,235 m"
}

test "a clap's pin is over its spike, and the seconds are where they belong" {
  tab = open_tab("/?storm=spark-1")
  click_at(tab, 1, 0)

  // The cloud is 300 m to 1,860 m away, which is ticks 34 to 216, so the chart shows 30 to 221.
  expect tab.attribute(css(".chart svg"), "viewBox") == "30 -100 191 200"
  box = tab.bounding_box(css(".chart svg"))
  pin = tab.bounding_boxes(css(".pin"))[0]
  expect (pin.x + pin.width / 2.0).is_near(box.x + box.width * (58.5 - 30.0) / 191.0, 0.5)
  expect tab.texts(css(".second")) == ["1 s", "2 s", "3 s", "4 s", "5 s"]
  expect tab.bounding_boxes(css(".second"))[1].x.is_near(box.x + box.width * 50.0 / 191.0, 0.5)
}

test "the kinks light up once every post's arcs are drawn" {
  tab = open_tab("/?storm=spark-1")
  place_three_posts(tab)
  tab.click("All arcs of post A")
  expect tab.count(css(".arc")) == 5 and tab.count(css(".crossing")) == 0
  tab.click("All arcs of post B")
  expect tab.count(css(".crossing")) >= 5 and tab.count(css(".unanimous")) == 0
  tab.click("All arcs of post C")
  expect tab.count(css(".unanimous")) == 5
  expect [(11, 11), (8, 8), (9, 3), (8, 0), (6, 0)].all(((x, y)) => glows_at(tab, x, y))

  tab.click("All arcs of post A")
  expect tab.count(css(".post-0 .arc")) == 0 and tab.count(css(".unanimous")) == 0
}

test "a Supercell's kinks light up with the arcs of just its two posts" {
  tab = open_tab("/?storm=supercell-1")
  click_at(tab, 1, 0)
  click_at(tab, 19, 0)
  select_all_arcs(tab, ["A", "B"])
  expect tab.count(css(".crossing")) == tab.count(css(".unanimous"))
  for part in Storm { level: :supercell, number: 1 }.bolt().stretches {
    expect glows_at(tab, part.to.x, part.to.y)
  }
}

test "the sketch's trace is mirrored under the strike's, and matches it when the sketch is right" {
  tab = open_tab("/?storm=spark-1")
  place_three_posts(tab)
  expect tab.count(css(".own")) == 0 and tab.count(css(".likeness")) == 0

  // From post A, this 200 m is all further off than any of the bolt. Its near end is 1,700 m, in
  // tick 198.
  drag_line(tab, 16, 8, 16, 10)
  expect tab.texts(css(".post-0 .likeness")) == ["0% alike"]
  expect (tab.attribute(css(".post-0 .own"), "d") else "").contains("L197.5 0L198.5 -6")
  expect tab.attribute(css(".post-0 .goal"), "d") == tab.attribute(css(".post-0 .heard"), "d")

  tab.click("Undo")
  draw_first_spark(tab)
  expect tab.texts(css(".likeness")) == ["100% alike", "100% alike", "100% alike"]
  for post in [".post-0", ".post-1", ".post-2"] {
    expect tab.attribute(css("{post} .own"), "d") == tab.attribute(css("{post} .heard"), "d")
  }
}

test "pointing into the cloud marks that point's arrival on every chart" {
  tab = open_tab("/?storm=spark-1")
  place_three_posts(tab)
  expect tab.count(css(".marker")) == 0

  // It's 854 m, 1,044 m and 1,118 m from the posts.
  point_to(tab, 9, 3)
  expect tab.texts(css(".marker")) == ["2.49 s, 853 m", "3.04 s, 1,042 m", "3.26 s, 1,119 m"]
}

test "pointing along a chart shows that distance in the sky, until the pointer leaves" {
  tab = open_tab("/?storm=spark-1")
  click_at(tab, 1, 0)

  // Halfway from tick 30 to tick 221 is 1,076 m.
  tab.hover(css(".chart"))
  expect number(tab, ".probe", "r").is_near(1076.0 * 0.4, 2.0)
  tab.hover(css("h1"))
  expect tab.count(css(".probe")) == 0
}

test "tabbing to each clap shows its time and its distance, as pointing at it does" {
  tab = open_tab("/?storm=spark-1")
  click_at(tab, 1, 0)
  tab.focus("All arcs of post A")
  for (reading, meters) in [
    ("1.46 s, 502 m", 501.6),
    ("2.04 s, 699 m", 698.9),
    ("2.49 s, 853 m", 853.2),
    ("3.09 s, 1,059 m", 1059.0),
    ("4.34 s, 1,488 m", 1487.8),
  ] {
    tab.press("tab")
    expect tab.texts(css(".marker")) == [reading]
    expect number(tab, ".probe", "r").is_near(meters * 0.4, 0.1)
  }

  tab.focus("All arcs of post A")
  expect tab.count(css(".marker, .probe")) == 0
}

test "a distance that was being pointed at doesn't outlast its storm" {
  tab = open_tab("/?storm=spark-1")
  click_at(tab, 1, 0)
  drag_line(tab, 5, 5, 6, 3)
  tab.click("See the flash")
  tab.hover(css(".chart"))
  tab.press_in("Another Spark", "enter")
  pause()
  click_at(tab, 1, 0)
  expect tab.count(css(".chart")) == 1 and tab.count(css(".probe")) == 0
}
