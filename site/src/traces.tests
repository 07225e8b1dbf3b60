import test_tabs { css, open_tab }
import ./player { click_at, number, place_three_posts }

with test_tabs

test "a post's card lists its claps, at the times of the bolt's kinks" {
  tab = open_tab("/?storm=spark-1")
  click_at(tab, 1, 0)

  // The kinks are 500, 700, 854, 1,063 and 1,487 m from this post. Each is in the tick shown.
  expect tab.texts(css(".summary")) == ["5 claps"]
  for clap in [
    "1.46 s, 502 m", "2.04 s, 699 m", "2.49 s, 853 m", "3.09 s, 1,059 m", "4.34 s, 1,488 m",
  ] {
    expect tab.is_visible("Post A's clap at {clap}")
  }
}

test "selecting a clap draws an arc at its distance, and selecting it again takes that away" {
  tab = open_tab("/?storm=spark-1")
  click_at(tab, 1, 0)
  tab.click("Post A's clap at 1.46 s, 502 m")
  expect (number(tab, ".arc", "cx"), number(tab, ".arc", "cy")) == (80.0, 610.0)
  expect number(tab, ".arc", "r").is_near(501.6 * 0.4, 0.1)
  expect tab.attribute("Post A's clap at 1.46 s, 502 m", "aria-pressed") == "true"
  tab.click("Post A's clap at 1.46 s, 502 m")
  expect tab.count(css(".arc")) == 0
}

test "a clap's pin is over its spike, and the seconds are where they belong" {
  tab = open_tab("/?storm=spark-1")
  click_at(tab, 1, 0)

  // The cloud is 300 m to 1,860 m away, which is ticks 34 to 216, so the chart shows 30 to 221.
  expect tab.attribute(css(".chart svg"), "viewBox") == "30 -100 191 200"
  box = tab.bounding_box(css(".chart svg"))
  pin = tab.bounding_boxes(css(".pin"))[0]
  expect (pin.x + pin.width / 2.0).is_near(box.x + box.width * (58.5 - 30.0) / 191.0, 0.5)
  expect tab.texts(css(".second")) == ["1 s", "2 s", "3 s", "4 s", "5 s"]
  expect tab.bounding_boxes(css(".second"))[1].x.is_near(box.x + box.width * 50.0 / 191.0, 0.5)
}

test "the kinks light up once every post's arcs are drawn" {
  tab = open_tab("/?storm=spark-1")
  place_three_posts(tab)
  tab.click("All arcs of post A")
  expect tab.count(css(".arc")) == 5 and tab.count(css(".crossing")) == 0
  tab.click("All arcs of post B")
  expect tab.count(css(".crossing")) >= 5 and tab.count(css(".unanimous")) == 0
  tab.click("All arcs of post C")
  expect tab.count(css(".unanimous")) == 5
  for (x, y) in [(480, 170), (360, 290), (400, 490), (360, 610), (280, 610)] {
    expect tab.count(css(".unanimous[cx='{x}'][cy='{y}']")) == 1
  }

  tab.click("All arcs of post A")
  expect tab.count(css(".post-0 .arc")) == 0 and tab.count(css(".unanimous")) == 0
}
