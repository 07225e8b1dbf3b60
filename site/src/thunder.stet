// What a post hears. Every meter of a figure makes the same noise at the same instant, and each
// noise takes its own time to arrive. Claps and rumbles are just how those arrivals bunch up.
import json { Json }
import ./figure { Figure }
import ./grid { Point }
import ./stretch { Stretch }
import ./travel { Tick, arrival_tick, arrives_during, spot_at, spots_along, tick_count }

// Loudness is counted in meters of bolt. A tick that's this loud is part of a clap.
pub const clap_level = 80

// A real bolt cracks where it turns or ends. Here that's always loud enough to be a clap.
const kink_level = clap_level

// Loud ticks that are no further apart than this are heard as one clap.
const widest_gap = 2

// `levels` has how much sound arrives during each tick.
pub data Trace { levels: List<Int> } where levels.size == tick_count

// A burst of loud ticks, from `first` to `last` inclusive.
pub data Clap { first: Tick, last: Tick }
pub Clap is Json

// How many meters of these links are heard during a tick.
spec fn meters_heard(links: [Stretch], post: Point, tick: Int) -> Int {
  links.sum(link => spots_along(link, 1).count(spot => arrives_during(tick, spot, post)))
}

spec fn kinks_heard(kinks: [Point], post: Point, tick: Int) -> Int {
  kinks.count(kink => arrives_during(tick, spot_at(kink), post))
}

pub fn hear(figure: Figure, post: Point) -> Trace {
  // Each tick has the meters and the kinks whose sound arrives then, and nothing else.
  claim every tick in 0..tick_count {
    result.levels[tick]
      == meters_heard(figure.links, post, tick)
        + kink_level * kinks_heard(figure.kinks(), post, tick)
  }

  // Nothing arrives too late to be heard, and nothing is heard twice.
  claim result.levels.sum()
    == figure.links.sum(link => spots_along(link, 1).size) + kink_level * figure.kinks().size
  claim every point: Point {
    if figure.has_kink_at(point) { result.is_loud(arrival_tick(spot_at(point), post)) }
  }

  var levels = List.filled(tick_count, 0)
  for link in figure.links {
    for spot in spots_along(link, 1) { levels[arrival_tick(spot, post)] += 1 }
  }

  for kink in figure.kinks() { levels[arrival_tick(spot_at(kink), post)] += kink_level }
  Trace { levels }
}

pub fn Trace.is_loud(self, tick: Tick) -> Bool { @levels[tick] >= clap_level }

pub fn Trace.claps(self) -> List<Clap> {
  // No loud tick is left out, and no clap is made up.
  claim every tick in 0..tick_count {
    if @is_loud(tick) { result.any(clap => clap.covers(tick)) }
  }

  claim every clap in result { @is_loud(clap.first) and @is_loud(clap.last) }
  claim every clap in result { clap.first <= clap.last }

  // A clap never spans two quiet ticks in a row, and it takes two to end one. So there's only one
  // way to split a trace into claps.
  claim every clap in result {
    every tick in clap.first..clap.last { @is_loud(tick) or @is_loud(tick + 1) }
  }

  claim every later in 0..result.size {
    every earlier in 0..later { result[earlier].last + 2 < result[later].first }
  }

  var claps = List<Clap>()
  for tick in 0..tick_count {
    invariant every clap in claps { clap.first <= clap.last < tick }

    if not @is_loud(tick) { continue }
    if claps.last() is some(latest) and tick - latest.last <= widest_gap {
      claps[claps.size - 1].last = tick
    } else {
      claps.push(Clap { first: tick, last: tick })
    }
  }

  claps
}

// How much of two traces is the same, as a percentage. It's 100 only if all of it is.
pub fn Trace.likeness(self, other: Trace) -> Int {
  spec are_sounds = @levels.all(level => level >= 0) and other.levels.all(level => level >= 0)
  claim if are_sounds { 0 <= result <= 100 and (result == 100) == (self == other) }

  var shared = 0, total = 0
  for tick in 0..tick_count {
    invariant if are_sounds { 0 <= shared <= total }

    shared += min(@levels[tick], other.levels[tick])
    total += max(@levels[tick], other.levels[tick])
  }

  if total == 0 { 100 } else { shared * 100 / total }
}

pub fn Clap.covers(self, tick: Tick) -> Bool { @first <= tick <= @last }

// The time halfway through the clap, in ticks.
pub fn Clap.middle(self) -> F64 { F64(@first + @last + 1) / 2.0 }

// Whether a point is on the arc that this clap draws around its post.
pub fn Clap.could_be_from(self, point: Point, post: Point) -> Bool {
  claim result == any tick in @first..=@last { arrives_during(tick, spot_at(point), post) }

  @covers(arrival_tick(spot_at(point), post))
}

// An arc always says something: whatever point is on it, a loud sound came from that very distance,
// give or take a tick.
pub proof fn no_arc_is_idle(trace: Trace, point: Point, post: Point) {
  spec tick = arrival_tick(spot_at(point), post)
  claim if trace.claps().any(clap => clap.could_be_from(point, post)) {
    trace.is_loud(tick) or (trace.is_loud(tick - 1) and trace.is_loud(tick + 1))
  }
}

// The puzzle is fair: wherever a post stands, each kink is on the arc of one of its claps.
pub proof fn every_kink_has_an_arc(figure: Figure, post: Point) {
  claim if hear(figure, post) returns trace {
    every point: Point {
      if figure.has_kink_at(point) { trace.claps().any(clap => clap.could_be_from(point, post)) }
    }
  }
}
