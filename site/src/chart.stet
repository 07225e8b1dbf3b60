// How a trace is laid out as a chart. Time runs across it in ticks, and heights run from 0 to 100.
import ./grid { Point }
import ./thunder { Clap, Trace }
import ./travel { arrival_tick, spot_at, tick_count }

// The ticks that a chart shows, from `start` up to but not including `end`.
pub data Span { start: Int, end: Int } where 0 <= start < end <= tick_count

// A chart covers the whole cloud and a little more, so where it starts and ends is no clue.
pub fn span_for(post: Point) -> Span {
  var start = tick_count, end = 0
  for point in grid.cloud_points {
    tick = arrival_tick(spot_at(point), post)
    start = min(start, tick - 4)
    end = max(end, tick + 5)
  }

  Span { start, end }
}

pub fn Span.size(self) -> Int { @end - @start }

// How far across the chart a time is.
pub fn Span.percent(self, ticks: F64) -> F64 { (ticks - F64(@start)) * 100.0 / F64(@size()) }

pub fn Span.ticks_at(self, fraction: F64) -> F64 { F64(@start) + fraction * F64(@size()) }

// The whole seconds that have room for a label, each with its time in ticks.
pub fn Span.seconds(self) -> List<(Int, F64)> {
  marks = List.filled_by(8, second => (second, F64(second * 1000 / travel.ms_per_tick)))
  marks.filter(((_, ticks)) => 2.0 < @percent(ticks) < 96.0)
}

// Loud sounds are squeezed, as an ear squeezes them, so that a rumble still shows beside a clap.
pub fn height(level: Int) -> Int { 100 * level / (level + 50) }

// An SVG path around the trace, which rises from y = 0.
pub fn outline(trace: Trace, span: Span) -> Text {
  var path = "M{span.start} 0"
  for tick in span.start..span.end { path.add("L{tick}.5 {-height(trace.levels[tick])}") }
  path + "L{span.end} 0Z"
}

// Most claps are too thin to aim at, so a button also takes some of the quiet on either side.
pub data Target { key clap: Clap, from: F64, to: F64 }

const half_width = 5.0

pub fn targets(claps: [Clap]) -> List<Target> {
  var found = claps.map(clap => Target {
    clap,
    from: min(clap.middle() - half_width, F64(clap.first)),
    to: max(clap.middle() + half_width, F64(clap.last + 1)),
  })

  for i in 1..claps.size {
    halfway = F64(claps[i - 1].last + 1 + claps[i].first) / 2.0
    found[i - 1].to = min(found[i - 1].to, halfway)
    found[i].from = max(found[i].from, halfway)
  }

  found
}

// A time and the distance that it stands for, such as "2.92 s, 1,003 m".
pub fn describe(ticks: F64) -> Text {
  "{travel.seconds(ticks).to_fixed(2)} s, {travel.meters(ticks).round().to_int_clamped().with_commas()} m"
}
