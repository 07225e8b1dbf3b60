// A storm is a puzzle. Its level and its number decide its bolt, so it can be shared by name.
import json { Json }
import random { Rng }
import ./bolt { Bolt }
import ./grid { Point, cloud_top }
import ./stretch { Stretch }

// `trunk` and `branches` count stretches. Each branch leaves the trunk at a kink of its own.
pub table Level | title: Str  | posts: Int | trunk: Int | branches: [Int] {
  spark         | "Spark"     | 3          | 3          | [1]
  squall        | "Squall"    | 3          | 5          | [2, 1]
  tempest       | "Tempest"   | 3          | 6          | [3, 2, 2]
  supercell     | "Supercell" | 2          | 6          | [3, 2, 2]
}

pub Level is Json

pub fn Level.stretch_count(self) -> Int { @trunk + @branches.sum() }

pub const last_number = 9999

pub type Number = Int where 1 <= it <= last_number
pub data Storm { level: Level, number: Number }
pub Storm is Json

pub fn Storm.name(self) -> Text { "{@level.name}-{@number}" }

// Reads a name such as "squall-412".
pub fn named(name: Str) -> Storm? {
  (level, some(number)) = name.cut('-') else return none
  Storm { level: try Level.from_name(level), number: try read_number(number) }
}

pub fn read_number(text: Str) -> Number? { Number.of(try text.to_int()) }

// Links depend on this, so it draws only by calls that `random` keeps the same between releases.
pub fn Storm.bolt(self) -> Bolt {
  var rng = random.stream(@number, Int(@level))
  loop {
    if try_bolt(@level, edit rng) is some(bolt) { return bolt }
  }
}

// Returns none if the bolt grows into a corner.
fn try_bolt(level: Level, edit rng: Rng) -> Bolt? {
  var bolt = Bolt(Point { x: 7 + rng.below(7), y: cloud_top })
  var tip = bolt.root
  for drop in trunk_drops(level.trunk, edit rng) {
    tip = try extend(edit bolt, tip, drop, edit rng)
  }

  kinks = bolt.stretches[1..].map(part => part.from)
  for i, fork in rng.sample(kinks, level.branches.size) {
    tip = fork
    for _ in 0..level.branches[i] { tip = try extend(edit bolt, tip, rng.below(4), edit rng) }
  }

  bolt
}

// Shares the cloud's height among the trunk's stretches, so that the last one reaches the ground.
fn trunk_drops(count: Int, edit rng: Rng) -> List<Int> {
  var drops = List.filled(count, 1)
  for _ in count..cloud_top { drops[rng.below(count)] += 1 }
  drops
}

// Grows a stretch that starts at `tip` and falls by `drop` rows, and returns where it ends. Nothing
// grows on from the ground.
fn extend(edit bolt: Bolt, tip: Point, drop: Int, edit rng: Rng) -> Point? {
  if tip.y == 0 { return none }

  var shifts: List<Int> = [-3, -2, -1, 0, 1, 2, 3]
  rng.shuffle(edit shifts)
  for shift in shifts {
    end = grid.point_at(tip.x + shift, tip.y - drop) else continue
    part = stretch.between(tip, end) else continue
    if is_easy_to_see(part, bolt) and bolt.grow(part) { return end }
  }

  none
}

// A stretch has to be long enough to rumble, and to stand apart from the rest of the bolt.
fn is_easy_to_see(part: Stretch, bolt: Bolt) -> Bool {
  part.length() >= 2.0 and bolt.stretches.all(other => stands_apart(part, other))
}

fn stands_apart(part: Stretch, other: Stretch) -> Bool {
  if part.from == other.from or part.from == other.to {
    return 25.0 <= degrees_between(part, other) <= 110.0
  }

  other.distance_to(F64(part.to.x), F64(part.to.y)) >= 1.4
    and part.distance_to(F64(other.to.x), F64(other.to.y)) >= 1.4
}

fn degrees_between(one: Stretch, other: Stretch) -> F64 {
  overlap = F64(one.across() * other.across() + one.up() * other.up())
  (overlap / one.length() / other.length()).clamp(-1.0, 1.0).acos().to_degrees()
}
