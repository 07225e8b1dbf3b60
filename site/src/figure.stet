// A figure is what a set of lines looks like, with no memory of how it was drawn. Both a sketch and
// a bolt are heard and scored as figures.
import ./grid { Point }
import ./links { is_link, lies_along, links_of }
import ./stretch { Stretch }

// A figure has only links, and keeps them in order, so there's only one way to store any picture.
pub type Figure { pub readonly links: List<Stretch> }
  claim every link in @links { is_link(link) }
  claim every later in 0..@links.size {
    every earlier in 0..later { @links[earlier] < @links[later] }
  }

pub fn Figure.new() -> Figure { Figure { links: [] } }

// Whether the figure has just the links that lie along these lines.
pub spec fn Figure.is_drawn_by(self, lines: [Stretch]) -> Bool {
  every link: Stretch {
    @links.has(link) == (is_link(link) and any line in lines { lies_along(link, line) })
  }
}

pub fn Figure.of(lines: [Stretch]) -> Figure {
  claim result.is_drawn_by(lines)
  claim if lines.all(line => line.is_in_cloud()) { result.is_in_cloud() }

  var figure = Figure()
  for line in lines { figure.draw(line) }

  // The cloud has no hollows, so a line whose ends are in it stays in it.
  prove every line in lines {
    every point: Point {
      if line.is_in_cloud() and line.passes_through(point) { point.is_in_cloud() }
    }
  }

  figure
}

pub fn Figure.is_empty(self) -> Bool { @links.is_empty() }

pub fn Figure.is_in_cloud(self) -> Bool { @links.all(link => link.is_in_cloud()) }

pub fn Figure.draw(edit self, line: Stretch) {
  claim every link: Stretch {
    @links.has(link) == (old @links.has(link) or (is_link(link) and lies_along(link, line)))
  }

  for link in links_of(line) { @add(link) }
}

fn Figure.add(edit self, link: Stretch) {
  proved require is_link(link)
  claim every other: Stretch {
    @links.has(other) == (old @links.has(other) or other == link)
  }

  if @links.has(link) { return }
  @links.insert(@links.find_where(other => link < other) else @links.size, link)
}

pub fn Figure.erase(edit self, link: Stretch) {
  claim every other: Stretch {
    @links.has(other) == (old @links.has(other) and other != link)
  }

  @links.retain(other => other != link)
}

// Whether the figure ends, bends or forks at a point, going by the links that meet there.
pub spec fn Figure.has_kink_at(self, point: Point) -> Bool {
  meeting = @links.filter(link => point == link.from or point == link.to)
  match meeting.size {
    0 => false
    2 => meeting[0].side_of(meeting[1].from) != 0 or meeting[0].side_of(meeting[1].to) != 0
    else => true
  }
}

// The points where the figure bends, forks or ends.
pub fn Figure.kinks(self) -> List<Point> {
  claim every point: Point { result.has(point) == @has_kink_at(point) }
  claim every later in 0..result.size {
    every earlier in 0..later { result[earlier] != result[later] }
  }

  ends = Set.of(@links.flat_map(link => [link.from, link.to]))
  var kinks = List<Point>()
  for point in ends {
    if not @runs_straight_through(point) { kinks.push(point) }
  }

  kinks
}

pub fn Figure.links_at(self, point: Point) -> List<Stretch> {
  @links.filter(link => link.from == point or link.to == point)
}

fn Figure.runs_straight_through(self, point: Point) -> Bool {
  claim result
    == (@links.any(link => link.from == point or link.to == point) and not @has_kink_at(point))

  [one, other] = @links_at(point) else return false
  proof links.in_line_means_same_step(one, other, point)
  one.across() == other.across() and one.up() == other.up()
}

// A figure can be saved as its links, since drawing those makes the same one.
pub proof fn links_redraw_it(redrawn: Figure, figure: Figure) {
  require redrawn.is_drawn_by(figure.links)

  claim redrawn == figure

  prove every link in redrawn.links {
    every line in figure.links {
      if lies_along(link, line) { link == line }
    }
  } by {
    links.skips_no_point(line, line, link.from)
    links.skips_no_point(line, line, link.to)
  }

  same_members_sorted(redrawn.links, figure.links, (a, b) => a < b)
}

// Whether each of these lines is among the others, in one direction or the other.
pub spec fn are_among(lines: [Stretch], others: [Stretch]) -> Bool {
  every line in lines { others.has(line) or others.has(line.reversed()) }
}

// The same lines make the same figure, in any order, from either end, and however often repeated.
pub proof fn drawing_order_is_forgotten(one: [Stretch], other: [Stretch]) {
  require are_among(one, other) and are_among(other, one)

  claim Figure.of(one) == Figure.of(other)

  // It goes both ways, so the two sorted lists have the same members.
  links_are_among(one, other)
  links_are_among(other, one)
  same_members_sorted(Figure.of(one).links, Figure.of(other).links, (a, b) => a < b)
}

proof fn links_are_among(lines: [Stretch], others: [Stretch]) {
  require are_among(lines, others)

  claim every link in Figure.of(lines).links { Figure.of(others).links.has(link) }
}

// Whether `others` go over all of these lines, in however many pieces. From each grid point on a
// line but its last, one of them has to carry on along it.
pub spec fn are_covered(lines: [Stretch], others: [Stretch]) -> Bool {
  every line in lines {
    every point: Point {
      if line.passes_through(point) and (point < line.from or point < line.to) {
        any other in others { carries_on(other, line, point) }
      }
    }
  }
}

spec fn carries_on(other: Stretch, line: Stretch, point: Point) -> Bool {
  other.passes_through(point) and any further: Point {
    point < further and line.passes_through(further) and other.passes_through(further)
  }
}

// Lines that go over the same ground make the same figure, however they're cut up or overlap.
pub proof fn pieces_are_forgotten(one: [Stretch], other: [Stretch]) {
  require are_covered(one, other) and are_covered(other, one)

  claim Figure.of(one) == Figure.of(other)

  links_are_covered(one, other)
  links_are_covered(other, one)
  same_members_sorted(Figure.of(one).links, Figure.of(other).links, (a, b) => a < b)
}

proof fn links_are_covered(lines: [Stretch], others: [Stretch]) {
  require are_covered(lines, others)

  claim every link in Figure.of(lines).links { Figure.of(others).links.has(link) }

  prove every link in Figure.of(lines).links {
    any other in others { lies_along(link, other) }
  } by {
    prove every line in lines {
      if lies_along(link, line) {
        any other in others { lies_along(link, other) }
      }
    } by {
      prove every other in others {
        if carries_on(other, line, link.from) { lies_along(link, other) }
      } by {
        carries_the_link(other, line, link)
      }
    }
  }
}

proof fn carries_the_link(other: Stretch, line: Stretch, link: Stretch) {
  require is_link(link) and lies_along(link, line) and carries_on(other, line, link.from)

  claim lies_along(link, other)

  prove every further: Point {
    if link.from < further and line.passes_through(further) and other.passes_through(further) {
      other.passes_through(link.to)
    }
  } by {
    links.skips_no_point(link, line, further)
    stretch.share_the_points_between(line, other, link.from, link.to, further)
  }
}

// So that `are_covered` can't ask too much: it holds both ways for a line that's cut in two.
pub proof fn halves_cover_the_whole(whole: Stretch, first: Stretch, second: Stretch) {
  require first.from == whole.from and first.to == second.from and second.to == whole.to
  require whole.passes_through(first.to)

  claim are_covered([whole], [first, second]) and are_covered([first, second], [whole])

  part_of_the_whole(first, whole)
  part_of_the_whole(second, whole)
}

proof fn part_of_the_whole(part: Stretch, whole: Stretch) {
  require lies_along(part, whole)

  spec low = if part.from < part.to { part.from } else { part.to }
  spec high = if part.from < part.to { part.to } else { part.from }
  claim every point: Point {
    part.passes_through(point) == (whole.passes_through(point) and low <= point <= high)
  }

  claim every point: Point {
    if part.passes_through(point) and point < high {
      carries_on(part, whole, point) and carries_on(whole, part, point)
    }
  }

  prove part.passes_through(low) and part.passes_through(high)
  prove every point: Point {
    part.passes_through(point) == (whole.passes_through(point) and low <= point <= high)
  } by {
    if low < point <= high {
      if whole.passes_through(point) {
        stretch.share_the_points_between(whole, part, low, point, high)
      }
    }
  }
}
