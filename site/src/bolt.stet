// A bolt is one branching line that joins whole grid points.
import ./grid { Point }
import ./stretch { Stretch }

pub type Bolt { pub readonly root: Point, pub readonly stretches: List<Stretch> }
  // The cloud hides all of it.
  claim @root.is_in_cloud() and @stretches.all(part => part.is_in_cloud())
  // It's in one piece, since each stretch starts at the root or where an earlier one ends.
  claim every i, part in @stretches {
    part.from == @root or (any j in 0..i { @stretches[j].to == part.from })
  }
  // It has no loops, since no stretch runs into an earlier one.
  claim every i, part in @stretches {
    every j in 0..i { @stretches[j].leaves_room_for(part) }
  }

pub fn Bolt.new(root: Point) -> Bolt {
  require root.is_in_cloud()

  Bolt { root, stretches: [] }
}

// Adds a stretch, or returns false if the bolt would then break one of its rules.
pub fn Bolt.grow(edit self, part: Stretch) -> Bool {
  claim if result { @stretches == old @stretches + [part] } else { identical(self, old self) }
  claim result
    == (part.is_in_cloud()
      and (part.from == @root or any earlier in old @stretches { earlier.to == part.from })
      and every earlier in old @stretches { earlier.leaves_room_for(part) })

  is_attached = part.from == @root or @stretches.any(earlier => earlier.to == part.from)
  has_room = @stretches.all(earlier => earlier.leaves_room_for(part))
  if not (is_attached and has_room and part.is_in_cloud()) { return false }
  @stretches.push(part)
  true
}
