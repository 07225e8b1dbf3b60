// The listening posts, as they're drawn in the sky.
import ./frame
import ./grid { Point }

pub fn letter(index: Int) -> Str { ["A", "B", "C"][index] }

// A post's microphone is at its grid point. One that's off the ground hangs from a balloon.
// Its letter has to stay below the next grid point, where a click would place another post.
pub view Mast(place: Point, index: Int) {
  <g class="mast post-{index}" transform={frame.move_to(place)}>
    if place.y == 0 {
      <path class="rigging" d="M0 0 V-13 M-8 8 L0 0 L8 8"/>
    } else {
      <path class="rigging" d="M-7 -15 L0 0 L7 -15"/>
    }
    <circle class="halo" r="11"/>
    <circle class="solid" r="4.5"/>
    if place.y == 0 {
      <rect class="solid" x="-12" y="-37" width="24" height="24" rx="5"/>
    } else {
      <circle class="solid" cy="-24.5" r="12.5"/>
    }
    <text y="-19">{letter(index)}</text>
  </g>
}
