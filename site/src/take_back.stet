// The button that takes back the newest post.
import icons { Icon }
import ./game
import ./pen

pub view TakeBack() {
  <button class="small ghost take-back" on.click={take_back()}>
    <Icon name={icons.map_pin_x}/>"Take back"
  </button>
}

fn take_back() {
  game.take_back()
  pen.return_to_sky()
}
