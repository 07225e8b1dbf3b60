// A sketch that's being changed. Undo keeps these, so whatever it brings back is in the cloud too.
import ./figure { Figure }
import ./stretch { Stretch }

pub type Sketch { pub readonly figure: Figure }
  claim @figure.is_in_cloud()

pub fn Sketch.new(take figure: Figure) -> Sketch {
  proved require figure.is_in_cloud()

  Sketch { figure }
}

pub fn Sketch.draw(edit self, line: Stretch) {
  proved require line.is_in_cloud()

  @figure.draw(line)
}

pub fn Sketch.erase(edit self, link: Stretch) { @figure.erase(link) }
