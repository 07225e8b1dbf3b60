// Short ways for tests to write points and lines.
import ./grid { Point }
import ./stretch { Stretch }

pub fn at(x: Int, y: Int) -> Point { Point { x, y } }

pub fn line(x1: Int, y1: Int, x2: Int, y2: Int) -> Stretch {
  Stretch { from: at(x1, y1), to: at(x2, y2) }
}
