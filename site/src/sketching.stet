// Changes to the sketch, with Undo and Redo.
import extra/undo
import ./game
import ./sketch { Sketch }
import ./stretch { Stretch }

pub var history = undo.History<Sketch>.new()

pub fn forget_steps() { @history.clear() }

pub fn draw(line: Stretch) {
  proved require line.is_in_cloud()

  revise((edit sketch, edit steps) => steps.change(edit sketch, it => it.draw(line)))
}

pub fn erase(links: [Stretch]) {
  revise((edit sketch, edit steps) => steps.change(edit sketch, it => {
    for link in links { it.erase(link) }
  }))
}

pub fn undo_change() {
  revise((edit sketch, edit steps) => { steps.undo(edit sketch) })
}

pub fn redo_change() {
  revise((edit sketch, edit steps) => { steps.redo(edit sketch) })
}

fn revise(change: fn(edit Sketch, edit undo.History<Sketch>)) {
  if game.current.has_flashed { return }
  var sketch = Sketch(game.current.sketch)
  change(edit sketch, edit @history)
  if sketch.figure != game.current.sketch { game.set_sketch(sketch) }
}
