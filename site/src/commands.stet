// What the buttons and the keys can do, so that the two always agree.
import widgets/shortcuts { Command }
import ./game
import ./sketching
import ./pen
import ./playback

pub type Action = pencil | eraser | undo | redo | clear | cancel | mute | flash

// As a const, this stops the proof of app.stet's claim about giving up a round.
pub live keyed: List<Command<Action>> = [
  Command { id: :pencil, label: "Draw", keys: "d" },
  Command { id: :eraser, label: "Erase", keys: "e" },
  Command { id: :undo, label: "Undo", keys: "mod+z" },
  Command { id: :redo, label: "Redo", keys: "mod+shift+z" },
  Command { id: :cancel, label: "End a line, and stop the thunder", keys: "escape" },
  Command { id: :mute, label: "Mute", keys: "m" },
]

pub fn run(chosen: Action) {
  pen.abandon()
  match chosen {
    :pencil => pen.choose(:pencil)
    :eraser => pen.choose(:eraser)
    :undo => sketching.undo_change()
    :redo => sketching.redo_change()
    :clear => sketching.erase(game.current.sketch.links)
    :flash => game.flash()
    :cancel => playback.stop()
    :mute => playback.toggle_mute()
  }
}
