// The row of drawing tools under the sky.
import icons { Icon }
import ./commands { run }
import ./game
import ./sketching
import ./pen

pub view Toolbar() {
  <div class="toolbar">
    <div class="segmented" role="group" aria-label="Tool">
      <button aria-pressed={pen.tool == :pencil} on.click={run(:pencil)}>
        <Icon name={icons.pencil}/><span>"Draw"</span>
      </button>
      <button aria-pressed={pen.tool == :eraser} on.click={run(:eraser)}>
        <Icon name={icons.eraser}/><span>"Erase"</span>
      </button>
    </div>
    <button
      class="ghost icon"
      aria-label="Undo"
      data-tip="Undo"
      disabled={not sketching.history.can_undo()}
      on.click={run(:undo)}
    >
      <Icon name={icons.undo_2}/>
    </button>
    <button
      class="ghost icon"
      aria-label="Redo"
      data-tip="Redo"
      disabled={not sketching.history.can_redo()}
      on.click={run(:redo)}
    >
      <Icon name={icons.redo_2}/>
    </button>
    <button
      class="ghost icon"
      aria-label="Clear the sketch"
      data-tip="Clear the sketch"
      disabled={game.current.sketch.is_empty()}
      on.click={run(:clear)}
    >
      <Icon name={icons.trash}/>
    </button>
    <button class="primary flash" disabled={game.current.sketch.is_empty()} on.click={run(:flash)}>
      <Icon name={icons.zap}/>"See the flash"
    </button>
  </div>
}
