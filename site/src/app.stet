import icons { Icon }
import site
import widgets/tooltips
import ./blocks_panel { BlocksPanel }
import ./keys
import ./paint_stage { PaintStage }
import ./studio

const config = site.Config { base: "./" }

view Page() {
  <div class="workshop" on.keydown={keys.press(event)}>
    <header>
      <h1><img src="./seal.svg" alt=""/>"Woodblock Color Separator"</h1>
      <div class="row"><UndoButtons/></div>
    </header>
    <main><div class="stage"><PaintStage/></div></main>
    <BlocksPanel/>
    <tooltips.Tooltips/>
  </div>
}

view UndoButtons() {
  <button
    class="ghost icon"
    aria-label="Undo"
    data-tip="Undo"
    disabled={not studio.history.can_undo()}
    on.click={studio.go_back()}
  >
    <Icon name={icons.undo_2}/>
  </button>
  <button
    class="ghost icon"
    aria-label="Redo"
    data-tip="Redo"
    disabled={not studio.history.can_redo()}
    on.click={studio.go_forward()}
  >
    <Icon name={icons.redo_2}/>
  </button>
}
