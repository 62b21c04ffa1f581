import icons { Icon }
import site
import widgets/tabs
import widgets/toasts
import widgets/tooltips
import ./blocks_panel { BlocksPanel }
import ./carve_stage { CarveStage }
import ./edits
import ./history
import ./keys
import ./paint_stage { PaintStage }
import ./print_stage { PrintStage }
import ./saving
import ./shield { Shield }
import ./slip_stage { SlipStage }
import ./stages { Stage, go_to }
import ./studies { StudiesDialog }
import ./studio

const config = site.Config { base: "./" }

view Page() {
  var shows_studies = false

  <div class="workshop" on.keydown={keys.press(event)}>
    <header>
      <div class="masthead">
        <img src="./seal.svg" alt=""/>
        <h1>"Woodblock Color Separator"</h1>
        <small>"A block takes days to carve. Inks that lie far apart can share one."</small>
      </div>
      <tabs.Tabs
        id="stages"
        aria-label="Stages"
        items={Stage.all}
        selected={stages.current}
        on.select={go_to(value)}
      >
        view label(item) { {item.label} }
      </tabs.Tabs>
      <div class="row">
        <UndoButtons/>
        <button on.click={@shows_studies = true}><Icon name={icons.images}/>"Studies"</button>
      </div>
    </header>
    <main>
      if saving.is_unreadable {
        <p class="alert warning" role="alert">
          "The study saved in this browser couldn't be read, so this is an earlier one or a sample."
        </p>
      }
      <tabs.Panel id="stages"><CurrentStage/></tabs.Panel>
    </main>
    <BlocksPanel/>
    if @shows_studies { <StudiesDialog on.close={@shows_studies = false}/> }
    <Shield/>
    <toasts.ToastList class="toasts"/>
    <tooltips.Tooltips/>
  </div>
}

view CurrentStage() {
  if stages.current != :paint and studio.guides.is_empty() {
    <div class="empty">
      <h2>"The sheet is still blank"</h2>
      <p>"There's nothing to carve or print until something has been painted."</p>
      <button class="primary" on.click={go_to(:paint)}>"Go and paint"</button>
    </div>
  } else {
    <div class="stage">
      match stages.current {
        :paint => <PaintStage/>
        :carve => <CarveStage/>
        :print => <PrintStage/>
        :slip => <SlipStage/>
      }
    </div>
  }
}

view UndoButtons() {
  <button
    class="ghost icon"
    aria-label="Undo"
    data-tip="Undo"
    disabled={not history.can_undo}
    on.click={edits.undo()}
  >
    <Icon name={icons.undo_2}/>
  </button>
  <button
    class="ghost icon"
    aria-label="Redo"
    data-tip="Redo"
    disabled={not history.can_redo}
    on.click={edits.redo()}
  >
    <Icon name={icons.redo_2}/>
  </button>
}
