import icons { Icon }
import ./block { BlockChoices }
import ./board
import ./color { paper }
import ./design
import ./downloads
import ./edits
import ./grid
import ./guide
import ./printing_order { Order }
import ./shapes
import ./sheet { Sheet }
import ./studio

pub view PrintStage() {
  // This is none until an impression is chosen, and the finished print shows meanwhile.
  var chosen: Size? = none
  live total = studio.guides.size
  live pulled = min(@chosen else @total, @total)
  live sheets = studio.impressions.map(shapes.picture_patches)

  action play() {
    restart if running

    @chosen = 0
    while @pulled < @total {
      await sleep(if @pulled == 0 { 400ms } else { 1200ms })
      @chosen = @pulled + 1
    }
  }

  fn show(count: Size) {
    play.stop()
    @chosen = count
  }

  <section class="panel">
    <h2>"Printing order"</h2>
    <select aria-label="Order" value={studio.study.order} on.change={edits.set_order(value)}>
      for order in Order.all { <option value={order.name}>{order.label}</option> }
    </select>
    <div class="choices">
      <BlockChoices chosen={Size.of(@pulled - 1)} on.choose={show(value + 1)}/>
    </div>
    <small>
      "All of a block's inks are brushed on and printed together. A block counts as being as dark as its darkest ink."
    </small>
    <small>
      "Blocks are numbered in printing order. The inks are transparent, so every order ends in the same picture."
    </small>
    <button on.click={downloads.save_schedule()}>
      <Icon name={icons.download}/>"Download the schedule"
    </button>
  </section>
  <div class="work">
    <div class="spread">
      <button class="primary" on.click={if play.running { play.stop() } else { play() }}>
        if play.running {
          <Icon name={icons.square}/>"Stop"
        } else {
          <Icon name={icons.play}/>"Pull a print"
        }
      </button>
      <button disabled={@pulled == 0} on.click={downloads.save_impression(@pulled)}>
        <Icon name={icons.download}/>"Download this picture"
      </button>
    </div>
    <Sheet patches={@sheets[@pulled]} role="img" aria-label="The print so far">
      // The sheet as it was is wiped away, as if a baren were passing over it.
      if @chosen is not none and @pulled > 0 {
        <g class="before" key={@pulled}>
          <path d={shapes.path([board.sheet])} fill="{paper.css()}"/>
          for patch in @sheets[@pulled - 1] {
            <path d={shapes.path(patch.rects)} fill="{patch.color.css()}"/>
          }
        </g>
      }
    </Sheet>
    <p class="caption" role="status">{progress(@pulled)}</p>
    <div class="strip">
      for count in 1..=@total {
        <button
          class="plain"
          aria-label="After impression {count}"
          aria-pressed={count == @pulled}
          on.click={show(count)}
        >
          <Sheet patches={@sheets[count]} aria-hidden="true"/>
          "{count}"
        </button>
      }
    </div>
  </div>
}

fn progress(pulled: Size) -> Text {
  if pulled == 0 { return "A clean sheet." }
  matching = design.matching_cells(guide.print(studio.guides[..pulled], studio.inks), studio.inks)
  "After impression {pulled} of {studio.guides.size}, {matching.with_commas()} of the {grid.cell_count.with_commas()} cells match the study."
}
