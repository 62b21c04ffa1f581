import icons { Icon }
import ./easel { Easel }
import ./inks_panel { InksPanel }
import ./painter
import ./stroke { Tool }

pub view PaintStage() {
  <InksPanel/>
  <div class="work">
    <Tools/>
    <Easel/>
  </div>
}

view Tools() {
  <div class="spread">
    <div class="segmented" role="group" aria-label="Tool">
      for tool in Tool.all {
        <button
          aria-label={tool.label}
          aria-pressed={painter.tool == tool}
          data-tip={tool.label}
          data-tip-keys={tool.key.upper_ascii()}
          on.click={painter.pick_up(tool)}
        >
          <ToolIcon tool={tool}/>
        </button>
      }
    </div>
    if painter.tool is :brush | :eraser {
      <div class="row">
        <label for="width">"Width"</label>
        <input
          id="width"
          type="range"
          min="1"
          max="7"
          value={painter.width}
          on.input={painter.set_width(value)}
        />
        <output for="width">"{painter.width}"</output>
      </div>
    }
  </div>
}

view ToolIcon(tool: Tool) {
  match tool {
    :brush => <Icon name={icons.brush}/>
    :eraser => <Icon name={icons.eraser}/>
    :box => <Icon name={icons.square}/>
    :oval => <Icon name={icons.circle}/>
    :fill => <Icon name={icons.paint_bucket}/>
    :move => <Icon name={icons.move}/>
  }
}
