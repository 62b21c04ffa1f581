import icons { Icon }
import ./easel { Easel }
import ./history
import ./inks_panel { InksPanel }
import ./neighbors { Clearance, GapMarker, Neighbors }
import ./painter
import ./stroke { Tool }

pub view PaintStage() {
  var shows_clearance = false
  var compared: Size? = none

  // A change can take away the chip that's being pointed at, which then never hears the pointer go.
  task stop_comparing {
    restart on history.revision, painter.is_painting
    @compared = none
  }

  <InksPanel/>
  <div class="work">
    <div class="spread">
      <Tools/>
      <label data-tip="Shades where another ink would be too close to share">
        <input type="checkbox" role="switch" checked={edit @shows_clearance}/>"Show clearance"
      </label>
    </div>
    <Easel>
      if @compared is some(other) {
        <GapMarker other={other}/>
      } else if @shows_clearance {
        <Clearance/>
      }
    </Easel>
    <Neighbors on.point={@compared = value}/>
  </div>
}

view Tools() {
  <div class="segmented" role="group" aria-label="Tool">
    for tool in Tool.all {
      <button
        aria-label={tool.label}
        aria-pressed={painter.tool == tool}
        data-tip={tool.label}
        data-tip-keys={tool.key.upper_ascii()}
        on.click={painter.pick_up(tool)}
      >
        <ToolIcon tool={tool}/>
      </button>
    }
  </div>

  // This is above the sheet, so it mustn't come or go during a stroke.
  if painter.working_tool is :brush | :eraser {
    <div class="row">
      <label for="width">"Width"</label>
      <input
        id="width"
        type="range"
        min="1"
        max="7"
        value={painter.width}
        on.input={painter.set_width(value)}
      />
      <output for="width">"{painter.width}"</output>
    </div>
  }
}

view ToolIcon(tool: Tool) {
  match tool {
    :brush => <Icon name={icons.brush}/>
    :eraser => <Icon name={icons.eraser}/>
    :box => <Icon name={icons.square}/>
    :oval => <Icon name={icons.circle}/>
    :fill => <Icon name={icons.paint_bucket}/>
    :move => <Icon name={icons.move}/>
  }
}
