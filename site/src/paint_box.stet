// The controls for choosing a yarn and a tool.
import icons { Icon }
import ./weaving/dyes { Dye }
import ./hand
import ./weaving/strokes { Tool, Width }

pub view YarnPicker() {
  <fieldset class="yarns">
    <legend>"Yarn " <span class="muted">{hand.dye.label}</span></legend>
    for dye in Dye.all {
      <input
        type="radio"
        name="dye"
        class="ball"
        aria-label={dye.label}
        data-tip={dye.label}
        style.background-color="{dye.color()}"
        checked={hand.dye == dye}
        on.change={hand.pick_dye(dye)}
      />
    }
  </fieldset>
}

pub view ToolPicker() {
  <div class="tools">
    <div class="segmented" role="group" aria-label="Tool">
      for tool in Tool.all {
        <button
          aria-label={tool.label}
          data-tip={tool.label}
          aria-pressed={hand.tool == tool}
          on.click={hand.pick_tool(tool)}
        >
          match tool {
            :brush => <Icon name={icons.brush}/>
            :line => <Icon name={icons.slash}/>
            :box => <Icon name={icons.square}/>
            :oval => <Icon name={icons.circle}/>
            :fill => <Icon name={icons.paint_bucket}/>
          }
        </button>
      }
    </div>
    <div class="segmented" role="group" aria-label="Width">
      for width in Width.all {
        <button
          aria-label={width.label}
          data-tip={width.label}
          aria-pressed={hand.width == width}
          disabled={not hand.tool.has_width}
          on.click={hand.pick_width(width)}
        >
          <span class="dab dab-{width.name}"></span>
        </button>
      }
    </div>
  </div>
}
