// The buttons and sliders under the glass.
import icons { Icon }
import ./hand { Tool }
import ./keeper
import ./rules/climate { Lamp, lowest_lamp }
import ./rules/grid

pub view Toolbar() {
  <div class="toolbar">
    <div class="segmented tools" role="group" aria-label="Tool">
      for tool in Tool.all {
        <button aria-pressed={hand.tool == tool} on.click={hand.pick_up(tool)}>
          match tool {
            :water => <Icon name={icons.droplet}/>
            :seeds => <Icon name={icons.wheat}/>
          }
          {tool.label}
        </button>
      }
    </div>
  </div>
  <div class="caption">
    <p class="hint">"{hand.tool.hint} Drag the lamp to move it."</p>
  </div>
}

pub view LampSliders() {
  live lamp = keeper.farm.world.climate.lamp

  <section class="lamp" on.change={keeper.save()}>
    <label>
      "Slide the lamp"
      <input
        type="range"
        min="0"
        max={grid.width - 1}
        value={@lamp.column}
        on.input={keeper.move_lamp(Lamp { ..@lamp, column: value })}
      />
    </label>
    <label>
      "Lower the lamp"
      <input
        type="range"
        min="0"
        max={lowest_lamp}
        value={@lamp.lowering}
        on.input={keeper.move_lamp(Lamp { ..@lamp, lowering: value })}
      />
    </label>
  </section>
}
