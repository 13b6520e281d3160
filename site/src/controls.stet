// The buttons and sliders under the glass.
import icons { Icon }
import ./hand { Tool }
import ./keeper
import ./picture/color { Color }
import ./picture/lens { Band, Lens }
import ./picture/pen { cell_under }
import ./rules/climate { Lamp, lowest_lamp }
import ./rules/grid
import ./words

pub view Toolbar() {
  <div class="toolbar">
    <div class="segmented tools" role="group" aria-label="Tool">
      for tool in Tool.all {
        <button aria-pressed={hand.tool == tool} on.click={hand.pick_up(tool)}>
          match tool {
            :water => <Icon name={icons.droplet}/>
            :seeds => <Icon name={icons.wheat}/>
            :paint => <Icon name={icons.brush}/>
            :shade => <Icon name={icons.blinds}/>
          }
          {tool.label}
        </button>
      }
    </div>
    <div class="segmented" role="group" aria-label="Color the sand by">
      for choice in Lens.all {
        <button aria-pressed={hand.lens == choice} on.click={hand.look_through(choice)}>
          {choice.label}
        </button>
      }
    </div>
  </div>
  <div class="caption">
    <p class="hint">
      {hand.tool.hint}
      if hand.lens == :plain { " Drag the lamp to move it." }
    </p>
    <ul class="legend">
      for band in Band.all.filter(band => band.lens == hand.lens) {
        color = Color(band.color)
        <li style.--swatch="rgb({color.red} {color.green} {color.blue})">{band.label}</li>
      }
    </ul>
  </div>
}

// Reads out the conditions under the cursor, if it's over the sand or the nest.
pub view Probe() {
  cell = cell_under(hand.cursor else return)

  if grid.is_underground(cell) {
    <p class="probe">{words.reading(keeper.farm.world.climate.at(cell, keeper.farm.world.now))}</p>
  }
}

pub view LampSliders() {
  live lamp = keeper.farm.world.climate.lamp

  <section class="lamp">
    <label>
      "Slide the lamp"
      <input
        type="range"
        min="0"
        max={grid.width - 1}
        value={@lamp.column}
        on.input={keeper.move_lamp(Lamp { ..@lamp, column: value })}
      />
    </label>
    <label>
      "Lower the lamp"
      <input
        type="range"
        min="0"
        max={lowest_lamp}
        value={@lamp.lowering}
        on.input={keeper.move_lamp(Lamp { ..@lamp, lowering: value })}
      />
    </label>
  </section>
}
