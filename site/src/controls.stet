// The toolbar under the glass, the probe that's over it, and the lamp's sliders in the Colony
// panel.
import icons { Icon }
import ./hand
import ./keeper
import ./picture/color { Color }
import ./picture/lens { Band, Lens }
import ./picture/pen { cell_under }
import ./rules/climate { lowest_lamp }
import ./rules/grid
import ./tools { Tool }
import ./words

pub view Toolbar() {
  <div class="toolbar">
    <div class="segmented tools" role="group" aria-label="Tool">
      for tool in Tool.all {
        <button aria-pressed={tools.in_hand == tool} on.click={tools.pick_up(tool)}>
          match tool {
            :water => <Icon name={icons.droplet}/>
            :seeds => <Icon name={icons.wheat}/>
            :paint => <Icon name={icons.brush}/>
            :shade => <Icon name={icons.blinds}/>
          }
          {tool.label}
        </button>
      }
    </div>
    <div class="segmented" role="group" aria-label="Color the sand by">
      for choice in Lens.all {
        <button aria-pressed={hand.lens == choice} on.click={hand.look_through(choice)}>
          {choice.label}
        </button>
      }
    </div>
  </div>
  <div class="caption">
    <p class="hint">
      {tools.in_hand.hint}
      if hand.lens == :plain { " Drag the lamp to move it." }
    </p>
    <ul class="legend">
      for band in Band.all.filter(band => band.lens == hand.lens) {
        color = Color(band.color)
        <li style.--swatch="rgb({color.red} {color.green} {color.blue})">{band.label}</li>
      }
    </ul>
  </div>
}

// Reads out the conditions under the cursor, if it's over the sand or the nest.
pub view Probe() {
  cell = cell_under(hand.cursor else return)

  if grid.is_underground(cell) {
    <p class="probe">{words.reading(keeper.farm.world.climate.at(cell, keeper.farm.world.now))}</p>
  }
}

pub view LampSliders() {
  live lamp = keeper.farm.world.climate.lamp

  <section class="lamp">
    <Slider
      label="Slide the lamp"
      setting={@lamp.column}
      most={grid.width - 1}
      on.slide={tools.use(:slide_lamp(value))}
    />
    <Slider
      label="Lower the lamp"
      setting={@lamp.lowering}
      most={lowest_lamp}
      on.slide={tools.use(:lower_lamp(value))}
    />
  </section>
}

// A browser moves a slider as soon as a finger lands on it, though that may be the start of a
// swipe. So that first move waits until the finger lifts or slides on, and is dropped if the page
// scrolls.
view Slider(label: Str, setting: Int, most: Int, on.slide: Int) {
  var is_touched = false
  var first_move: Int? = none
  live shown = @first_move else setting

  fn slide(to: Int) {
    if @is_touched and @first_move is none {
      @first_move = to
    } else {
      let_go()
      on.slide(to)
    }
  }

  fn let_go() {
    @is_touched = false
    @first_move = none
  }

  <label>
    {label}
    <input
      type="range"
      min="0"
      max={most}
      value={@shown}
      on.pointerdown={@is_touched = event.touch}
      on.input={slide(value)}
      on.pointerup={if @first_move is some(to) { slide(to) } else { let_go() }}
      on.pointercancel={let_go()}
    />
  </label>
}
