// What the keeper does at the glass, with a pointer or with the keys.
import extra/gestures
import ./camera
import ./keeper
import ./paint
import ./picture/lens { Lens }
import ./picture/pen { Aim, Point, cell_under, scene_height, scene_width }
import ./picture/room
import ./picture/water { Drop }
import ./rules/grid

pub table Tool | label: Str | hint: Str {
  water        | "Water"    | "Tap the sand where you want a drop to soak in."
  seeds        | "Seeds"    | "Tap the glass to scatter a pinch of seeds."
  paint        | "Paint"    | "Tap a worker or a winged queen to dab her with paint."
  shade        | "Shade"    | "Tap a chamber to cover it with red film, or again to take it off."
}

// A pointer that has hold of the lamp, and how far from the bulb it took hold.
data Grip { pointer: Int, offset: Point }

pub var tool = Tool.water
pub var lens = Lens.plain
pub var drops: List<Drop> = []
var aim: Aim? = none
var grip: Grip? = none
var pointers = gestures.Pointers()

// The cursor stays where it is on the canvas while the camera moves.
pub live cursor = @aim.map(spot => camera.viewport.point_at(spot))
pub live is_at_lamp = @grip is not none or (@cursor is some(point) and is_on_lamp(point))

// On a sideways phone, the browser would take these for swipes that scroll the page.
pub live is_dragging_lamp_or_pinching = @grip is not none or @pointers.count() > 1

pub fn pick_up(chosen: Tool) { @tool = chosen }

pub fn look_through(chosen: Lens) { @lens = chosen }

fn is_on_lamp(point: Point) -> Bool { room.is_on_lamp(keeper.farm.world.climate.lamp, point) }

fn aim_of(event: PointerEvent) -> Aim {
  Aim { across: event.x / event.width, down: event.y / event.width }
}

fn point_of(event: PointerEvent) -> Point { camera.viewport.point_at(aim_of(event)) }

pub fn press(event: PointerEvent) {
  if event.button != 0 { return }
  point = point_of(event)
  @aim = aim_of(event)
  if not is_on_lamp(point) { return @pointers.press(event) }
  bulb = room.bulb_of(keeper.farm.world.climate.lamp)
  @grip = Grip { pointer: event.id, offset: Point { x: point.x - bulb.x, y: point.y - bulb.y } }
}

pub fn move(event: PointerEvent) {
  point = point_of(event)
  @aim = aim_of(event)
  if @grip is some(held) and held.pointer == event.id {
    keeper.take_up_latest()
    keeper.move_lamp(room.lamp_at(Point { x: point.x - held.offset.x, y: point.y - held.offset.y }))
  } else if @pointers.move(event) is some(motion) {
    camera.apply(motion, event.width, event.height)
  }
}

// A trackpad's pinch comes as the wheel with Ctrl. The plain wheel is left to scroll the page.
pub fn turn_wheel(event: PointerEvent) {
  if not event.ctrl and not event.meta { return }
  event.prevent_default()
  camera.apply(gestures.wheel(event), event.width, event.height)
}

pub fn lift(event: PointerEvent) {
  let_go_of_lamp(event)
  if @pointers.lift(event) { use_tool(point_of(event)) }
}

pub fn cancel(event: PointerEvent) {
  let_go_of_lamp(event)
  @pointers.cancel(event)
}

fn let_go_of_lamp(event: PointerEvent) {
  if @grip?.pointer == event.id { @grip = none }
}

pub fn withdraw() { @aim = none }

pub fn press_key(event: KeyEvent) {
  if event.ctrl or event.alt or event.meta { return }
  match event.key {
    "ArrowLeft" => steer(event, -1.0, 0.0)
    "ArrowRight" => steer(event, 1.0, 0.0)
    "ArrowUp" => steer(event, 0.0, -1.0)
    "ArrowDown" => steer(event, 0.0, 1.0)
    "Enter" | " " => use_tool(nudge(0.0, 0.0))
    else => return
  }

  event.prevent_default()
}

fn steer(event: KeyEvent, right: F64, down: F64) {
  if event.shift { camera.pan(right, down) } else { nudge(2.0 * right, 2.0 * down) }
}

// Moves the cursor by this many cells of the whole scene. It starts by the queen's first chamber.
fn nudge(right: F64, down: F64) -> ignorable Point {
  from = @aim else Aim { across: 0.485, down: 0.33 }
  to = Aim {
    across: (from.across + right / scene_width).clamp(0.0, 1.0),
    down: (from.down + down / scene_width).clamp(0.0, scene_height / scene_width),
  }

  @aim = to
  camera.viewport.point_at(to)
}

fn use_tool(point: Point) {
  keeper.take_up_latest()
  cell = cell_under(point)
  match @tool {
    :paint => paint.dab_at(point)
    :shade => keeper.shade(if pen.is_on_glass(point) { cell } else { none })
    :seeds => keeper.scatter_seeds(grid.column(cell))
    :water => {
      target = keeper.farm.world.ground.soaking_place(cell)
      keeper.drip(target)
      @drops.push(Drop { target: pen.center_of(target) })
    }
  }
}

pub fn let_drops_fall(seconds: F64) {
  for edit drop in @drops { drop.age += seconds }
  @drops.retain(drop => not drop.has_soaked_in())
}
