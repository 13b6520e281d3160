// What the keeper does at the glass, with a pointer or with the keys.
import extra/gestures
import ./camera
import ./keeper
import ./picture/lens { Lens }
import ./picture/pen { Aim, Point, scene_height, scene_width }
import ./picture/room
import ./tools

// A pointer that has hold of the lamp, and how far from the bulb it took hold.
data Grip { pointer: Int, offset: Point }

pub var lens = Lens.plain
var aim: Aim? = none
var grip: Grip? = none
var pointers = gestures.Pointers()

// The cursor stays where it is on the canvas while the camera moves.
pub live cursor = @aim.map(spot => camera.viewport.point_at(spot))
pub live is_at_lamp = @grip is not none or (@cursor is some(point) and is_on_lamp(point))

// On a sideways phone, the browser would take these for swipes that scroll the page.
pub live is_dragging_lamp_or_pinching = @grip is not none or @pointers.count() > 1

pub fn look_through(chosen: Lens) { @lens = chosen }

fn is_on_lamp(point: Point) -> Bool { room.is_on_lamp(keeper.farm.world.climate.lamp, point) }

fn aim_of(event: PointerEvent) -> Aim {
  Aim { across: event.x / event.width, down: event.y / event.width }
}

fn point_of(event: PointerEvent) -> Point { camera.viewport.point_at(aim_of(event)) }

pub fn press(event: PointerEvent) {
  if event.button != 0 { return }
  point = point_of(event)
  @aim = aim_of(event)
  if not is_on_lamp(point) { return @pointers.press(event) }
  bulb = room.bulb_of(keeper.farm.world.climate.lamp)
  @grip = Grip { pointer: event.id, offset: Point { x: point.x - bulb.x, y: point.y - bulb.y } }
}

pub fn move(event: PointerEvent) {
  point = point_of(event)
  @aim = aim_of(event)
  if @grip is some(held) and held.pointer == event.id {
    bulb = Point { x: point.x - held.offset.x, y: point.y - held.offset.y }
    tools.use(:drag_lamp(room.lamp_at(bulb)))
  } else if @pointers.move(event) is some(motion) {
    camera.apply(motion, event.width, event.height)
  }
}

// A trackpad's pinch comes as the wheel with Ctrl. The plain wheel is left to scroll the page.
pub fn turn_wheel(event: PointerEvent) {
  if not event.ctrl and not event.meta { return }
  event.prevent_default()
  camera.apply(gestures.wheel(event), event.width, event.height)
}

pub fn lift(event: PointerEvent) {
  let_go_of_lamp(event)
  if @pointers.lift(event) { tools.use(:tap(point_of(event))) }
}

pub fn cancel(event: PointerEvent) {
  let_go_of_lamp(event)
  @pointers.cancel(event)
}

fn let_go_of_lamp(event: PointerEvent) {
  if @grip?.pointer == event.id { @grip = none }
}

pub fn withdraw() { @aim = none }

pub fn press_key(event: KeyEvent) {
  if event.ctrl or event.alt or event.meta { return }
  match event.key {
    "ArrowLeft" => steer(event, -1.0, 0.0)
    "ArrowRight" => steer(event, 1.0, 0.0)
    "ArrowUp" => steer(event, 0.0, -1.0)
    "ArrowDown" => steer(event, 0.0, 1.0)
    "Enter" | " " => tools.use(:tap(nudge(0.0, 0.0)))
    else => return
  }

  event.prevent_default()
}

fn steer(event: KeyEvent, right: F64, down: F64) {
  if event.shift { camera.pan(right, down) } else { nudge(2.0 * right, 2.0 * down) }
}

// Moves the cursor by this many cells of the whole scene. It starts by the queen's first chamber.
fn nudge(right: F64, down: F64) -> ignorable Point {
  from = @aim else Aim { across: 0.485, down: 0.33 }
  to = Aim {
    across: (from.across + right / scene_width).clamp(0.0, 1.0),
    down: (from.down + down / scene_width).clamp(0.0, scene_height / scene_width),
  }

  @aim = to
  camera.viewport.point_at(to)
}
