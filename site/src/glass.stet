// The canvas that shows the farm.
import browser
import extra/zoomable/buttons { Buttons }
import ./camera
import ./controls { Probe }
import ./hand
import ./keeper
import ./picture/marker
import ./picture/pen { Pen, Point, ring, scene_height, scene_width }
import ./picture/scene { Scene }
import ./picture/water
import ./story
import ./timekeeper
import ./tools

// A slow frame slows the farm down, since catching up would make the next frame slower still.
const longest_frame_ms = 250.0

fn animate(canvas: HTMLCanvasElement) {
  pen = canvas.get_context("2d") else return
  var scene = Scene(), last_frame = await Window.next_frame()
  loop {
    now = await Window.next_frame()
    seconds = min(now - last_frame, longest_frame_ms) / 1000.0
    last_frame = now
    elapsed = timekeeper.advance(seconds)
    for flier in elapsed.fliers { scene.launch(flier, keeper.farm) }
    scene.animate(keeper.farm, seconds, elapsed.ticks)
    tools.let_drops_fall(seconds)
    if camera.is_following { follow_painted_ant(scene, seconds) }

    fit_to_screen(canvas)
    scene.draw(pen, keeper.farm, hand.lens, camera.viewport)
    draw_marker(pen, scene, camera.viewport.width / F64(canvas.client_width))
    draw_hand(pen)
  }
}

fn follow_painted_ant(scene: Scene, seconds: F64) {
  id = keeper.farm.painted else return camera.set_following(false)
  pose = scene.pose_of(id) else return
  camera.drift_toward(Point { x: pose.x, y: pose.y }, seconds)
}

fn draw_marker(pen: Pen, scene: Scene, pixel: F64) {
  ant = keeper.farm.painted_ant() else return
  pose = scene.pose_of(ant.id) else return
  marker.draw(pen, story.name(ant.id), pose, ant.body.route, pixel)
}

fn draw_hand(pen: Pen) {
  for drop in tools.drops { water.draw_drop(pen, drop) }
  if hand.cursor is some(point) and not hand.is_at_lamp {
    ring(pen, "rgb(0 0 0 / 0.3)", 0.28, point, 1.3)
    ring(pen, "rgb(255 255 255 / 0.8)", 0.12, point, 1.3)
  }
}

// Gives the canvas one pixel for each of the screen's, up to a size that's still quick to draw.
fn fit_to_screen(canvas: HTMLCanvasElement) {
  width = (F64(canvas.client_width) * window.device_pixel_ratio).round().to_int_clamped(300, 2200)
  if canvas.width != width {
    canvas.width = width
    canvas.height = (F64(width) * scene_height / scene_width).floor()
  }
}

pub view Glass() {
  <div class="glass">
    <canvas
      role="application"
      aria-label="The ant farm. The arrow keys aim your tool, and Enter uses it. With Shift, they move a zoomed picture."
      tabindex="0"
      class.at-lamp={hand.is_at_lamp}
      class.shows-top={camera.shows_top}
      class.shows-bottom={camera.shows_bottom}
      on.mount={await animate(element)}
      on.pointerdown={hand.press(event)}
      on.pointermove={hand.move(event)}
      on.pointerup={hand.lift(event)}
      on.pointercancel={hand.cancel(event)}
      on.pointerleave={hand.withdraw()}
      on.touchmove={if hand.is_dragging_lamp_or_pinching { event.prevent_default() }}
      on.wheel={hand.turn_wheel(event)}
      on.blur={hand.withdraw()}
      on.keydown={hand.press_key(event)}
    ></canvas>
    <Probe/>
    <Buttons
      can_zoom_in={camera.can_zoom_in}
      can_zoom_out={camera.can_zoom_out}
      on.zoom={camera.zoom_by(value)}
    />
  </div>
}
