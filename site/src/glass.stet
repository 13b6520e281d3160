// The canvas that shows the farm.
import browser
import ./keeper
import ./picture/pen { scene_height, scene_width }
import ./picture/scene { Scene }

// A slow frame slows the farm down, since catching up would make the next frame slower still.
const longest_frame_ms = 250.0

fn animate(canvas: HTMLCanvasElement) {
  pen = canvas.get_context("2d") else return
  var scene = Scene(), last_frame = await Window.next_frame()
  loop {
    now = await Window.next_frame()
    ticks = keeper.advance(min(now - last_frame, longest_frame_ms) / 1000.0)
    last_frame = now
    fit_to_screen(canvas)
    scene.animate(keeper.farm, ticks)
    scene.draw(pen, keeper.farm)
  }
}

// Gives the canvas one pixel for each of the screen's, up to a size that's still quick to draw.
fn fit_to_screen(canvas: HTMLCanvasElement) {
  width = (F64(canvas.client_width) * window.device_pixel_ratio).round().to_int_clamped(300, 2200)
  if canvas.width != width {
    canvas.width = width
    canvas.height = (F64(width) * scene_height / scene_width).floor()
  }
}

pub view Glass() {
  <div class="glass">
    <canvas role="img" aria-label="The ant farm" on.mount={await animate(element)}></canvas>
  </div>
}
