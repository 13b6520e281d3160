// Which part of the scene the canvas shows. It can be zoomed, dragged, or set to follow an ant.
import extra/gestures { Motion }
import extra/zoomable/zoom { Extent, Zoom }
import ./picture/pen { Point, Viewport, scene_height, scene_left, scene_top, scene_width }

const closest = 4.0
const scale_for_following = 2.5

var framing = Zoom()
pub var is_following = false

pub live can_zoom_in = @framing.scale < closest
pub live can_zoom_out = @framing.scale > 1.0

// Whether the canvas reaches the top or the bottom of the scene, to within a pixel or so.
pub live shows_top = @framing.y - 0.5 / @framing.scale < 0.001
pub live shows_bottom = @framing.y + 0.5 / @framing.scale > 0.999

pub live viewport = Viewport {
  left: scene_left + (@framing.x - 0.5 / @framing.scale) * scene_width,
  top: scene_top + (@framing.y - 0.5 / @framing.scale) * scene_height,
  width: scene_width / @framing.scale,
}

// Follows a drag, a pinch or the wheel on a canvas of this size. A drag takes over from an ant.
pub fn apply(motion: Motion, width: F64, height: F64) {
  if motion.pointer_count == 1 { @is_following = false }
  @framing.follow(motion, Extent(width, width), Extent(height, height), closest)
}

pub fn zoom_by(factor: F64) {
  frame((@framing.scale * factor).clamp(1.0, closest), @framing.x, @framing.y)
}

// Moves the view by eighths of itself. Like a drag, this takes over from an ant.
pub fn pan(right: F64, down: F64) {
  @is_following = false
  step = 0.125 / @framing.scale
  frame(@framing.scale, @framing.x + right * step, @framing.y + down * step)
}

pub fn set_following(is_on: Bool) {
  @is_following = is_on
  frame(if is_on { scale_for_following } else { 1.0 }, @framing.x, @framing.y)
}

pub fn drift_toward(point: Point, seconds: F64) {
  share = 1.0 - (-3.0 * seconds).exp()
  (x, y) = ((point.x - scene_left) / scene_width, (point.y - scene_top) / scene_height)
  frame(
    @framing.scale,
    @framing.x + (x - @framing.x) * share,
    @framing.y + (y - @framing.y) * share,
  )
}

// Centers on a point, or as near to it as keeps the canvas full.
fn frame(scale: F64, x: F64, y: F64) {
  margin = 0.5 / scale
  @framing = Zoom(scale: scale, x: x.clamp(margin, 1.0 - margin), y: y.clamp(margin, 1.0 - margin))
}
