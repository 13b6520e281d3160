// Picks the painted ant out of the crowd, with a halo, her name and the way that she's going.
import browser
import ../rules/grid { Cell }
import ./pen { Pen, Point, center_of, oval, ring }
import ./pose { Pose }

pub const paint_color = "#4ff0ff"

// `pixel` is how much of a cell one of the screen's pixels covers, so that the name stays one size.
pub fn draw(pen: Pen, name: Str, pose: Pose, route: [Cell], pixel: F64) {
  for step in route[min(2, route.size)..] {
    dot = center_of(step)
    oval(pen, paint_color, dot.x, dot.y, 0.11, 0.11)
  }

  ring(pen, paint_color, 1.5 * pixel, Point { x: pose.x, y: pose.y }, 2.0)
  pen.save()
  pen.translate(pose.x, pose.y - 2.2)
  pen.scale(pixel, pixel)
  pen.font = "600 12px system-ui, sans-serif"
  width = pen.measure_text(name).width + 12.0
  pen.fill_style = "rgb(12 20 24 / 0.85)"
  pen.begin_path()
  pen.round_rect(-width / 2.0, -18, width, 18, 9)
  pen.fill()
  pen.fill_style = paint_color
  pen.text_align = :center
  pen.fill_text(name, 0, -5)
  pen.restore()
}
