// The red film that's taped over a chamber.
import browser
import ../rules/grid
import ../rules/world { World }
import ./pen { Pen, line }

// How far the film reaches past the chamber's walls.
const margin = 0.8

// A chamber's roof is a dome, so the film's top corners are cut off by this much.
const cut = 1.2

// It's clear over a chamber that a lens has colored, where any red would read as another band.
pub fn draw(pen: Pen, world: World, is_clear: Bool) {
  chamber = world.nest.shaded_chamber() else return
  cells = chamber.cells().filter(cell => world.ground.is_open(cell))
  left = F64(cells.map(grid.column).min() else return) - margin
  right = F64(cells.map(grid.column).max() else return) + 1.0 + margin
  top = F64(cells.map(grid.row).min() else return) - margin
  bottom = F64(grid.row(chamber.middle)) + 1.0 + margin

  pen.begin_path()
  for (x, y) in [
    (left, bottom),
    (left, top + cut),
    (left + cut, top),
    (right - cut, top),
    (right, top + cut),
    (right, bottom),
  ] {
    pen.line_to(x, y)
  }

  pen.close_path()
  if not is_clear {
    pen.fill_style = "rgb(160 0 40 / 0.45)"
    pen.fill()
  }

  // The dark edge and the pale tape set it off from coral sand, and from the red of "Too hot".
  stroke(pen, "#40000c", 0.62)
  stroke(pen, "#f01838", 0.38)
  draw_tape(pen, left + cut / 2.0, top + cut / 2.0, 1.0)
  draw_tape(pen, right - cut / 2.0, top + cut / 2.0, -1.0)
}

fn stroke(pen: Pen, color: Str, thickness: F64) {
  pen.stroke_style = color
  pen.line_width = thickness
  pen.stroke()
}

fn draw_tape(pen: Pen, x: F64, y: F64, lean: F64) {
  pen.save()
  pen.line_cap = :butt
  line(pen, "rgb(255 246 220 / 0.8)", 0.8, [(x - 0.6 * lean, y - 0.6), (x + 0.35 * lean, y + 0.35)])
  pen.restore()
}
