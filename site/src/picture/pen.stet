// Everything is drawn in units of one cell, measured from the top left corner of the glass.
import browser
import math { tau }
import ../rules/grid { Cell }

pub type Pen = CanvasRenderingContext2D

pub data Point { x: F64, y: F64 }

pub const glass_width = F64(grid.width)
pub const glass_height = F64(grid.height)
pub const surface = F64(grid.surface_row)

// The whole scene, which has room for the frame and the lamp.
pub const scene_left = -4.0
pub const scene_top = -10.0
pub const scene_width = 92.0
pub const scene_height = 69.0

pub fn center_of(cell: Cell) -> Point {
  Point { x: F64(grid.column(cell)) + 0.5, y: F64(grid.row(cell)) + 0.5 }
}

pub fn is_on_glass(point: Point) -> Bool {
  0.0 <= point.x < glass_width and 0.0 <= point.y < glass_height
}

pub fn cell_under(point: Point) -> Cell {
  grid.nearest_cell(point.x.to_int_clamped(0, grid.width), point.y.to_int_clamped(0, grid.height))
}

// The part of the scene that's on the canvas.
pub data Viewport { left: F64, top: F64, width: F64 }

// A place on the canvas, measured both ways in widths of the canvas.
pub data Aim { across: F64, down: F64 }

pub fn Viewport.point_at(self, aim: Aim) -> Point {
  Point { x: @left + aim.across * @width, y: @top + aim.down * @width }
}

// A number from 0 to 1 that looks random, but is always the same for the same arguments.
pub fn noise(a: Int, b: Int) -> F64 {
  var mixed = (u32.wrap(a) *% 374_761_393) +% (u32.wrap(b) *% 668_265_263)
  mixed = (mixed ^ (mixed >> 13)) *% 1_274_126_177
  F64((mixed ^ (mixed >> 16)) & 0xffff) / 65_536.0
}

pub fn oval(pen: Pen, color: Str, x: F64, y: F64, across: F64, down: F64, tilt: F64 = 0.0) {
  pen.fill_style = color
  pen.begin_path()
  pen.ellipse(x, y, across, down, tilt, 0, tau)
  pen.fill()
}

pub fn ring(pen: Pen, color: Str, thickness: F64, center: Point, radius: F64) {
  pen.stroke_style = color
  pen.line_width = thickness
  pen.begin_path()
  pen.arc(center.x, center.y, radius, 0, tau)
  pen.stroke()
}

pub fn line(pen: Pen, color: Str, thickness: F64, points: [(F64, F64)]) {
  pen.stroke_style = color
  pen.line_width = thickness
  pen.begin_path()
  for (x, y) in points { pen.line_to(x, y) }
  pen.stroke()
}

// Fills a shape with whatever the pen is loaded with.
pub fn polygon(pen: Pen, corners: [(F64, F64)]) {
  pen.begin_path()
  for (x, y) in corners { pen.line_to(x, y) }
  pen.fill()
}

// Loads the pen with a color that changes from one height to another.
pub fn load_fade(pen: Pen, top: F64, top_color: Str, bottom: F64, bottom_color: Str) {
  fade = pen.create_linear_gradient(0, top, 0, bottom)
  fade.add_color_stop(0, top_color)
  fade.add_color_stop(1, bottom_color)
  pen.fill_style = fade
}
