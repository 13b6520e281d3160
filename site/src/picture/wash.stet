// A wash of color over the glass, with one pixel to a cell, which the browser blurs as it enlarges.
import browser
import ../rules/grid { Cell }
import ./color { Color }
import ./pen { Pen, glass_height, glass_width }

pub type Wash { canvas: OffscreenCanvas }

pub fn Wash.new() -> Wash { Wash { canvas: OffscreenCanvas(grid.width, grid.height) } }

pub fn Wash.draw(self, pen: Pen, color_of: fn(Cell) -> Color) {
  var pixels = List.filled(4 * grid.cell_count, u8(0))
  for cell in 0..grid.cell_count { color_of(cell).write(edit pixels, cell) }
  layer = @canvas.get_context("2d") else return
  layer.put_image_data(ImageData(Uint8ClampedArray(pixels), grid.width, sh: grid.height), 0, 0)
  pen.draw_image(@canvas, 0, 0, glass_width, glass_height)
}
