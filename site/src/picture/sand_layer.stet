// A picture of the sand, speck by speck. It's kept between frames, and only the parts round a grain
// that has moved are painted again.
import browser
import ../rules/grid { Cell }
import ../rules/sand { Ground, Hue }
import ./color { Color }
import ./pen { Pen, Point, cell_under, glass_height, glass_width, noise, surface }

const specks_per_cell = 14

// Each empty cell hollows out a soft ball around itself. Where those add up to more than this,
// there's no sand, which rounds off the corners of the grid.
const edge = 0.56
const ball_radius = 1.5

pub table sand_color(hue: Hue) -> u32 {
  :cream   => 0xf0dcae
  :apricot => 0xf0b067
  :coral   => 0xe2785f
  :plum    => 0xa65a82
  :teal    => 0x3f949b
  :mint    => 0x9bcfae
  :indigo  => 0x5560a8
}

pub type SandLayer { canvas: OffscreenCanvas, painted: List<Hue?> = [] }

pub fn SandLayer.new() -> SandLayer {
  SandLayer { canvas: OffscreenCanvas(grid.width * specks_per_cell, grid.height * specks_per_cell) }
}

pub fn SandLayer.draw(edit self, pen: Pen, ground: Ground) {
  if @painted != ground.grains { @catch_up(ground) }
  pen.draw_image(@canvas, 0, 0, glass_width, glass_height)
}

fn SandLayer.catch_up(edit self, ground: Ground) {
  var changed = List<Cell>()
  for cell in 0..grid.cell_count {
    if @painted.is_empty() or @painted[cell] != ground.grains[cell] { changed.push(cell) }
  }

  if changed.size * 15 > grid.cell_count {
    @paint(ground, 0, 0, grid.width, grid.height)
  } else {
    for cell in changed {
      @paint(ground, grid.column(cell) - 2, grid.row(cell) - 1, 5, 3)
    }
  }

  @painted = copy ground.grains
}

fn SandLayer.paint(self, ground: Ground, column: Int, row: Int, columns: Int, rows: Int) {
  (left, top) = (column * specks_per_cell, row * specks_per_cell)
  (width, height) = (columns * specks_per_cell, rows * specks_per_cell)
  var pixels = List.filled(4 * width * height, u8(0))
  for y in 0..height {
    for x in 0..width {
      speck(ground, left + x, top + y).write(edit pixels, y * width + x)
    }
  }

  layer = @canvas.get_context("2d") else return
  layer.put_image_data(ImageData(Uint8ClampedArray(pixels), width, sh: height), left, top)
}

fn speck(ground: Ground, across: Int, down: Int) -> Color {
  (x, y) = ((F64(across) + 0.5) / F64(specks_per_cell), (F64(down) + 0.5) / F64(specks_per_cell))
  hollow = hollowness(ground, x, y) + 0.16 * (noise(across / 2, down / 2) - 0.5)
  own = ground.grains[cell_under(Point { x, y })] else return shadow(hollow, y)
  if hollow > edge { return shadow(hollow, y) }

  // A speck may take a neighbor's color, so that layers mingle where they meet.
  (stray_x, stray_y) = (2.0 * scatter(across, down + 1000), scatter(across + 3000, down))
  hue = ground.grains[cell_under(Point { x: x + stray_x, y: y + stray_y })] else own
  sparkle = 1.0 + 0.17 * scatter(across + 6000, down)
  Color(sand_color(hue)).brightened(sparkle - 0.4 * max(hollow, 0.0))
}

// Sand shades the back of the tunnel beside it.
fn shadow(hollow: F64, y: F64) -> Color {
  if y < surface + 0.5 { color.clear } else { Color(0x0d0604, opacity: 0.9 - 0.55 * hollow) }
}

// Runs from -1 to 1, and is mostly near 0.
fn scatter(a: Int, b: Int) -> F64 { noise(a, b) - noise(b, a + 7) }

fn hollowness(ground: Ground, x: F64, y: F64) -> F64 {
  cell = cell_under(Point { x, y })
  (column, row) = (grid.column(cell), grid.row(cell))
  var total = 0.0
  for near_y in row - 1..=row + 1 {
    for near_x in column - 1..=column + 1 {
      if not ground.is_open(grid.nearest_cell(near_x, near_y)) { continue }
      (across, down) = (F64(near_x) + 0.5 - x, F64(near_y) + 0.5 - y)
      closeness = max(1.0 - (across * across + down * down) / (ball_radius * ball_radius), 0.0)
      total += closeness * closeness
    }
  }

  total
}
