// How warm and how damp it is in each part of the box.
import json { Json }
import ./calendar
import ./grid { Cell, Column, column, row }

// How far the lamp has been let down toward the sand.
pub const lowest_lamp = 10
pub type Lowering = Int where 0 <= it <= lowest_lamp
pub data Lamp is Json { column: Column, lowering: Lowering }

// Warmth is in tenths of a degree Celsius, and moisture is a percentage.
pub type Warmth = Int where 0 <= it <= 1000
pub type Moisture = Int where 0 <= it <= 100
pub data Conditions { warmth: Warmth, moisture: Moisture }

// Dripped water is counted in hundredths of a percent, so that it can seep a little at a time.
const saturated = 10_000
type Water = Int where 0 <= it <= saturated

const drop_radius = 7

pub type Climate { pub lamp: Lamp, water: List<Water> } where water.size == grid.cell_count
pub Climate is Json

pub fn Climate.new() -> Climate {
  Climate { lamp: Lamp { column: 32, lowering: 2 }, water: List.filled(grid.cell_count, 0) }
}

pub fn Climate.at(self, cell: Cell, now: Int) -> Conditions {
  Conditions { warmth: room_warmth(cell, now) + @lamp.heat_at(cell), moisture: @moisture(cell) }
}

pub fn Climate.moisture(self, cell: Cell) -> Moisture {
  min(unwatered_moisture(cell) + @water[cell] / 100, 100)
}

// Even sand that's never watered is a little damper toward the bottom.
pub fn unwatered_moisture(cell: Cell) -> Moisture { 30 + depth(cell) * 2 / 3 }

fn depth(cell: Cell) -> Int { max(row(cell) - grid.surface_row, 0) }

// The room cools at night, which the deep sand hardly feels.
fn room_warmth(cell: Cell, now: Int) -> Int {
  swing = (calendar.daylight(now) - 50) * (50 - depth(cell)) / 140
  200 - depth(cell) / 2 + swing
}

// The lamp's heat spreads wider than it sinks.
fn Lamp.heat_at(self, cell: Cell) -> Int {
  (across, down) = (column(cell) - @column, depth(cell))
  (70 + 22 * @lowering) * 340 / (340 + across * across / 2 + down * down)
}

pub fn Climate.drip(edit self, center: Cell) {
  for cell in grid.around(center, drop_radius) {
    (across, down) = (column(cell) - column(center), row(cell) - row(center))
    share = max(drop_radius * drop_radius - across * across - down * down, 0)
    @water[cell] = min(@water[cell] + 65 * share, saturated)
  }
}

// Lets the water spread sideways and sink.
pub fn Climate.seep(edit self) {
  @water = List.filled_by(grid.cell_count, cell => @water_after_seeping(cell))
}

// This is a mean of the cell and its neighbors, in which the one below counts for least.
fn Climate.water_after_seeping(self, cell: Cell) -> Water {
  (x, y) = (column(cell), row(cell))
  above = if y == 0 { 0 } else { @water[cell - grid.width] }
  beside = @water[grid.nearest_cell(x - 1, y)] + @water[grid.nearest_cell(x + 1, y)]
  below = @water[grid.nearest_cell(x, y + 1)]
  (21 * @water[cell] + 3 * above + 3 * beside + 2 * below) / 32
}

// Sand dries fastest under the lamp.
pub fn Climate.dry(edit self) {
  for cell in 0..grid.cell_count {
    @water[cell] -= @water[cell] * (15 + @lamp.heat_at(cell) / 2) / 10_000
  }
}
