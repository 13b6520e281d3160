// Ways of looking at the sand, which color it by what can't otherwise be seen.
import ../rules/brood { Stage }
import ../rules/grid { Cell }
import ../rules/world { World }
import ./color { Color }
import ./water

pub table Lens | label: Str {
  plain        | "Sand"
  warmth       | "Warmth"
  moisture     | "Moisture"
  traffic      | "Traffic"
}

// Each band is a color on the glass, and a line in the legend.
pub table Band | lens: Lens | label: Str        | color: u32 {
  too_cold     | :warmth    | "Too cold"        | 0x4a68b0
  mild         | :warmth    | "Eggs"            | 0x6fc2b0
  warm         | :warmth    | "Larvae"          | 0xf0d868
  warmer       | :warmth    | "Cocoons"         | 0xf09a48
  too_hot      | :warmth    | "Too hot"         | 0xd8483c
  dry          | :moisture  | "Cocoons"         | 0xe0c08c
  moist        | :moisture  | "Larvae"          | 0xa8d49c
  damp         | :moisture  | "Larvae and eggs" | 0x58b8b8
  damper       | :moisture  | "Eggs"            | 0x4488d0
  too_wet      | :moisture  | "Too wet"         | 0x4848a8
  quiet        | :traffic   | "Byways"          | 0xb060f0
  busy         | :traffic   | "Highways"        | 0x8ff5ff
}

fn warmth_band(warmth: Int) -> Band {
  if warmth < 10 * Stage.egg.coolest { return :too_cold }
  if warmth < 10 * Stage.larva.coolest { return :mild }
  if warmth < 10 * Stage.cocoon.coolest { return :warm }
  if warmth <= 10 * Stage.cocoon.warmest { :warmer } else { :too_hot }
}

// This is a mean over nearby temperatures, so that the edge between two bands isn't jagged.
fn warmth_color(warmth: Int, opacity: F64) -> Color {
  var mean = color.clear
  for i, offset in [-2, -1, 0, 1, 2] {
    mean =
      mean.toward(Color(warmth_band(warmth + offset).color, opacity: opacity), 1.0 / F64(i + 1))
  }

  mean
}

fn moisture_band(moisture: Int) -> Band {
  if moisture < Stage.larva.driest { return :dry }
  if moisture < Stage.egg.driest { return :moist }
  if moisture <= Stage.larva.dampest { return :damp }
  if moisture <= Stage.egg.dampest { :damper } else { :too_wet }
}

fn climate_color(lens: Lens, cell: Cell, world: World, opacity: F64) -> Color {
  if lens == :warmth {
    return warmth_color(world.climate.at(cell, world.now).warmth, opacity)
  }

  Color(moisture_band(world.climate.moisture(cell)).color, opacity: opacity)
}

// The color that a lens lays over the sand.
pub fn tint(lens: Lens, cell: Cell, world: World) -> Color {
  match lens {
    :plain => water.stain(world.climate.moisture(cell))
    :warmth | :moisture => climate_color(lens, cell, world, cover(cell, world))
    :traffic => Color(0x6c6880, opacity: cover(cell, world))
  }
}

// The shadow along a tunnel's walls is only faintly colored, so that it still stands out.
fn cover(cell: Cell, world: World) -> F64 {
  if is_hollow(cell, world) { 0.3 } else { 0.9 }
}

fn is_hollow(cell: Cell, world: World) -> Bool {
  world.ground.is_open(cell) and grid.is_underground(cell)
}

pub fn Lens.colors_the_nest(self) -> Bool { self is :warmth | :moisture }

// The color that such a lens puts behind the tunnels and chambers.
pub fn backing(lens: Lens, cell: Cell, world: World) -> Color {
  if is_hollow(cell, world) { climate_color(lens, cell, world, 1.0) } else { color.clear }
}
