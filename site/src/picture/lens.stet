// Ways of looking at the sand, which color it by what can't otherwise be seen.
import ../rules/brood { Stage }
import ../rules/grid { Cell }
import ../rules/routes { most_wear }
import ../rules/world { World }
import ./color { Color }
import ./water

pub table Lens | label: Str {
  plain | "Sand"
  warmth | "Warmth"
  moisture | "Moisture"
  traffic | "Traffic"
}

// Each band is a color on the glass, and a line in the legend.
pub table Band | lens: Lens | label: Str | color: u32 {
  too_cold | :warmth | "Too cold" | 0x4a68b0
  mild | :warmth | "Eggs" | 0x6fc2b0
  warm | :warmth | "Larvae" | 0xf0d868
  warmer | :warmth | "Cocoons" | 0xf09a48
  too_hot | :warmth | "Too hot" | 0xd8483c
  dry | :moisture | "Cocoons" | 0xe0c08c
  moist | :moisture | "Larvae" | 0xa8d49c
  damp | :moisture | "Larvae and eggs" | 0x58b8b8
  damper | :moisture | "Eggs" | 0x4488d0
  too_wet | :moisture | "Too wet" | 0x4848a8
  quiet | :traffic | "Byways" | 0x9a4fd0
  busy | :traffic | "Highways" | 0x8ff5ff
}

fn warmth_band(warmth: Int) -> Band {
  if warmth < 10 * Stage.egg.coolest { return :too_cold }
  if warmth < 10 * Stage.larva.coolest { return :mild }
  if warmth < 10 * Stage.cocoon.coolest { return :warm }
  if warmth <= 10 * Stage.cocoon.warmest { :warmer } else { :too_hot }
}

fn moisture_band(moisture: Int) -> Band {
  if moisture < Stage.larva.driest { return :dry }
  if moisture < Stage.egg.driest { return :moist }
  if moisture <= Stage.larva.dampest { return :damp }
  if moisture <= Stage.egg.dampest { :damper } else { :too_wet }
}

// The color that a lens lays over the sand.
pub fn tint(lens: Lens, cell: Cell, world: World) -> Color {
  match lens {
    :plain => water.stain(world.climate.moisture(cell))
    :warmth => Color(warmth_band(world.climate.at(cell, world.now).warmth).color, opacity: cover(cell, world))
    :moisture => Color(moisture_band(world.climate.moisture(cell)).color, opacity: cover(cell, world))
    :traffic => Color(0x3a3c58, opacity: cover(cell, world))
  }
}

// Tunnels are only faintly colored, so that they still stand out.
fn cover(cell: Cell, world: World) -> F64 {
  if world.ground.is_open(cell) and grid.is_underground(cell) { 0.3 } else { 0.9 }
}

// Worn ground always looks a little polished, and under the traffic lens it glows.
pub fn trail_color(lens: Lens, cell: Cell, world: World) -> Color {
  wear = world.trails.wear_at(cell)
  if wear == 0 or not world.ground.is_open(cell) { return color.clear }
  share = (F64(wear) / F64(most_wear)).sqrt()
  if lens != :traffic { return Color(0xd8b090, opacity: 0.2 * share) }
  Color(Band.quiet.color, opacity: 0.4).toward(Color(Band.busy.color), share)
}
