// The keeper's tools, and the lamp. The rest of the page uses them only through this file, which
// first takes up the latest farm.
import ./keeper
import ./paint
import ./picture/pen { Point, cell_under }
import ./picture/water { Drop }
import ./rules/ant { Ant }
import ./rules/climate { Lamp, Lowering }
import ./rules/grid { Column }
import ./windows

pub table Tool | label: Str | hint: Str {
  water        | "Water"    | "Tap the sand where you want a drop to soak in."
  seeds        | "Seeds"    | "Tap the glass to scatter a pinch of seeds."
  paint        | "Paint"    | "Tap a worker or a winged queen to dab her with paint."
  shade        | "Shade"    | "Tap a chamber to cover it with red film, or again to take it off."
}

// A tap is with the tool that's in hand.
pub type Use = tap(Point) | dab(Ant) | drag_lamp(Lamp) | slide_lamp(Column) | lower_lamp(Lowering)

pub var in_hand = Tool.water
pub var drops: List<Drop> = []

pub fn pick_up(chosen: Tool) { @in_hand = chosen }

pub fn use(wanted: Use) {
  // Another window may have moved the farm on. This comes before any aiming, since what a tap
  // finds depends on the farm.
  windows.take_up_latest()
  match wanted {
    :tap(point) => tap(point)
    :dab(ant) => paint.dab(ant)
    :drag_lamp(lamp) => keeper.move_lamp(lamp)
    :slide_lamp(column) => keeper.move_lamp(Lamp { ..keeper.farm.world.climate.lamp, column })
    :lower_lamp(lowering) => keeper.move_lamp(Lamp { ..keeper.farm.world.climate.lamp, lowering })
  }
}

// This can't be a case of `use`, which offers it, since the prover doesn't follow a cycle of calls.
pub fn undo_dab(previous: Ant) {
  windows.take_up_latest()
  keeper.paint(previous)
}

fn tap(point: Point) {
  cell = cell_under(point)
  match @in_hand {
    :paint => paint.dab_at(point)
    :shade => keeper.shade(if pen.is_on_glass(point) { cell } else { none })
    :seeds => keeper.scatter_seeds(grid.column(cell))
    :water => {
      target = keeper.farm.world.ground.soaking_place(cell)
      keeper.drip(target)
      @drops.push(Drop { target: pen.center_of(target) })
    }
  }
}

pub fn let_drops_fall(seconds: F64) {
  for edit drop in @drops { drop.age += seconds }
  @drops.retain(drop => not drop.has_soaked_in())
}
