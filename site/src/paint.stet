// Dabbing a worker or a winged queen with paint, which also turns the side panel to her page.
import widgets/toasts
import ./keeper
import ./picture/pen { Point, center_of }
import ./rules/ant { Ant }
import ./story
import ./tools

// Ants are small and quick, so the brush finds one this many cells away.
const brush_reach = 4.5

pub table Panel | label: Str {
  colony        | "Colony"
  painted_ant   | "Painted ant"
}

pub var panel = Panel.colony

pub fn turn_to(chosen: Panel) { @panel = chosen }

pub fn dab_at(point: Point) {
  nearest = keeper.farm.ants[1..].min_by(ant => gap(ant, point))
    else return toasts.show("There are no workers to paint yet.")

  if gap(nearest, point) <= brush_reach { return dab(nearest) }
  toasts.show("The brush found no worker there. Pausing makes them easier to catch.")
}

fn gap(ant: Ant, point: Point) -> F64 {
  center = center_of(ant.body.place)
  (center.x - point.x).hypot(center.y - point.y)
}

// An ant who loses her paint would be lost in the crowd, so that can be undone.
pub fn dab(ant: Ant) {
  previous = keeper.farm.painted_ant()
  keeper.paint(ant)
  @panel = :painted_ant
  if previous is some(other) and other.id != ant.id { offer_undo(other, ant.id) }
}

action offer_undo(previous: Ant, id: Int) {
  overlap if running

  news = "The paint has moved from {story.name(previous.id)} to {story.name(id)}."
  if await toasts.show_with_button(news, "Undo") { tools.undo_dab(previous) }
}

// In any other farm, the same id may be another ant's.
pub fn withdraw_undo() { offer_undo.stop() }
