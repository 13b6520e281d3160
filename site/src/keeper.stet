// The farm that the page is keeping, and all that can change it: a tick, a tool, or another farm in
// its place.
import widgets/toasts
import ./announcements
import ./paint { withdraw_undo }
import ./rules/ant { Ant }
import ./rules/climate { Lamp }
import ./rules/farm { Farm, Tidings }
import ./rules/grid { Cell, Column }
import ./saving
import ./shelf
import ./story
import ./timekeeper
import ./windows

pub var farm = shelf.saved.value.last_visit?.farm else new_farm()

fn new_farm() -> Farm { Farm(Random.below(1_000_000_000)) }

pub fn tick() -> ignorable Tidings { @farm.tick() }

pub fn replace_farm(take other: Farm) {
  @farm = other
  withdraw_undo()
}

pub fn start_over() {
  windows.take_up_latest()
  timekeeper.drop_missed_time()
  replace_farm(new_farm())
  saving.count_new_farm()
  announcements.drop_those_waiting()
  timekeeper.set_speed(:normal)
}

// What each tool does, once tools.stet has aimed it at the latest farm.

pub fn scatter_seeds(around: Column) {
  claim after Farm.scatter_seeds(_) returned _ { saving.save_change called }

  if @farm.scatter_seeds(around) == 0 { toasts.show("They have all the food that they can use.") }
  saving.save_change()
}

pub fn drip(cell: Cell) {
  claim after Farm.drip(_) returned _ { saving.save_change called }

  @farm.drip(cell)
  saving.save_change()
}

pub fn paint(ant: Ant) {
  claim after Farm.paint(_) returned true { saving.save_change called }

  if @farm.paint(ant.id) { saving.save_change() } else { toasts.show(story.departure(ant)) }
}

// `tap` is none if it missed the glass.
pub fn shade(tap: Cell?) {
  claim after Farm.shade(_) returned true { saving.save_change called }

  if tap is some(cell) and @farm.shade(cell) { return saving.save_change() }
  toasts.show("Tap a chamber to shade it.")
}

pub fn move_lamp(lamp: Lamp) {
  claim after Farm.move_lamp(_) returned _ { saving.save_change called }

  // Most of a drag's moves are too small to shift it.
  if lamp == @farm.world.climate.lamp { return }
  @farm.move_lamp(lamp)
  saving.save_change()
}
