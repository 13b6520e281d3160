// The farm that the page is keeping, the clock that drives it, and its place in the browser's
// storage. Every window keeps the same farm, so each takes up the latest before it does anything.
import widgets/toasts
import ./announcements
import ./paint { withdraw_undo }
import ./playhead { most_ticks_missed }
import ./rules/ant { Ant }
import ./rules/climate { Lamp }
import ./rules/farm { Farm, Tidings }
import ./rules/grid { Cell, Column }
import ./shelf { Bookmark, Edition, Shelf, Visit }
import ./story
import ./timekeeper

const time_between_saves = 10s

// This is more than can be played between two saves, even with an absence to catch up.
const most_ticks_unsaved = 2 * most_ticks_missed

pub var farm = shelf.saved.value.last_visit?.farm else new_farm()
var last_saved = shelf.first_playhead.watched
var edition = shelf.saved.value.last_visit?.edition else Edition {}

fn new_farm() -> Farm { Farm(Random.below(1_000_000_000)) }

pub fn tick() -> ignorable Tidings { @farm.tick() }

fn replace_farm(take other: Farm) {
  @farm = other
  withdraw_undo()
}

pub fn start_over() {
  take_up_latest()
  timekeeper.drop_missed_time()
  replace_farm(new_farm())
  @edition = Edition { farm_number: @edition.farm_number + 1 }
  announcements.drop_those_waiting()
  timekeeper.set_speed(:normal)
}

pub fn scatter_seeds(around: Column) {
  claim after Farm.scatter_seeds(_) returned _ { save_change called }

  if @farm.scatter_seeds(around) == 0 { toasts.show("They have all the food that they can use.") }
  save_change()
}

pub fn drip(cell: Cell) {
  claim after Farm.drip(_) returned _ { save_change called }

  @farm.drip(cell)
  save_change()
}

pub fn paint(ant: Ant) {
  claim after Farm.paint(_) returned true { save_change called }

  if @farm.paint(ant.id) { save_change() } else { toasts.show(story.departure(ant)) }
}

// `tap` is none if it missed the glass.
pub fn shade(tap: Cell?) {
  claim after Farm.shade(_) returned true { save_change called }

  if tap is some(cell) and @farm.shade(cell) { return save_change() }
  toasts.show("Tap a chamber to shade it.")
}

pub fn move_lamp(lamp: Lamp) {
  claim after Farm.move_lamp(_) returned _ { save_change called }

  // Most of a drag's moves are too small to shift it.
  if lamp == @farm.world.climate.lamp { return }
  @farm.move_lamp(lamp)
  save_change()
}

// Records how far a frame has got, in a save if one is due, and otherwise in a bookmark.
pub fn keep_place(has_ticks: Bool) {
  watched = timekeeper.playhead.watched

  // The device's clock may have been set back.
  @last_saved = min(@last_saved, watched)

  // A new farm is saved at once, or a second window would start another.
  if shelf.saved.value.last_visit is none or watched - @last_saved >= time_between_saves {
    save()
  } else if has_ticks {
    shelf.bookmark.set(own_bookmark())
  }
}

pub fn save_change() {
  claim save called

  @edition.changes += 1
  save()
}

fn save() {
  shelf.bookmark.set(none)
  visit = Visit {
    farm: @farm,
    speed: timekeeper.speed,
    ended: timekeeper.playhead.watched,
    backlog: timekeeper.playhead.backlog,
    edition: @edition,
  }

  shelf.saved.set(Shelf { last_visit: visit })
  @last_saved = timekeeper.playhead.watched
}

fn own_bookmark() -> Bookmark { Bookmark(@farm, @edition, timekeeper.playhead) }

// Brings this window's farm up to where the keeper last saw it, in any window.
pub fn take_up_latest() {
  // A tab that the browser put to sleep hasn't heard what other tabs saved.
  shelf.saved.read_again()
  adopt_any_outside_save()
  shelf.bookmark.read_again()
  if shelf.saved.value.last_visit is not none and shelf.bookmark.value is some(place) {
    play_up_to(place, is_news: not timekeeper.is_absent())
  }
}

// Plays ticks that have been played already, in another window or before a save was taken up.
// Returns false if the place isn't a little further on in this same farm.
fn play_up_to(place: Bookmark, is_news: Bool = false) -> ignorable Bool {
  ticks = place.now - @farm.world.now
  if place.farm_number != @edition.farm_number or not (0 < ticks <= most_ticks_unsaved) {
    return false
  }

  timekeeper.replay(ticks, is_news)
  timekeeper.carry_on_from(place.playhead.value, timekeeper.speed)
  true
}

// Takes up what another window has saved. A save takes a moment to arrive, so it may have crossed
// with ticks or a change in this one.
fn adopt_any_outside_save() {
  visit = shelf.take_outside_save() else return

  // An older release's save has no edition, so nothing tells how it stands to this farm.
  theirs = visit.edition else return take_as_it_is(visit)
  if theirs < @edition { return write_over(theirs) }
  if theirs.farm_number != @edition.farm_number { return take_as_it_is(visit) }
  (own, saved) = (own_bookmark(), Bookmark(visit.farm, theirs, visit.playhead()))
  if own.now - saved.now > most_ticks_unsaved { return write_over(theirs) }

  // If the save is ahead, whatever happened just before it is still announced here.
  if not timekeeper.is_absent() { play_up_to(saved, is_news: true) }
  take_as_it_is(visit)

  // If it's behind, it's played forward to where this window had got.
  if play_up_to(own) { shelf.bookmark.set(own) }
}

fn take_as_it_is(take visit: Visit) {
  replace_farm(visit.farm)
  @edition = visit.edition else Edition {}
  @last_saved = visit.ended
  timekeeper.carry_on_from(visit.playhead(), visit.speed)
}

// This is for a save that would undo a change, or more ticks than can be played again.
fn write_over(theirs: Edition) {
  @edition = max(@edition, theirs)
  save_change()
}

task hear_other_windows {
  loop {
    await until shelf.has_outside_save
    adopt_any_outside_save()
  }
}

task follow_comings_and_goings {
  take_up_latest()
  loop {
    await Window.wait_for(["visibilitychange", "pagehide"])
    timekeeper.note_coming_or_going()

    // A tab that has been hidden since its last save has nothing new.
    has_news = @last_saved != timekeeper.playhead.watched
    if has_news or Window.is_visible() { take_up_latest() }
    if has_news { save() }
  }
}
