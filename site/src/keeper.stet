// The farm that the page is keeping, the clock that drives it, and its place in the browser's
// storage. Every window keeps the same farm, so each takes up the latest before it does anything.
import widgets/toasts
import ./announcements
import ./paint { withdraw_undo }
import ./playhead { Backlog, Playhead, Speed, most_ticks_missed }
import ./rules/ant { Ant }
import ./rules/census
import ./rules/climate { Lamp }
import ./rules/farm { Farm }
import ./rules/grid { Cell, Column }
import ./shelf { Bookmark, Edition, Shelf, Visit }
import ./story

// At this rate, a day in the farm takes a minute.
const ticks_per_second = 8

// A longer gap between frames is an absence, even if the page was never hidden.
const longest_stall = 5s

// The time that was missed is played back this fast.
const catch_up_ticks_per_second = 400.0

const time_between_saves = 10s

// This is more than can be played between two saves, even with an absence to catch up.
const most_ticks_unsaved = 2 * most_ticks_missed

pub var farm = shelf.saved.value.last_visit?.farm else new_farm()
pub var speed = shelf.saved.value.last_visit?.speed else Speed.normal
var playhead = shelf.first_playhead
var last_saved = shelf.first_playhead.watched
var edition = shelf.saved.value.last_visit?.edition else Edition {}

// Whether the page has been closed or hidden since it was last watched.
var has_been_left = true

// Whether another window has played some of the time since this one's last frame.
var is_frame_shared = false

// What has passed since that frame, for the picture to show.
var unshown = Elapsed {}

// The missed time that a paused farm will play once it's given a speed.
pub live ticks_on_hold = if @speed == :paused { @playhead.backlog?.ticks } else { none }

fn new_farm() -> Farm { Farm(Random.below(1_000_000_000)) }

fn replace_farm(take other: Farm) {
  @farm = other
  withdraw_undo()
}

pub fn start_over() {
  take_up_latest()
  note_any_absence()
  replace_farm(new_farm())
  @edition = Edition { farm_number: @edition.farm_number + 1 }
  @playhead.backlog = none
  announcements.drop_those_waiting()
  set_speed(:normal)
}

pub fn set_speed(chosen: Speed) {
  take_up_latest()

  // There may have been no frame since an absence, and it's the old speed that held during that.
  note_any_absence()
  @speed = chosen
  save_change()
}

pub fn scatter_seeds(around: Column) {
  claim after Farm.scatter_seeds(_) returned _ { save_change called }

  if @farm.scatter_seeds(around) == 0 { toasts.show("They have all the food that they can use.") }
  save_change()
}

pub fn drip(cell: Cell) {
  claim after Farm.drip(_) returned _ { save_change called }

  @farm.drip(cell)
  save_change()
}

pub fn paint(ant: Ant) {
  claim after Farm.paint(_) returned true { save_change called }

  if @farm.paint(ant.id) { save_change() } else { toasts.show(story.departure(ant)) }
}

// `tap` is none if it missed the glass.
pub fn shade(tap: Cell?) {
  claim after Farm.shade(_) returned true { save_change called }

  if tap is some(cell) and @farm.shade(cell) { return save_change() }
  toasts.show("Tap a chamber to shade it.")
}

pub fn move_lamp(lamp: Lamp) {
  claim after Farm.move_lamp(_) returned _ { save_change called }

  // Most of a drag's moves are too small to shift it.
  if lamp == @farm.world.climate.lamp { return }
  @farm.move_lamp(lamp)
  save_change()
}

// How many ticks a frame took, and the winged queens who took off in it.
pub data Elapsed { ticks: F64 = 0.0, fliers: List<Ant> = [] }

// Lets a frame's worth of time pass.
pub fn advance(frame_seconds: F64) -> Elapsed {
  take_up_latest()
  unplayed = F64((Clock.now() - @playhead.watched).ms()) / 1000.0
  seconds = if @is_frame_shared { unplayed.clamp(0.0, frame_seconds) } else { frame_seconds }
  @is_frame_shared = false
  note_any_absence()
  ticks = if @speed != :paused and @playhead.backlog is some(missed) {
    min(seconds * catch_up_ticks_per_second, F64(missed.ticks))
  } else {
    seconds * F64(ticks_per_second * @speed.factor)
  }

  @unshown.ticks += ticks
  var due = @playhead.spare_time + ticks
  has_ticks = due >= 1.0
  while due >= 1.0 {
    tick()
    due -= 1.0
  }

  @playhead.spare_time = due

  // A new farm is saved at once, or a second window would start another.
  if shelf.saved.value.last_visit is none or @playhead.watched - @last_saved >= time_between_saves {
    save()
  } else if has_ticks {
    shelf.bookmark.set(own_bookmark())
  }

  replace(edit @unshown, Elapsed {})
}

fn tick() {
  had_painted_ant = @farm.painted is not none
  is_summed_up = @playhead.backlog is some(missed) and missed.is_worth_news(@farm.world.now)
  tidings = @farm.tick()
  announcements.tell_of_royals(tidings, is_summed_up)
  work_off_backlog(is_summed_up)
  if had_painted_ant and @farm.painted is none { announcements.tell_of_death(@farm.past_lives[0]) }
  @unshown.fliers += tidings.fliers
}

fn work_off_backlog(is_summed_up: Bool) {
  missed = @playhead.backlog else return
  @playhead.backlog = if missed.ticks > 1 {
    Backlog { ..missed, ticks: missed.ticks - 1 }
  } else {
    none
  }

  if @playhead.backlog is none and is_summed_up {
    announcements.sum_up_absence(missed.before, @farm)
  }
}

fn is_absent() -> Bool {
  @has_been_left or Clock.now() - @playhead.watched >= longest_stall
}

fn note_any_absence() {
  now = Clock.now()
  gap = now - @playhead.watched
  was_absent = is_absent()
  @playhead.watched = now
  @has_been_left = false

  // The device's clock may have been set back.
  @last_saved = min(@last_saved, now)
  missed = gap.ms() * ticks_per_second / 1000
  if was_absent and missed > 0 and @speed != :paused {
    ticks = min((@playhead.backlog?.ticks else 0) + missed, most_ticks_missed)
    @playhead.backlog = Backlog {
      ticks,
      before: @playhead.backlog?.before else census.progress(@farm),
    }
  }
}

fn save_change() {
  claim save called

  @edition.changes += 1
  save()
}

fn save() {
  shelf.bookmark.set(none)
  visit = Visit {
    farm: @farm,
    speed: @speed,
    ended: @playhead.watched,
    backlog: @playhead.backlog,
    edition: @edition,
  }

  shelf.saved.set(Shelf { last_visit: visit })
  @last_saved = @playhead.watched
}

fn own_bookmark() -> Bookmark { Bookmark(@farm, @edition, @playhead) }

// Brings this window's farm up to where the keeper last saw it, in any window.
pub fn take_up_latest() {
  // A tab that the browser put to sleep hasn't heard what other tabs saved.
  shelf.saved.read_again()
  adopt_any_outside_save()
  shelf.bookmark.read_again()
  if shelf.saved.value.last_visit is not none and shelf.bookmark.value is some(place) {
    play_up_to(place, is_news: not is_absent())
  }
}

// Plays ticks that have been played already, in another window or before a save was taken up.
// Returns false if the place isn't a little further on in this same farm.
fn play_up_to(place: Bookmark, is_news: Bool = false) -> ignorable Bool {
  ticks = place.now - @farm.world.now
  if place.farm_number != @edition.farm_number or not (0 < ticks <= most_ticks_unsaved) {
    return false
  }

  for _ in 0..ticks {
    if is_news { tick() } else { @farm.tick() }
  }

  @unshown.ticks += F64(ticks)
  carry_on_from(place.playhead.value)
  true
}

fn carry_on_from(reached: Playhead) {
  @playhead = reached
  @is_frame_shared = true
}

// Takes up what another window has saved. A save takes a moment to arrive, so it may have crossed
// with ticks or a change in this one.
fn adopt_any_outside_save() {
  visit = shelf.take_outside_save() else return

  // An older release's save has no edition, so nothing tells how it stands to this farm.
  theirs = visit.edition else return take_as_it_is(visit)
  if theirs < @edition { return write_over(theirs) }
  if theirs.farm_number != @edition.farm_number { return take_as_it_is(visit) }
  (own, saved) = (own_bookmark(), Bookmark(visit.farm, theirs, visit.playhead()))
  if own.now - saved.now > most_ticks_unsaved { return write_over(theirs) }

  // If the save is ahead, whatever happened just before it is still announced here.
  if not is_absent() { play_up_to(saved, is_news: true) }
  take_as_it_is(visit)

  // If it's behind, it's played forward to where this window had got.
  if play_up_to(own) { shelf.bookmark.set(own) }
}

fn take_as_it_is(take visit: Visit) {
  replace_farm(visit.farm)
  @speed = visit.speed
  @edition = visit.edition else Edition {}
  @last_saved = visit.ended
  carry_on_from(visit.playhead())
}

// This is for a save that would undo a change, or more ticks than can be played again.
fn write_over(theirs: Edition) {
  @edition = max(@edition, theirs)
  save_change()
}

task hear_other_windows {
  loop {
    await until shelf.has_outside_save
    adopt_any_outside_save()
  }
}

task follow_comings_and_goings {
  take_up_latest()
  loop {
    await Window.wait_for(["visibilitychange", "pagehide"])
    @has_been_left = true

    // A tab that has been hidden since its last save has nothing new.
    has_news = @last_saved != @playhead.watched
    if has_news or Window.is_visible() { take_up_latest() }
    if has_news { save() }
  }
}
