// The farm that the page is keeping, the clock that drives it, and its place in the browser's
// storage. Every window keeps the same farm, so each takes up the latest before it does anything.
import json { Json }
import storage
import widgets/toasts
import ./announcements
import ./paint { withdraw_undo }
import ./rules/ant { Ant }
import ./rules/calendar
import ./rules/census { Progress }
import ./rules/climate { Lamp }
import ./rules/farm { Farm }
import ./rules/figures
import ./rules/grid { Cell, Column }
import ./story

// At this rate, a day in the farm takes a minute.
const ticks_per_second = 8

// A longer gap between frames is an absence, even if the page was never hidden.
const longest_stall = 5s

// The farm carries on while nobody is watching, but only for so long.
const most_ticks_missed = 3 * calendar.day

// The time that was missed is played back this fast.
const catch_up_ticks_per_second = 400.0

const time_between_saves = 10s

// This is more than can be played between two saves, even with an absence to catch up.
const most_ticks_unsaved = 2 * most_ticks_missed

pub table Speed | label: Str | factor: Int {
  paused        | "Pause"    | 0
  normal        | "1×"       | 1
  brisk         | "3×"       | 3
  racing        | "10×"      | 10
}

pub Speed is Json

data Visit is Json {
  farm: Farm,
  speed: Speed,
  ended: Moment,
  backlog: Backlog? = none,
  // Older releases saved none.
  edition: Edition? = none,
}

data Shelf is Json { last_visit: Visit? = none }

// Counts the times that the keeper has started over, and her changes to the farm since then.
data Edition is Json { farm_number: Int = 0, changes: Int = 0 }
Edition is Ordered

// How far a farm has been played. It's too large to save at every tick, but the same ticks always
// make the same farm, so the last save and a bookmark are enough for any window to catch up.
data Bookmark is Json {
  farm_number: Int,
  now: Int,
  watched: Moment,
  backlog: Backlog?,
  spare_time: F64 = 0.0,
} where 0.0 <= spare_time < 1.0

// The ticks of an absence that are still to be played, and how things stood when it began.
data Backlog is Json { ticks: Missed, before: Progress }
type Missed = Int where 1 <= it <= most_ticks_missed

// Whether the whole absence comes to a day or more, and so will end with "While you were away".
fn Backlog.is_worth_news(self, now: Int) -> Bool { now + @ticks - @before.now >= calendar.day }

live shelf = storage.slot(
  "farm",
  Shelf {},
  from_text: figures.read_if_sound<Shelf>,
  on.outside_change: adopt_saved_farm(),
)

// This is none until there has been a tick since the last save.
live bookmark = storage.slot<Bookmark?>(
  "bookmark",
  none,
  from_text: figures.read_if_sound<Bookmark?>,
  shows_notice: false,
)

pub var farm = @shelf.value.last_visit?.farm else new_farm()
pub var speed = @shelf.value.last_visit?.speed else Speed.normal
var last_watched = @shelf.value.last_visit?.ended else Clock.now()
var last_saved = @last_watched
var backlog = @shelf.value.last_visit?.backlog
var edition = @shelf.value.last_visit?.edition else Edition {}

// Whether the page has been closed or hidden since it was last watched.
var has_been_left = true

// The part of a tick that has passed since the last whole one.
var spare_time = 0.0

// Whether another window has played some of the time since this one's last frame.
var is_frame_shared = false

// What has passed since that frame, for the picture to show.
var unshown = Elapsed {}

// The missed time that a paused farm will play once it's given a speed.
pub live ticks_on_hold = if @speed == :paused { @backlog?.ticks } else { none }

fn new_farm() -> Farm { Farm(Random.below(1_000_000_000)) }

fn replace_farm(take other: Farm) {
  @farm = other
  withdraw_undo()
}

pub fn start_over() {
  take_up_latest()
  note_any_absence()
  replace_farm(new_farm())
  @edition = Edition { farm_number: @edition.farm_number + 1 }
  @backlog = none
  announcements.drop_those_waiting()
  set_speed(:normal)
}

pub fn set_speed(chosen: Speed) {
  take_up_latest()

  // There may have been no frame since an absence, and it's the old speed that held during that.
  note_any_absence()
  @speed = chosen
  save_change()
}

pub fn scatter_seeds(around: Column) {
  claim after Farm.scatter_seeds(_) returned _ { save_change called }

  if @farm.scatter_seeds(around) == 0 { toasts.show("They have all the food that they can use.") }
  save_change()
}

pub fn drip(cell: Cell) {
  claim after Farm.drip(_) returned _ { save_change called }

  @farm.drip(cell)
  save_change()
}

pub fn paint(ant: Ant) {
  claim after Farm.paint(_) returned true { save_change called }

  if @farm.paint(ant.id) { save_change() } else { toasts.show(story.departure(ant)) }
}

// `tap` is none if it missed the glass.
pub fn shade(tap: Cell?) {
  claim after Farm.shade(_) returned true { save_change called }

  if tap is some(cell) and @farm.shade(cell) { return save_change() }
  toasts.show("Tap a chamber to shade it.")
}

pub fn move_lamp(lamp: Lamp) {
  claim after Farm.move_lamp(_) returned _ { save_change called }

  // Most of a drag's moves are too small to shift it.
  if lamp == @farm.world.climate.lamp { return }
  @farm.move_lamp(lamp)
  save_change()
}

// How many ticks a frame took, and the winged queens who took off in it.
pub data Elapsed { ticks: F64 = 0.0, fliers: List<Ant> = [] }

// Lets a frame's worth of time pass.
pub fn advance(frame_seconds: F64) -> Elapsed {
  take_up_latest()
  unplayed = F64((Clock.now() - @last_watched).ms()) / 1000.0
  seconds = if @is_frame_shared { unplayed.clamp(0.0, frame_seconds) } else { frame_seconds }
  @is_frame_shared = false
  note_any_absence()
  ticks = if @speed != :paused and @backlog is some(missed) {
    min(seconds * catch_up_ticks_per_second, F64(missed.ticks))
  } else {
    seconds * F64(ticks_per_second * @speed.factor)
  }

  @unshown.ticks += ticks
  @spare_time += ticks
  has_ticks = @spare_time >= 1.0
  while @spare_time >= 1.0 {
    tick()
    @spare_time -= 1.0
  }

  // A new farm is saved at once, or a second window would start another.
  if @shelf.value.last_visit is none or @last_watched - @last_saved >= time_between_saves {
    save()
  } else if has_ticks {
    @bookmark.set(own_place())
  }

  replace(edit @unshown, Elapsed {})
}

fn tick() {
  had_painted_ant = @farm.painted is not none
  is_summed_up = @backlog is some(missed) and missed.is_worth_news(@farm.world.now)
  tidings = @farm.tick()
  announcements.tell_of_royals(tidings, is_summed_up)
  work_off_backlog(is_summed_up)
  if had_painted_ant and @farm.painted is none { announcements.tell_of_death(@farm.past_lives[0]) }
  @unshown.fliers += tidings.fliers
}

fn work_off_backlog(is_summed_up: Bool) {
  missed = @backlog else return
  @backlog = if missed.ticks > 1 { Backlog { ..missed, ticks: missed.ticks - 1 } } else { none }
  if @backlog is none and is_summed_up { announcements.sum_up_absence(missed.before, @farm) }
}

fn is_absent() -> Bool {
  @has_been_left or Clock.now() - @last_watched >= longest_stall
}

fn note_any_absence() {
  now = Clock.now()
  gap = now - @last_watched
  was_absent = is_absent()
  @last_watched = now
  @has_been_left = false

  // The device's clock may have been set back.
  @last_saved = min(@last_saved, now)
  missed = gap.ms() * ticks_per_second / 1000
  if was_absent and missed > 0 and @speed != :paused {
    ticks = min((@backlog?.ticks else 0) + missed, most_ticks_missed)
    @backlog = Backlog { ticks, before: @backlog?.before else census.progress(@farm) }
  }
}

fn save_change() {
  claim save called

  @edition.changes += 1
  save()
}

fn save() {
  @bookmark.set(none)
  visit = Visit {
    farm: @farm,
    speed: @speed,
    ended: @last_watched,
    backlog: @backlog,
    edition: @edition,
  }

  @shelf.set(Shelf { last_visit: visit })
  @last_saved = @last_watched
}

fn own_place() -> Bookmark {
  Bookmark {
    farm_number: @edition.farm_number,
    now: @farm.world.now,
    watched: @last_watched,
    backlog: @backlog,
    spare_time: @spare_time,
  }
}

// Brings this window's farm up to where the keeper last saw it, in any window.
pub fn take_up_latest() {
  // A tab that the browser put to sleep hasn't heard what other tabs saved.
  @shelf.read_again()
  @bookmark.read_again()
  if @shelf.value.last_visit is not none and @bookmark.value is some(place) {
    play_up_to(place, is_news: not is_absent())
  }
}

// Plays ticks that have been played already, in another window or before a save was taken up.
// Returns false if the place isn't a little further on in this same farm.
fn play_up_to(place: Bookmark, is_news: Bool = false) -> ignorable Bool {
  ticks = place.now - @farm.world.now
  if place.farm_number != @edition.farm_number or not (0 < ticks <= most_ticks_unsaved) {
    return false
  }

  for _ in 0..ticks {
    if is_news { tick() } else { @farm.tick() }
  }

  @unshown.ticks += F64(ticks)
  carry_on_from(place)
  true
}

fn carry_on_from(place: Bookmark) {
  @last_watched = place.watched
  @backlog = place.backlog
  @spare_time = place.spare_time
  @is_frame_shared = true
}

// Takes up what another window has saved. A save takes a moment to arrive, so it may have crossed
// with ticks or a change in this one.
fn adopt_saved_farm() {
  visit = @shelf.value.last_visit else return
  theirs = visit.edition else Edition {}
  own = own_place()
  saved = Bookmark {
    farm_number: theirs.farm_number,
    now: visit.farm.world.now,
    watched: visit.ended,
    backlog: visit.backlog,
  }

  // It mustn't undo a change, or more ticks than can be played again.
  is_same_farm = visit.edition?.farm_number == own.farm_number
  if (visit.edition is not none and theirs < @edition)
      or (is_same_farm and own.now - saved.now > most_ticks_unsaved) {
    @edition = max(@edition, theirs)
    return save_change()
  }

  // Whatever happened just before the save is still announced here.
  if is_same_farm and not is_absent() { play_up_to(saved, is_news: true) }
  replace_farm(visit.farm)
  @speed = visit.speed
  @edition = theirs
  @last_saved = visit.ended
  carry_on_from(saved)
  if is_same_farm and play_up_to(own) { @bookmark.set(own) }
}

task follow_comings_and_goings {
  take_up_latest()
  loop {
    await Window.wait_for(["visibilitychange", "pagehide"])
    @has_been_left = true

    // A tab that has been hidden since its last save has nothing new.
    has_news = @last_saved != @last_watched
    if has_news or Window.is_visible() { take_up_latest() }
    if has_news { save() }
  }
}

task report_damage {
  if @shelf.is_unreadable {
    toasts.show("Your saved farm couldn't be read, so a new queen has moved in.", kind: :warning)
  }
}
