// The farm that the page is keeping, the clock that drives it, and its place in the browser's
// storage.
import json { Json }
import storage
import widgets/toasts
import ./paint { withdraw_undo }
import ./rules/ant { Ant }
import ./rules/calendar
import ./rules/census { Progress }
import ./rules/climate { Lamp }
import ./rules/farm { Farm }
import ./rules/figures
import ./rules/grid { Cell, Column }
import ./story
import ./words

// At this rate, a day in the farm takes a minute.
const ticks_per_second = 8

// A longer gap between frames is an absence, even if the page was never hidden.
const longest_stall = 5s

// The farm carries on while nobody is watching, but only for so long.
const most_ticks_missed = 3 * calendar.day

// The time that was missed is played back this fast.
const catch_up_ticks_per_second = 400.0

const time_between_saves = 10s

pub table Speed | label: Str | factor: Int {
  paused        | "Pause"    | 0
  normal        | "1×"       | 1
  brisk         | "3×"       | 3
  racing        | "10×"      | 10
}

pub Speed is Json

data Visit is Json { farm: Farm, speed: Speed, ended: Moment, backlog: Backlog? = none }
data Shelf is Json { last_visit: Visit? = none }

// The ticks of an absence that are still to be played, and how things stood when it began.
data Backlog is Json { ticks: Missed, before: Progress }
type Missed = Int where 1 <= it <= most_ticks_missed

// Whether the whole absence comes to a day or more, and so will end with "While you were away".
fn Backlog.is_worth_news(self, now: Int) -> Bool { now + @ticks - @before.now >= calendar.day }

live shelf = storage.slot(
  "farm",
  Shelf {},
  from_text: figures.read_if_sound<Shelf>,
  on.outside_change: adopt_saved_farm(),
)

pub var farm = @shelf.value.last_visit?.farm else new_farm()
pub var speed = @shelf.value.last_visit?.speed else Speed.normal
var last_watched = @shelf.value.last_visit?.ended else Clock.now()
var last_saved = @last_watched
var backlog = @shelf.value.last_visit?.backlog

// Whether the page has been closed or hidden since it was last watched.
var has_been_left = true

// The part of a tick that has passed since the last whole one.
var spare_time = 0.0

// The missed time that a paused farm will play once it's given a speed.
pub live ticks_on_hold = if @speed == :paused { @backlog?.ticks } else { none }

fn new_farm() -> Farm { Farm(Random.below(1_000_000_000)) }

fn replace_farm(take other: Farm) {
  @farm = other
  withdraw_undo()
}

pub fn start_over() {
  note_any_absence()
  replace_farm(new_farm())
  @backlog = none
  announce.stop()
  set_speed(:normal)
}

pub fn set_speed(chosen: Speed) {
  // There may have been no frame since an absence, and it's the old speed that held during that.
  note_any_absence()
  @speed = chosen
  save()
}

pub fn scatter_seeds(around: Column) {
  claim after Farm.scatter_seeds(_) returned _ { save called }

  if @farm.scatter_seeds(around) == 0 { toasts.show("They have all the food that they can use.") }
  save()
}

pub fn drip(cell: Cell) {
  claim after Farm.drip(_) returned _ { save called }

  @farm.drip(cell)
  save()
}

pub fn paint(ant: Ant) {
  claim after Farm.paint(_) returned true { save called }

  if @farm.paint(ant.id) { save() } else { toasts.show(story.departure(ant)) }
}

// `tap` is none if it missed the glass.
pub fn shade(tap: Cell?) {
  claim after Farm.shade(_) returned true { save called }

  if tap is some(cell) and @farm.shade(cell) { return save() }
  toasts.show("Tap a chamber to shade it.")
}

pub fn move_lamp(lamp: Lamp) {
  claim after Farm.move_lamp(_) returned _ { save called }

  // Most of a drag's moves are too small to shift it.
  if lamp == @farm.world.climate.lamp { return }
  @farm.move_lamp(lamp)
  save()
}

// How many ticks a frame took, and the winged queens who took off in it.
pub data Elapsed { ticks: F64, fliers: List<Ant> }

// Lets a frame's worth of time pass.
pub fn advance(seconds: F64) -> Elapsed {
  note_any_absence()
  ticks = if @speed != :paused and @backlog is some(missed) {
    min(seconds * catch_up_ticks_per_second, F64(missed.ticks))
  } else {
    seconds * F64(ticks_per_second * @speed.factor)
  }

  @spare_time += ticks
  var fliers = List<Ant>()
  while @spare_time >= 1.0 {
    fliers += tick()
    @spare_time -= 1.0
  }

  if @last_watched - @last_saved >= time_between_saves { save() }
  Elapsed { ticks, fliers }
}

// Returns the winged queens who took off.
fn tick() -> List<Ant> {
  had_painted_ant = @farm.painted is not none
  is_summed_up = @backlog is some(missed) and missed.is_worth_news(@farm.world.now)
  tidings = @farm.tick()
  for royal in tidings.royals { announce(story.emergence(royal)) }
  if not is_summed_up {
    for flier in tidings.fliers { announce(story.departure(flier)) }
  }

  work_off_backlog(is_summed_up)
  if had_painted_ant and @farm.painted is none and @farm.past_lives[0].ant.is_worker() {
    toasts.show(story.obituary(@farm.past_lives[0]), duration: 12s)
  }

  tidings.fliers
}

// A fourth toast replaces the oldest, and eight queens may take off at once, so these take turns.
action announce(message: Text) {
  queue if running

  toasts.show(message, duration: 12s)
  await sleep(2s)
}

fn work_off_backlog(is_summed_up: Bool) {
  missed = @backlog else return
  @backlog = if missed.ticks > 1 { Backlog { ..missed, ticks: missed.ticks - 1 } } else { none }
  if @backlog is none and is_summed_up {
    toasts.show(words.news(missed.before, census.progress(@farm)), duration: 12s)
  }
}

fn note_any_absence() {
  now = Clock.now()

  // A tab that the browser put to sleep hasn't heard what other tabs saved.
  if now - @last_watched >= longest_stall { @shelf.read_again() }
  gap = now - @last_watched
  was_absent = @has_been_left or gap >= longest_stall
  @last_watched = now
  @has_been_left = false

  // The device's clock may have been set back.
  @last_saved = min(@last_saved, now)
  missed = gap.ms() * ticks_per_second / 1000
  if was_absent and missed > 0 and @speed != :paused {
    ticks = min((@backlog?.ticks else 0) + missed, most_ticks_missed)
    @backlog = Backlog { ticks, before: @backlog?.before else census.progress(@farm) }
  }
}

fn save() {
  visit = Visit { farm: @farm, speed: @speed, ended: @last_watched, backlog: @backlog }
  @shelf.set(Shelf { last_visit: visit })
  @last_saved = @last_watched
}

// Every tab keeps the same farm, so each takes up whatever another has saved.
fn adopt_saved_farm() {
  visit = @shelf.value.last_visit else return
  replace_farm(visit.farm)
  @speed = visit.speed
  @last_watched = visit.ended
  @last_saved = visit.ended
  @backlog = visit.backlog
}

// A tab that has been hidden since its last save has nothing new, and mustn't undo another's.
task save_on_leaving {
  loop {
    await Window.wait_for(["visibilitychange", "pagehide"])
    @has_been_left = true
    if @last_saved != @last_watched { save() }
  }
}

task report_damage {
  if @shelf.is_unreadable {
    toasts.show("Your saved farm couldn't be read, so a new queen has moved in.", kind: :warning)
  }
}
