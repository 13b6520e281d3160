// The farm's time, which passes at its speed while it's watched, and quickly after an absence.
import ./announcements
import ./keeper
import ./playhead { Backlog, Playhead, Speed, most_ticks_missed }
import ./rules/ant { Ant }
import ./rules/census
import ./saving
import ./shelf
import ./windows

// At this rate, a day in the farm takes a minute.
const ticks_per_second = 8

// A longer gap between frames is an absence, even if the page was never hidden.
const longest_stall = 5s

// The time that was missed is played back this fast.
const catch_up_ticks_per_second = 400.0

// How many ticks a frame took, and the winged queens who took off in it.
pub data Elapsed { ticks: F64 = 0.0, fliers: List<Ant> = [] }

pub var speed = shelf.saved.value.last_visit?.speed else Speed.normal
pub var playhead = shelf.first_playhead

// Whether the page has been closed or hidden since it was last watched.
var has_been_left = true

// Whether another window has played some of the time since this one's last frame.
var is_frame_shared = false

// What has passed since that frame, for the picture to show.
var unshown = Elapsed {}

// The missed time that a paused farm will play once it's given a speed.
pub live ticks_on_hold = if @speed == :paused { @playhead.backlog?.ticks } else { none }

pub fn set_speed(chosen: Speed) {
  windows.take_up_latest()

  // There may have been no frame since an absence, and it's the old speed that held during that.
  note_any_absence()
  @speed = chosen
  saving.save_change()
}

// Lets a frame's worth of time pass.
pub fn advance(frame_seconds: F64) -> Elapsed {
  windows.take_up_latest()
  unplayed = F64((Clock.now() - @playhead.watched).ms()) / 1000.0
  seconds = if @is_frame_shared { unplayed.clamp(0.0, frame_seconds) } else { frame_seconds }
  @is_frame_shared = false
  note_any_absence()
  ticks = ticks_in(seconds)
  @unshown.ticks += ticks
  var due = @playhead.spare_time + ticks
  has_ticks = due >= 1.0
  while due >= 1.0 {
    tick()
    due -= 1.0
  }

  @playhead.spare_time = due
  saving.keep_place(has_ticks)
  replace(edit @unshown, Elapsed {})
}

fn ticks_in(seconds: F64) -> F64 {
  if @speed != :paused and @playhead.backlog is some(missed) {
    min(seconds * catch_up_ticks_per_second, F64(missed.ticks))
  } else {
    seconds * F64(ticks_per_second * @speed.factor)
  }
}

// Plays a tick, and tells of what happened in it.
fn tick() {
  had_painted_ant = keeper.farm.painted is not none
  is_summed_up = @playhead.backlog is some(missed) and missed.is_worth_news(keeper.farm.world.now)
  tidings = keeper.tick()
  announcements.tell_of_royals(tidings, is_summed_up)
  work_off_backlog(is_summed_up)
  if had_painted_ant and keeper.farm.painted is none {
    announcements.tell_of_death(keeper.farm.past_lives[0])
  }

  @unshown.fliers += tidings.fliers
}

// Plays ticks that have been played already, in another window or before a save was taken up.
pub fn replay(ticks: Int, is_news: Bool) {
  for _ in 0..ticks {
    if is_news { tick() } else { keeper.tick() }
  }

  @unshown.ticks += F64(ticks)
}

// Goes on from where a save or a bookmark has got to.
pub fn carry_on_from(reached: Playhead, speed: Speed) {
  @playhead = reached
  @speed = speed
  @is_frame_shared = true
}

pub fn note_coming_or_going() { @has_been_left = true }

pub fn is_absent() -> Bool {
  @has_been_left or Clock.now() - @playhead.watched >= longest_stall
}

// Adds the time since the farm was last watched to the backlog, if that was an absence.
fn note_any_absence() {
  now = Clock.now()
  missed = (now - @playhead.watched).ms() * ticks_per_second / 1000
  if is_absent() and missed > 0 and @speed != :paused {
    earlier = @playhead.backlog
    @playhead.backlog = Backlog {
      ticks: min((earlier?.ticks else 0) + missed, most_ticks_missed),
      before: earlier?.before else census.progress(keeper.farm),
    }
  }

  @playhead.watched = now
  @has_been_left = false
}

fn work_off_backlog(is_summed_up: Bool) {
  missed = @playhead.backlog else return
  if missed.ticks > 1 {
    @playhead.backlog = Backlog { ..missed, ticks: missed.ticks - 1 }
  } else {
    @playhead.backlog = none
    if is_summed_up { announcements.sum_up_absence(missed.before, keeper.farm) }
  }
}

pub fn drop_missed_time() {
  note_any_absence()
  @playhead.backlog = none
}
