// How fast a farm is played, and how far it has got.
import json { Json }
import ./rules/calendar
import ./rules/census { Progress }

// The farm carries on while nobody is watching, but only for so long.
pub const most_ticks_missed = 3 * calendar.day

pub table Speed | label: Str | factor: Int {
  paused        | "Pause"    | 0
  normal        | "1×"       | 1
  brisk         | "3×"       | 3
  racing        | "10×"      | 10
}

pub Speed is Json

// How far a farm has been played, by the keeper's own clock.
pub data Playhead is Json {
  // When it was last watched.
  watched: Moment,
  backlog: Backlog? = none,
  // The part of a tick that has passed since the last whole one.
  spare_time: F64 = 0.0,
} where 0.0 <= spare_time < 1.0

// The ticks of an absence that are still to be played, and how things stood when it began.
pub data Backlog is Json { ticks: Missed, before: Progress }
pub type Missed = Int where 1 <= it <= most_ticks_missed

// Whether the whole absence comes to a day or more, and so will end with "While you were away".
pub fn Backlog.is_worth_news(self, now: Int) -> Bool { now + @ticks - @before.now >= calendar.day }
