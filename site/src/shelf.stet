// What's kept in the browser's storage. Other files' vars start from this, so it has to start
// first, and can't import them.
import format { Flat }
import json { Json }
import storage
import widgets/toasts
import ./playhead { Backlog, Playhead, Speed }
import ./rules/farm { Farm }
import ./rules/figures

pub data Shelf is Json { last_visit: Visit? = none }

pub data Visit is Json {
  farm: Farm,
  speed: Speed,
  ended: Moment,
  backlog: Backlog? = none,
  // Older releases saved none.
  edition: Edition? = none,
}

// A save leaves out any part of a tick.
pub fn Visit.playhead(self) -> Playhead { Playhead { watched: @ended, backlog: @backlog } }

// Counts the times that the keeper has started over, and her changes to the farm since then.
pub data Edition is Json { farm_number: Int = 0, changes: Int = 0 }
Edition is Ordered

// A farm is too large to save at every tick, but the same ticks always make the same farm. So the
// last save and a bookmark are enough for any window to catch up.
pub data Bookmark is Json { farm_number: Int, now: Int, playhead: Flat<Playhead> }

pub fn Bookmark.new(farm: Farm, edition: Edition, playhead: Playhead) -> Bookmark {
  Bookmark { farm_number: edition.farm_number, now: farm.world.now, playhead: Flat(playhead) }
}

// Whether another window has saved a farm that this one has yet to look at.
pub var has_outside_save = false

pub live saved = storage.slot(
  "farm",
  Shelf {},
  from_text: figures.read_if_sound<Shelf>,
  on.outside_change: @has_outside_save = true,
)

// This is none until there has been a tick since the last save.
pub live bookmark = storage.slot<Bookmark?>(
  "bookmark",
  none,
  from_text: figures.read_if_sound<Bookmark?>,
  shows_notice: false,
)

// Where the page starts from.
pub var first_playhead = @saved.value.last_visit?.playhead() else Playhead { watched: Clock.now() }

// Gives each of other windows' saves just once.
pub fn take_outside_save() -> Visit? {
  if replace(edit @has_outside_save, false) { @saved.value.last_visit } else { none }
}

task report_damage {
  if @saved.is_unreadable {
    toasts.show("Your saved farm couldn't be read, so a new queen has moved in.", kind: :warning)
  }
}
