// When the farm is saved, and when a bookmark will do.
import ./keeper
import ./shelf { Bookmark, Edition, Shelf, Visit }
import ./timekeeper

const time_between_saves = 10s

pub var edition = shelf.saved.value.last_visit?.edition else Edition {}
var last_saved = shelf.first_playhead.watched

pub fn own_bookmark() -> Bookmark { Bookmark(keeper.farm, @edition, timekeeper.playhead) }

pub fn has_unsaved_time() -> Bool { @last_saved != timekeeper.playhead.watched }

// Records how far a frame has got.
pub fn keep_place(has_ticks: Bool) {
  watched = timekeeper.playhead.watched

  // The device's clock may have been set back.
  @last_saved = min(@last_saved, watched)

  // A new farm is saved at once, or a second window would start another.
  if shelf.saved.value.last_visit is none or watched - @last_saved >= time_between_saves {
    save()
  } else if has_ticks {
    shelf.bookmark.set(own_bookmark())
  }
}

pub fn save_change() {
  claim save called

  @edition.changes += 1
  save()
}

pub fn save() {
  shelf.bookmark.set(none)
  visit = Visit {
    farm: keeper.farm,
    speed: timekeeper.speed,
    ended: timekeeper.playhead.watched,
    backlog: timekeeper.playhead.backlog,
    edition: @edition,
  }

  shelf.saved.set(Shelf { last_visit: visit })
  @last_saved = timekeeper.playhead.watched
}

// Saves this window's farm as a later edition than another's, so that the other takes it up.
pub fn write_over(theirs: Edition) {
  @edition = max(@edition, theirs)
  save_change()
}

pub fn count_new_farm() { @edition = Edition { farm_number: @edition.farm_number + 1 } }

// Counts another window's save as this one's last.
pub fn carry_on_from(visit: Visit) {
  @edition = visit.edition else Edition {}
  @last_saved = visit.ended
}
