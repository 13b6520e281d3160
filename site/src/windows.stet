// Every window keeps the same farm, so each takes up the latest before it does anything.
import ./keeper
import ./playhead { most_ticks_missed }
import ./saving
import ./shelf { Bookmark, Visit }
import ./timekeeper

// This is more than can be played between two saves, even with an absence to catch up.
const most_ticks_unsaved = 2 * most_ticks_missed

// Brings this window's farm up to where the keeper last saw it, in any window.
pub fn take_up_latest() {
  // A tab that the browser put to sleep hasn't heard what other tabs saved.
  shelf.saved.read_again()
  adopt_any_outside_save()
  shelf.bookmark.read_again()
  if shelf.saved.value.last_visit is not none and shelf.bookmark.value is some(place) {
    play_up_to(place, is_news: not timekeeper.is_absent())
  }
}

// Returns false if the place isn't a little further on in this same farm.
fn play_up_to(place: Bookmark, is_news: Bool = false) -> ignorable Bool {
  ticks = place.now - keeper.farm.world.now
  if place.farm_number != saving.edition.farm_number or not (0 < ticks <= most_ticks_unsaved) {
    return false
  }

  timekeeper.replay(ticks, is_news)
  timekeeper.carry_on_from(place.playhead.value, timekeeper.speed)
  true
}

// A save takes a moment to arrive, so it may have crossed with ticks or a change in this window.
fn adopt_any_outside_save() {
  visit = shelf.take_outside_save() else return

  // An older release's save has no edition, so nothing tells how it stands to this farm.
  theirs = visit.edition else return take_as_it_is(visit)

  // It mustn't undo a change, or more ticks than can be played again.
  if theirs < saving.edition { return saving.write_over(theirs) }
  if theirs.farm_number != saving.edition.farm_number { return take_as_it_is(visit) }
  (own, saved) = (saving.own_bookmark(), Bookmark(visit.farm, theirs, visit.playhead()))
  if own.now - saved.now > most_ticks_unsaved { return saving.write_over(theirs) }

  // If it's ahead, whatever happened just before it is still announced here.
  if not timekeeper.is_absent() { play_up_to(saved, is_news: true) }
  take_as_it_is(visit)

  // If it's behind, it's played forward to where this window had got.
  if play_up_to(own) { shelf.bookmark.set(own) }
}

fn take_as_it_is(take visit: Visit) {
  saving.carry_on_from(visit)
  timekeeper.carry_on_from(visit.playhead(), visit.speed)
  keeper.replace_farm(take visit.farm)
}

task hear_other_windows {
  loop {
    await until shelf.has_outside_save
    adopt_any_outside_save()
  }
}

task follow_comings_and_goings {
  take_up_latest()
  loop {
    await Window.wait_for(["visibilitychange", "pagehide"])
    timekeeper.note_coming_or_going()

    // A tab that has been hidden since its last save has nothing new.
    has_news = saving.has_unsaved_time()
    if has_news or Window.is_visible() { take_up_latest() }
    if has_news { saving.save() }
  }
}
