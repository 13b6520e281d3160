// What the page tells the keeper as it happens on the farm.
import widgets/toasts
import ./rules/census { Progress }
import ./rules/farm { Farm, Life, Tidings }
import ./story
import ./words

const time_to_read = 12s

// `is_summed_up` says that "While you were away" will count the flights.
pub fn tell_of_royals(tidings: Tidings, is_summed_up: Bool) {
  for royal in tidings.royals { announce(story.emergence(royal)) }
  if is_summed_up { return }
  for flier in tidings.fliers { announce(story.departure(flier)) }
}

// This is for a painted ant who has just gone. A winged queen's flight is told of with the others.
pub fn tell_of_death(life: Life) {
  if life.ant.is_worker() { toasts.show(story.obituary(life), duration: time_to_read) }
}

pub fn sum_up_absence(before: Progress, farm: Farm) {
  toasts.show(words.news(before, census.progress(farm)), duration: time_to_read)
}

pub fn drop_those_waiting() { announce.stop() }

// A fourth toast replaces the oldest, and eight queens may take off at once, so these take turns.
action announce(message: Text) {
  queue if running

  toasts.show(message, duration: time_to_read)
  await sleep(2s)
}
