import ./keeping { keep, kept_for, run_for }
import ./mind { Job }

test "in a day the queen digs her first chamber, and heaps its sand by the door" {
  var farm = Farm(each(1, 2, 3))
  while farm.world.ground.mound_size() < 15 { farm.tick() }
  expect farm.world.now < calendar.arrival + calendar.day
  expect farm.worker_count() == 0 and farm.world.nest.marked.is_empty()
  expect farm.world.ground.hollow_size() == 15 and farm.world.ground.mound_size() == 15
}

test "the first workers find the queen's chamber crowded, and dig more room" {
  var farm = Farm(each(1, 2, 3))
  run_for(edit farm, 4 * calendar.day)
  expect farm.worker_count() == 5 and farm.world.ground.hollow_size() > 20
}

test "a colony that's never fed lives on, as the queen replaces her first workers" {
  var farm = Farm(4)
  run_for(edit farm, 25 * calendar.day)

  // The sixth and seventh eggs came from the two meals that she arrived with, and are still larvae.
  expect farm.ants.map(ant => ant.id).sorted() == [0, 8, 9, 10, 11, 12]
}

test "the box takes fifteen pinches of seeds, even at its edges or over the door, and no more" {
  var farm = Farm(1)
  column = each(0, 42, 83)
  for _ in 0..15 { expect farm.scatter_seeds(column) == 8 }
  expect farm.scatter_seeds(column) == 0
  expect farm.world.larder.seeds.all(seed => seed.column != 42)
}

test "a pinch of seeds lands near where it's dropped" {
  var farm = Farm(1)
  column = each(0, 42, 83)
  expect farm.scatter_seeds(column) == 8
  expect farm.world.larder.seeds.all(seed => (seed.column - column).abs() <= 7)
}

test "a colony that's fed grows" { expect kept_for(8, seed: each(1, 2)).worker_count() >= 12 }

test "a painted worker begins as a nurse, ends as a forager, and is remembered" {
  set_time_limit(120s)
  var farm = kept_for(8)
  id = farm.youngest_worker()?.id else panic("a fed colony has workers")
  expect not farm.paint(queen_id) and farm.paint(id)
  keep(edit farm, 21, kept => _ = kept.scatter_seeds(30))
  expect farm.painted is none and not farm.paint(id)
  expect farm.past_lives.map(life => life.ant.id) == [id]
  jobs = farm.past_lives[0].ant.diary.stints.map(stint => stint.need.job)
  expect jobs.first() == Job.nursing and jobs.has(:digging) and jobs.last() == Job.foraging
}
