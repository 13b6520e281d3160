import ./rules/calendar { day }
import ./rules/farm { Farm }
import ./rules/fixtures { at, larva_at, lower_room, two_room_world, upper_room }

expect mood(BroodReport { count: 3, content: 1, commonest: :dry }) == "some too dry"

test "the news counts what has happened between two moments" {
  set_time_limit(120s)
  var world = two_room_world()
  world.now += 1000
  world.queen.eggs_laid = 4
  world.brood = [larva_at(4, upper_room)]
  after = census.progress(Farm.of(world, []))
  before = Progress { now: 160, workers_raised: 2, grains_dug: after.grains_dug - 30, chambers: 1 }
  expect news(before, after)
    == "While you were away, 2 days passed. The colony raised 1 worker and dug 30 grains. It has 1 new chamber."
}

test "the news ends with the flights since then, if there were any" {
  before = Progress { now: 0, workers_raised: 0, grains_dug: 0, chambers: 1, flights: 3 }
  after = Progress { ..before, now: day, chambers: 2 }
  expect news(before, after).ends_with("It has 1 new chamber.")
  expect news(before, Progress { ..after, flights: 5 }).ends_with("chamber. 2 winged queens flew.")
}

test "the brood's mood names the complaint that most of them have" {
  set_time_limit(120s)
  var world = two_room_world()
  world.queen.eggs_laid = 3
  _ = world.ground.dig(at(32, 15))
  world.brood = [larva_at(1, at(32, 15)), larva_at(2, lower_room), larva_at(3, at(39, 45))]
  expect mood(census.brood_report(Farm.of(world, []), :larva)) == "too cold"
}
