import ./rules/body { Load }
import ./rules/fixtures {
  at, grown_world, larva_at, lower_room, staffed, two_room_world, upper_room, winged_queen,
  worker_on,
}
import ./rules/keeping { run_for }

expect (span(calendar.hour), span(47 * calendar.hour)) == ("1 hour", "1 day")

test name {
  1    => "Clover"
  50   => "Juniper"
  51   => "Clover the 2nd"
  100  => "Juniper the 2nd"
  101  => "Clover the 3rd"
  151  => "Clover the 4th"
  501  => "Clover the 11th"
  551  => "Clover the 12th"
  601  => "Clover the 13th"
  1001 => "Clover the 21st"
  1051 => "Clover the 22nd"
  5001 => "Clover the 101st"
  5501 => "Clover the 111th"
}

test "a nurse's activity says what she has, and which way she's taking it" {
  set_time_limit(120s)
  var world = two_room_world(), nurse = worker_on(1, :fretful_brood)
  world.brood = [larva_at(7, upper_room)]
  expect activity(nurse, world) == "Going to see to the brood"
  nurse.body.load = :young(7)
  nurse.body.head_for(lower_room, world)
  expect activity(nurse, world) == "Carrying a larva down"
  nurse.body.head_for(upper_room, world)
  expect activity(nurse, world) == "Carrying a larva up"
}

test "a worker who has no job says when she's making a round" {
  set_time_limit(120s)
  var worker = Ant(1, at(42, 30), 0)
  expect activity(worker, two_room_world()) == "Pausing"
  worker.round = [upper_room]
  expect activity(worker, two_room_world()) == "Making a round of the nest"
}

test "a worker's activity says what she's carrying, and what for" {
  (need, load, expected) = each<(Need, Load, Str)>(
    (:open_face, :grain(:apricot), "Hauling a grain of apricot sand to the mound"),
    (:loose_seed, :crumb, "Carrying a crumb to the granary"),
    (:hungry_mouth, :crumb, "Taking a crumb to whoever is hungry"),
  )
  var worker = worker_on(1, need)
  worker.body.load = load
  expect activity(worker, two_room_world()) == expected
}

test "a hungry winged queen is going to a chamber while she walks, and then waiting to be fed" {
  var world = grown_world()
  clover = winged_queen(edit world, 101, at(42, 30))
  world.now += 2 * calendar.day
  var farm = staffed(world, [clover])
  farm.tick()
  expect activity(farm.ants[1], farm.world) == "Going to a chamber to wait for a meal"
  run_for(edit farm, calendar.hour)
  expect activity(farm.ants[1], farm.world) == "Waiting to be fed"
}
