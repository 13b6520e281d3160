import json
import ./climate { Lamp }
import ./farm { Farm }
import ./fixtures { at, kept_for, larva_at, run_for, two_room_world, worker_on }

fn mean_brood_row(farm: Farm) -> Int {
  farm.world.brood.sum(young => Int(grid.row(young.bed))) / farm.world.brood.size
}

test "within two days the brood goes down when the lamp is lowered, and up when it's raised" {
  set_time_limit(120s)
  var farm = kept_for(16, seed: each(1, 2))
  for _ in 0..2 {
    farm.move_lamp(Lamp { column: 42, lowering: 10 })
    run_for(edit farm, 2 * calendar.day)
    sheltering = mean_brood_row(farm)
    farm.move_lamp(Lamp { column: 42, lowering: 0 })
    run_for(edit farm, 2 * calendar.day)
    expect mean_brood_row(farm) <= sheltering - 8
  }
}

test "a farm that's saved and read back goes on just as it would have" {
  var farm = kept_for(5)
  var restored = json.decode<Farm>(json.encode(farm))
  run_for(edit farm, calendar.day)
  run_for(edit restored, calendar.day)
  expect json.encode(restored) == json.encode(farm)
}

test "a farm that was saved before needs could be unmet still opens" {
  var world = two_room_world()
  world.brood = [larva_at(2, at(38, 45))]
  today = json.encode(Farm.of(world, [worker_on(1, :famine)]))
  var earlier = copy today
  for field in [
    `"hungry_for":0`, `"fretful_for":0`, `"ungathered_for":0`, `"undug_for":0`, `"is_unmet":false`,
    `"duties":[]`, `"round":[]`,
  ] {
    expect earlier.contains(",{field}")
    earlier = earlier.replace(",{field}", "")
  }

  expect json.encode(json.decode<Farm>(earlier)) == today
}
