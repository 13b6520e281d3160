import ./climate { Lamp }
import ./farm { Farm }
import ./fixtures { at, larva_at, lower_room, two_room_world }
import ./keeping { kept_for, run_for }

fn mean_brood_row(farm: Farm) -> Int {
  farm.world.brood.sum(young => Int(grid.row(young.bed))) / farm.world.brood.size
}

test "within two days the brood goes down when the lamp is lowered, and up when it's raised" {
  set_time_limit(120s)
  var farm = kept_for(16, seed: each(1, 2))
  for _ in 0..2 {
    farm.move_lamp(Lamp { column: 42, lowering: 10 })
    run_for(edit farm, 2 * calendar.day)
    sheltering = mean_brood_row(farm)
    farm.move_lamp(Lamp { column: 42, lowering: 0 })
    run_for(edit farm, 2 * calendar.day)
    expect mean_brood_row(farm) <= sheltering - 8
  }
}

test "a worker hesitates in about one turn of eight" (seed: u16) {
  var rng = random.new(seed)
  expect 800 < List.filled_by(8000, _ => hesitates(edit rng)).count(it => it) < 1200
}

test "an old worker who finds the granary bare tries again, though she meets the larva no more" {
  var world = two_room_world(), worker = Ant(1, at(42, 30), 0)
  world.now = 12 * calendar.day
  world.queen.eggs_laid = 2
  world.brood = [larva_at(2, lower_room)]
  for _ in 0..8 * calendar.hour { world.brood[0].wait_for_care(false) }
  worker.mind.meet(Encounter { need: :hungry_mouth, place: lower_room, is_unmet: true })
  while worker.mind.duties[0].hours_off <= 0 { worker.take_turn(edit world, []) }

  world.larder.store_crumb(at(36, 20))
  put_off = world.now
  while worker.mind.errand is none {
    expect world.now - put_off < 4 * calendar.hour
    world.now += 1
    worker.take_turn(edit world, [])
  }

  expect worker.mind.job() == mind.Job.nursing and world.now - put_off >= 3 * calendar.hour
}
