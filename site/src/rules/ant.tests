import ./climate { Lamp }
import ./farm { Farm }
import ./fixtures { at, kept_for, larva_at, run_for, two_room_world, worker_on }

fn mean_brood_row(farm: Farm) -> Int {
  farm.world.brood.sum(young => Int(grid.row(young.bed))) / farm.world.brood.size
}

test "within two days the brood goes down when the lamp is lowered, and up when it's raised" {
  set_time_limit(120s)
  var farm = kept_for(16, seed: each(1, 2))
  for _ in 0..2 {
    farm.move_lamp(Lamp { column: 42, lowering: 10 })
    run_for(edit farm, 2 * calendar.day)
    sheltering = mean_brood_row(farm)
    farm.move_lamp(Lamp { column: 42, lowering: 0 })
    run_for(edit farm, 2 * calendar.day)
    expect mean_brood_row(farm) <= sheltering - 8
  }
}
