import ./digging
import ./fixtures { run_for }

fn hollow_size(farm: Farm) -> Int {
  farm.world.ground.grains[grid.surface_row * grid.width..].count(grain => grain is none)
}

test "in a day the queen digs her first chamber, and heaps its sand by the door" {
  var farm = Farm(each(1, 2, 3))
  run_for(edit farm, calendar.day)
  expect farm.world.nest.marked.is_empty()
  expect hollow_size(farm) == 15 and digging.mound_size(farm.world.ground) == 15
}
