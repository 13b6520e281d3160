import ./ant
import ./body { Body }
import ./fixtures { at, larva_at, lower_room, two_room_world, upper_room }
import ./senses

fn needs_in(world: World) -> List<Encounter> {
  senses.all_needs(world, List.filled(12, upper_room))
}

fn unmet_after(edit world: World, ticks: Int) -> List<Need> {
  for _ in 0..ticks { count_waits(edit world, needs_in(world)) }
  Need.all.filter(need => needs_in(world).any(found => found.need == need and found.is_unmet))
}

// It has every need but a famine, for which its one crumb has to go.
fn needy_world() -> World {
  var world = two_room_world()
  world.brood = [larva_at(1, lower_room)]
  world.nest.mark([at(43, 30)])
  world.larder.store_crumb(at(36, 20))
  expect world.larder.add_seed(10)
  world
}

test "care is unmet after eight hours, and other work after twelve" {
  var world = needy_world()
  expect unmet_after(edit world, 8 * hour - 1) == []
  expect unmet_after(edit world, 1) == [Need.hungry_mouth, :fretful_brood]
  expect unmet_after(edit world, 4 * hour - 1) == [Need.hungry_mouth, :fretful_brood]
  expect unmet_after(edit world, 1) == Need.all.filter(need => need != :famine)
  world.larder.take_crumb(at(36, 20))
  expect unmet_after(edit world, 0) == Need.all
}

test "a need is no longer unmet once somebody has seen to it" {
  need = each(Need.all.filter(other => other != :famine))
  var world = needy_world(), worker = Body(at(42, 30))
  expect unmet_after(edit world, 12 * hour).has(need)
  errand = needs_in(world).first_where(found => found.need == need) else panic("it's there")
  while worker.carry_on(world.ground) or ant.work_on(errand, edit worker, edit world) == :underway {
    count_waits(edit world, needs_in(world))
  }

  expect not unmet_after(edit world, 1).has(need)
}

test "a crowd isn't unmet while no new work may be marked out" {
  var world = needy_world()
  world.nest.next_survey = world.now + 1
  expect not unmet_after(edit world, 12 * hour).has(:crowding)
}
