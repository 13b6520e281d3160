// A nurse carries fretful brood to a bed that suits it better, or licks it if there isn't one.
import ./body { Body }
import ./brood { Young, has_distinct_ids, holds_only, is_fairly_handled, leads_somewhere_better }
import ./calendar { hour }
import ./grid { Cell, distance }
import ./mind { Encounter }
import ./routes
import ./work { Outcome, underway_if }
import ./world { World }

// It isn't worth disturbing brood for less relief than this, unless that makes it content.
const least_relief = 12

const quiet_after_licking = 3 * hour

// Even contented brood wants licking in the end, but it waits this much longer.
const contented_patience = 3 * hour

pub fn is_fretful(young: Young, world: World) -> Bool {
  patience = if unease(young, young.bed, world) == 0 { contented_patience } else { 0 }
  not young.is_held and world.now >= young.quiet_until + patience
}

pub fn take_turn(edit nurse: Body, edit world: World, errand: Encounter) -> Outcome {
  proved require has_distinct_ids(world.brood) and holds_only(nurse, world.brood)
  claim identical(world, World { ..old world, brood: world.brood })
  claim nurse.grain() == old nurse.grain() and nurse.place == old nurse.place

  // She lifts brood only where she stands, with an open way to somewhere better, and lays it only
  // in its own bed or in one that suits it better.
  claim world.brood.size == old world.brood.size
  claim every i, before in old world.brood {
    is_fairly_handled(before, world.brood[i], old nurse, nurse, old world)
  }

  claim holds_only(nurse, world.brood)

  // With empty jaws, she sets off only for the brood that she met.
  claim if nurse.load == :nothing and nurse.new_goal(old nurse) is some(goal) {
    goal == errand.place
  }

  match nurse.load {
    :nothing => attend(edit nurse, edit world, errand.place)
    :young(id) => deliver(edit nurse, edit world, id)
    else => panic("her load always goes with her errand")
  }
}

fn attend(edit nurse: Body, edit world: World, bed: Cell) -> Outcome {
  proved require nurse.load == :nothing

  fretting = world.brood.find_where(young => young.bed == bed and is_fretful(young, world))
    else return :nothing_to_do
  if nurse.place != bed { return underway_if(nurse.head_for(bed, world)) }
  route = way_to_better_bed(world.brood[fretting], bed, world) else {
    world.brood[fretting].quiet_until = world.now + quiet_after_licking
    nurse.wait(2 * hour)
    return :done(:licked_brood)
  }

  nurse.follow(route)
  brood.pick_up(edit nurse, edit world, fretting)
  :underway
}

// While she walked, the bed may have filled up or the lamp may have moved. Then she looks for
// another, and failing that she goes back to the old one, which has been kept free.
fn deliver(edit nurse: Body, edit world: World, id: Int) -> Outcome {
  proved require nurse.load == :young(id) and world.brood.any(young => young.id == id)

  held = world.brood.find_where(young => young.id == id) else panic("held brood can't emerge")
  (here, old_bed) = (nurse.place, world.brood[held].bed)
  has_room = here == old_bed or world.free_beds().has(here)
  if has_room and brood.put_down(edit nurse, edit world, held) {
    nurse.wait(4)
    return if here == old_bed { :nothing_to_do } else { :done(:moved_brood) }
  }

  if way_to_better_bed(world.brood[held], here, world) is some(route) {
    nurse.follow(route)
  } else {
    nurse.head_for(old_bed, world)
  }

  :underway
}

// The way to the best free bed that she can reach.
fn way_to_better_bed(young: Young, from: Cell, world: World) -> List<Cell>? {
  claim if result is some(way) { leads_somewhere_better(young, from, way, world) }
  claim if result is some(way) { will_do(way.last() else from, young, from, world) }

  // She passes over a bed that would do only for one in the shade, or for one that's as good where
  // the film doesn't decide between them.
  claim every bed in world.free_beds() {
    if will_do(bed, young, from, world) {
      result is some(way) and comes_first(way.last() else from, bed, young, from, world)
    }
  }

  beds = world.free_beds().sorted_by(bed => rank(bed, young, from, world))
  prove every j in 0..beds.size, i in 0..=j {
    rank(beds[i], young, from, world) <= rank(beds[j], young, from, world)
  }

  at_present = unease(young, young.bed, world)
  for tried, bed in beds {
    // None that ranks higher would do, so the first that does is the best.
    invariant every i in 0..tried { not will_do(beds[i], young, from, world) }

    relief = at_present - unease(young, bed, world)
    if relief <= 0 or relief < min(least_relief, at_present) { continue }
    if routes.find(world.ground, world.trails, from, bed) is some(route) {
      prove every i in tried..beds.size { comes_first(bed, beds[i], young, from, world) }
      return route
    }
  }

  none
}

// Beds under the film come first, and a long walk counts a little against a bed.
fn rank(bed: Cell, young: Young, from: Cell, world: World) -> (Bool, Int) {
  (not world.nest.is_shaded(bed), 2 * unease(young, bed, world) + distance(from, bed))
}

// It's free, it's worth the move, and she finds a way there. The film has no say in that.
spec fn will_do(bed: Cell, young: Young, from: Cell, world: World) -> Bool {
  (before, after) = (unease(young, young.bed, world), unease(young, bed, world))
  world.free_beds().has(bed)
    and after < before
    and (after == 0 or before - after >= 12)
    and routes.find(world.ground, world.trails, from, bed) is not none
}

spec fn comes_first(bed: Cell, other: Cell, young: Young, from: Cell, world: World) -> Bool {
  if world.nest.is_shaded(bed) != world.nest.is_shaded(other) { return world.nest.is_shaded(bed) }
  2 * unease(young, bed, world) + distance(from, bed)
    <= 2 * unease(young, other, world) + distance(from, other)
}

fn unease(young: Young, bed: Cell, world: World) -> Int {
  young.discomfort_at(bed, world.climate, world.now)
}
