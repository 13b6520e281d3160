import random { Rng }
import ../words
import ./ant { Ant }
import ./climate { Climate, Lamp, Lowering }
import ./fixtures {
  at, carry, farm_with, larva_at, lower_room, staffed, two_room_world, upper_floor, upper_room,
  winged_queen, worker_on, young_at,
}

test "the advice follows a colony from founding, through hunger, to plenty" {
  set_time_limit(120s)
  var world = two_room_world()
  expect situation(Farm.of(world, [])) == :queen_digging
  world.queen.eggs_laid = 1
  world.brood = [larva_at(1, lower_room)]
  expect situation(Farm.of(world, [])) == :first_brood
  world.queen.eggs_laid = 2
  expect situation(Farm.of(world, [])) == :out_of_food
  expect world.larder.add_seed(3) and situation(Farm.of(world, [])) == :seeds_waiting
  world.larder.store_crumb(upper_room)
  expect situation(Farm.of(world, [])) == :waiting_to_be_fed
  world.brood[0].feed()
  expect situation(Farm.of(world, [])) == :uneasy(:larva, :cold)
  _ = world.ground.dig(at(32, 29))
  world.brood = [larva_at(1, at(32, 29))]
  world.brood[0].feed()
  world.climate.lamp.lowering = 3
  expect situation(Farm.of(world, [])) == :thriving
}

test "a queen who has waited a day displaces no advice but that all is well" {
  var world = two_room_world()
  _ = world.ground.dig(at(32, 29))
  world.queen.meals = each(0, 1)
  world.queen.eggs_laid = each(2, 9)
  world.climate.lamp.lowering = each(0, 3)
  world.brood = [larva_at(1, at(32, 29)), larva_at(2, at(32, 29))]
  for larva in 0..each(0..=2) { world.brood[larva].feed() }
  if each(false, true) { expect world.larder.add_seed(3) }
  if each(false, true) { world.larder.store_crumb(upper_room) }
  world.queen.hungry_for = day - 1
  earlier = situation(Farm.of(world, []))
  world.queen.hungry_for = day
  instead: Situation = if world.larder.stored() > 0 {
    :queen_waiting
  } else {
    :queen_waiting_for_seeds
  }

  expect situation(Farm.of(world, [])) == if earlier == :thriving { instead } else { earlier }
}

test "a fed winged queen at a dry or cool door displaces no advice but that all is well" {
  var world = two_room_world()
  _ = world.ground.dig(at(32, 29))
  world.queen.eggs_laid = 9
  world.queen.hungry_for = each(0, day)
  world.brood = [larva_at(1, at(32, 29))]
  if each(false, true) { world.brood[0].feed() }
  if each(false, true) { world.larder.store_crumb(upper_room) }
  (is_cool, is_dry, is_hungry) = (each(false, true), each(false, true), each(false, true))
  world.climate.lamp = Lamp { column: if is_cool { 0 } else { 32 }, lowering: 3 }
  if is_cool and each(false, true) { world.brood.clear() }
  if not is_dry { world.climate.drip(at(43, 13)) }
  earlier = situation(Farm.of(world, []))
  clover = winged_queen(edit world, 9, lower_room)
  if is_hungry { world.winged_queen(9).last_meal -= 2 * day }
  is_ready = earlier == :thriving and not is_hungry and (is_cool or is_dry)
  expect situation(staffed(world, [clover])) == if is_ready { :ready_to_fly } else { earlier }
}

test "cocoons are said to be too hot, until two of them are being carried" {
  (carried, expected) = each(
    (0, "The cocoons are too hot. Raise the lamp, or slide it away from them."),
    (1, "The cocoons are too hot. Raise the lamp, or slide it away from them."),
    (2, "The nurses are carrying brood to beds that suit it better."),
  )
  var weather = Climate()
  weather.lamp.lowering = 7
  cocoons = List.filled_by(3, i => young_at(i + 1, at(36 + i, upper_floor), :cocoon))
  var world = farm_with(cocoons, weather).world
  nurses = List.filled_by(carried, i => {
    Ant { ..worker_on(10 + i, :fretful_brood), body: carry(edit world, i, at(42, 30)) }
  })

  expect words.advice(situation(staffed(world, nurses)), weather.lamp) == expected
}

// A few of one stage lie at any depth, and some may have been watered. The lamp is often as far up
// or down as it goes.
fn any_nursery(stage: Stage, edit rng: Rng) -> Farm {
  var weather = Climate()
  weather.lamp = Lamp { column: rng.between(20, 60), lowering: rng.between(-3, 13).clamp(0, 10) }
  deepest = rng.between(14, 50)
  nursery = List.filled_by(rng.between(1, 5), i => {
    young_at(i + 1, at(rng.between(25, 55), rng.between(max(deepest - 12, 14), deepest)), stage)
  })

  for young in nursery {
    for _ in 0..rng.below(3) { weather.drip(young.bed) }
  }

  farm_with(nursery, weather)
}

// Whether most of the brood that's too wet would be dry enough, had the sand never been watered.
fn would_drying_help(farm: Farm) -> Bool {
  (world, unwatered) = (farm.world, Climate())
  wet = world.brood.filter(young => {
    brood.complaint(young.stage, world.climate.at(young.bed, world.now)) == :wet
  })

  2 * wet.count(young => unwatered.moisture(young.bed) <= young.stage.dampest) > wet.size
}

test "a remedy is advised just when the keeper can carry it out" {
  set_time_limit(120s)
  var rng = random.new(1), advised = Set<Text>()
  for scene in 0..900 {
    farm = any_nursery(Stage.all[scene % 3], edit rng)
    lamp = farm.world.climate.lamp
    said = words.advice(situation(farm), lamp)
    (is_cold, is_hot) = (said.contains("too cold"), said.contains("too hot"))
    expect said.contains("Lower") == (is_cold and Lowering.of(lamp.lowering + 1) is not none)
    expect said.contains("Raise") == (is_hot and Lowering.of(lamp.lowering - 1) is not none)
    if said.contains("Let the sand dry") { expect would_drying_help(farm) }
    if said.contains("too deep") { expect not would_drying_help(farm) }
    advised.add(said)
  }

  remedies = ["Lower", "Raise", "lamp toward", "lamp away", "Let the sand dry", "too deep"]
  expect remedies.filter(remedy => not advised.any(said => said.contains(remedy))).is_empty()
}
