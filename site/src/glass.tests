import test_tabs { BrowserTab, TestColor, css, wait }
import ./picture/lens { Lens }
import ./rules/ant { Ant }
import ./rules/brood { Stage, royal_at }
import ./rules/climate { Conditions, climate_with }
import ./rules/farm { Farm }
import ./rules/fixtures {
  at, block, carry, farm_with_a_winged_queen, larva_at, lower_room, staffed, two_room_world,
  upper_room, widen, winged_queen, worker_on, young_at,
}
import ./rules/grid { Cell }
import ./rules/keeping { kept_for }
import ./rules/world { World }
import ./visitor {
  as_saved, brightness_at, color_at, figure, is_under_film, open_farm, store_save, tap,
}

with test_tabs

fn is_white(tab: BrowserTab, x: F64, y: F64) -> Bool { color_at(tab, x, y).b > 160 }

test "brood and food are drawn where they lie, and held brood only in its nurse's jaws" {
  set_time_limit(120s)
  var world = two_room_world(), nurse = worker_on(1, :fretful_brood)
  world.queen.eggs_laid = 8
  world.brood = [larva_at(7, at(36, 20)), larva_at(8, at(39, 20))]
  nurse.body = carry(edit world, 1, at(36, 45))
  world.larder.store_crumb(at(40, 45))
  tab = open_farm(Farm.of(world, [nurse]))
  expect is_white(tab, 36.5, 21.05) and not is_white(tab, 39.5, 21.05)
  expect [37.7, 37.9, 38.1, 38.3].any(x => is_white(tab, x, 45.65))
  expect color_at(tab, 40.5, 46.1).r > 180 and color_at(tab, 39.5, 46.1).r < 100
}

test "royal brood is golden at every stage, and other brood isn't" {
  set_time_limit(120s)
  stage = each(Stage.all)
  var world = two_room_world()
  world.queen.eggs_laid = 8
  world.brood = [royal_at(7, at(36, 20), stage), young_at(8, at(39, 20), stage)]
  tab = open_farm(Farm.of(world, []))
  (royal, ordinary) = (color_at(tab, 36.55, 21.15), color_at(tab, 39.55, 21.15))
  expect royal.r > 200 and royal.g > 130 and royal.r - royal.b > 140
  expect ordinary.r > 150 and ordinary.r - ordinary.b < 90
}

fn contrast(a: TestColor, b: TestColor) -> Int {
  (a.r - b.r).abs() + (a.g - b.g).abs() + (a.b - b.b).abs()
}

test "under every lens the film shows on its chamber alone, and hides no brood or ant" {
  set_time_limit(120s)
  var world = two_room_world()
  world.queen.eggs_laid = 8
  world.brood = [royal_at(7, at(35, 20), :larva), larva_at(8, at(37, 20))]
  var farm = Farm.of(world, [Ant(1, at(40, 20), 0)])
  tab = open_farm(farm)
  chosen = each(Lens.all)
  tab.click(chosen.label)
  wait(1s)
  (bare, elsewhere) = (color_at(tab, 38.5, 19.2), color_at(tab, 38.5, 44.5))
  contents = [(35.55, 21.15), (37.5, 21.05), (40.5, 20.65)]
  before = contents.map(((x, y)) => color_at(tab, x, y))

  expect farm.shade(upper_room)
  store_save(tab, as_saved(farm, :paused))
  wait(1s)
  film = color_at(tab, 38.5, 19.2)
  is_clear = chosen is :warmth | :moisture
  expect if is_clear { film == bare } else { film.r - film.g > bare.r - bare.g + 30 }
  expect color_at(tab, 38.5, 44.5) == elsewhere
  expect color_at(tab, 38.5, 21.7).r > 220 and color_at(tab, 38.5, 21.7).g < 80
  for i, (x, y) in contents {
    seen = color_at(tab, x, y)
    if is_clear {
      expect seen == before[i]
    } else {
      expect contrast(seen, film) > 70 and contrast(seen, before[i]) < 30
    }
  }
}

test "a chamber that suits larvae has the same color under Warmth or Moisture once it's shaded" {
  set_time_limit(120s)
  var world = two_room_world()
  world.climate = climate_with(Conditions { warmth: 284, moisture: 46 }, upper_room, world.now)
  tab = open_farm(Farm.of(world, []))
  tab.click(each("Warmth", "Moisture"))
  tab.click("Shade")
  wait(1s)
  bare = color_at(tab, 38.5, 20.2)
  tap(tab, 35.5, 20.5)
  wait(1s)
  expect color_at(tab, 38.5, 21.7).r > 220 and color_at(tab, 38.5, 21.7).g < 80
  expect color_at(tab, 38.5, 20.2) == bare
}

fn colors_of(tab: BrowserTab, cells: [Cell]) -> List<TestColor> {
  cells.map(pen.center_of).map(center => color_at(tab, center.x, center.y))
}

test "under Warmth and Moisture, the film changes no color inside any chamber of a grown nest" {
  set_time_limit(5m)
  farm = kept_for(14)
  rooms = farm.world.nest.dug_chambers(farm.world.ground)
  expect rooms.size >= 4
  tab = open_farm(farm)
  tab.click(each("Warmth", "Moisture"))
  tab.click("Shade")
  wait(3s)
  insides = rooms.map(room => room.cells().filter(cell => farm.world.ground.is_open(cell)))
  bare = insides.map(cells => colors_of(tab, cells))
  for i, room in rooms {
    middle = pen.center_of(room.middle)
    tap(tab, middle.x, middle.y)

    // This takes the cursor out of the way.
    tab.hover("Shade")
    wait(500ms)
    edge = color_at(tab, middle.x, middle.y + 1.3)
    expect edge.r > 220 and edge.g < 80
    expect colors_of(tab, insides[i]) == bare[i]
  }
}

test "the film covers the whole of a chamber, before and after the diggers widen it" {
  set_time_limit(120s)
  var world = two_room_world()
  world.nest.shaded = lower_room
  is_widened = each(false, true)
  if is_widened { widen(edit world, lower_room) }
  tab = open_farm(Farm.of(world, []))
  expect world.nest.chambers[1].reach == 3 + Int(is_widened)
  for cell in world.nest.chambers[1].cells() { expect is_under_film(tab, cell) }
  expect not is_under_film(tab, at(42, 40)) and not is_under_film(tab, at(38, 19))
}

test "the mound is drawn in the colors of its grains" {
  set_time_limit(120s)
  var world = two_room_world()
  for cell in block(60, 9, 76, 13) {
    if world.ground.is_open(cell) {
      world.ground.put(cell, if cell % 84 < 68 { :coral } else { :teal })
    }
  }

  tab = open_farm(Farm.of(world, []))
  (coral, teal) = (color_at(tab, 63.5, 11.5), color_at(tab, 72.5, 11.5))
  expect coral.r > coral.b + 60 and teal.b > teal.r + 40
  expect brightness_at(tab, 80.5, 11.5) < 80
}

fn with_a_worker_at(place: Cell) -> Farm { staffed(two_room_world(), [Ant(1, place, 0)]) }

// An ant is far redder than the back of a tunnel.
fn shows_an_ant_at(tab: BrowserTab, place: Cell) -> Bool {
  center = pen.center_of(place)
  [-0.3, 0.0, 0.3].any(down => color_at(tab, center.x, center.y + down).r > 150)
}

test "in a farm that another tab has paused, a worker is drawn where she is now" {
  set_time_limit(120s)
  tab = open_farm(with_a_worker_at(lower_room))
  expect shows_an_ant_at(tab, lower_room)
  store_save(tab, as_saved(with_a_worker_at(upper_room), :paused))
  wait(2s)
  expect shows_an_ant_at(tab, upper_room) and not shows_an_ant_at(tab, lower_room)
}

test "every ant of a paused farm is drawn where she is, whatever the tab showed before" {
  set_time_limit(120s)
  tab = open_farm(each(Farm(1), kept_for(3), kept_for(3, seed: 2)))
  farm = kept_for(4)
  store_save(tab, as_saved(farm, :paused))
  wait(2s)
  for ant in farm.ants { expect shows_an_ant_at(tab, ant.body.place) }
}

// How many cells long she's drawn, as she stands on the floor of the lower room.
fn length_of(take ant: Ant, take world: World) -> F64 {
  tab = open_farm(staffed(world, [ant]))
  body = List.filled_by(25, i => 36.0 + 0.2 * F64(i)).filter(x => color_at(tab, x, 45.55).r > 130)
  (body.last() else 0.0) - (body.first() else 0.0)
}

test "a winged queen is drawn larger than a worker" {
  set_time_limit(120s)
  var world = two_room_world()
  worker = length_of(Ant(1, lower_room, 0), world)
  clover = winged_queen(edit world, 1, lower_room)
  expect worker > 1.5 and length_of(clover, world) > 1.25 * worker
}

// The height of the highest ant that's in the air above the mound.
fn height_of_flier(tab: BrowserTab) -> Int? {
  for y in -9..=6 {
    for x in 41..=62 {
      color = color_at(tab, F64(x), F64(y))
      if color.r > 170 and color.b < 90 { return 14 - y }
    }
  }

  none
}

test "she's seen to fly up and out of the picture, though the farm is paused as she takes off" {
  set_time_limit(5m)
  var farm = farm_with_a_winged_queen(11)
  farm.drip(at(43, 13))
  tab = open_farm(farm, speed: :normal)
  while figure(tab, "Flown") == "0" { wait(250ms) }
  tab.click("Pause")
  wait(1s)
  low = height_of_flier(tab) else panic("she should be in the air")
  wait(1s)
  expect height_of_flier(tab) is some(high) and high >= low + 3
  wait(3s)
  expect height_of_flier(tab) is none
}
