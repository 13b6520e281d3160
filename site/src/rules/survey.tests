import ./climate { Lamp }
import ./fixtures { at, block, ground_without }

// Digs as ants do, taking only grains that can be got at.
fn dig_all_faces(edit ground: Ground, edit home: Nest) {
  while home.faces(ground).first() is some(face) {
    _ = ground.dig(face)
    home.unmark(face)
  }
}

test "every plan can be dug to its end, and leaves one door and every floor in reach" {
  var rng = random.new(each(0..6)), ground = ground_without([]), home = Nest()
  dig_all_faces(edit ground, edit home)
  for _ in 0..25 {
    crowded = rng.choice(home.floors(ground)) else panic("the first chamber has a floor")
    work = plan(ground, home, Climate(), crowded, edit rng) else continue
    expect work.cells.any(cell => distance(cell, crowded) <= digging_range)
    home.mark(work.cells)
    if work.chamber is some(chamber) { home.add(chamber) }
    dig_all_faces(edit ground, edit home)
    expect home.marked.is_empty()
  }

  expect home.chambers.size >= 6
  expect block(0, 14, 83, 14).filter(cell => ground.is_open(cell)) == [at(42, 14)]
  for chamber in home.chambers {
    expect routes.find(ground, Trails(), at(0, 13), chamber.middle) is not none
    expect ground.has_floor(chamber.middle)
  }
}

// The mean row of twenty chambers that are planned beside a long shaft.
fn mean_row(lowering: climate.Lowering) -> Int {
  var rng = random.new(3), weather = Climate(), rows = List<Int>()
  weather.lamp = Lamp { column: 20, lowering }
  ground = ground_without(block(20, 14, 20, 44))
  while rows.size < 20 {
    work = plan(ground, Nest(), weather, at(20, 32), edit rng) else continue
    if work.chamber is some(chamber) { rows.push(row(chamber.middle)) }
  }

  rows.sum() / 20
}

test "nurseries are dug deeper under a low lamp than under a high one" {
  expect mean_row(10) > mean_row(0) + 6
}
