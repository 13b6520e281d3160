import ./fixtures { at, block, ground_without }

// A ring of tunnel, which offers two ways of the same length from its top to its bottom.
fn ring() -> Ground {
  ground_without(
    block(10, 20, 16, 20) + block(10, 26, 16, 26) + block(10, 20, 10, 26) + block(16, 20, 16, 26)
  )
}

test "a route follows the tunnel" {
  expect find(ring(), Trails(), at(11, 20), at(14, 20)) == block(12, 20, 14, 20)
  expect find(ring(), Trails(), at(11, 20), at(11, 20)) == List<Cell>()
}

test "there's no route into sand, or out of a sealed cave" {
  expect find(ring(), Trails(), at(11, 20), at(13, 23)) is none
  expect find(ring(), Trails(), at(11, 20), at(11, 13)) is none
}

test "of two equal ways, ants take the one that others have worn" {
  side = each(10, 16)
  var trails = Trails()
  for _ in 0..100 {
    for cell in block(side, 20, side, 26) { trails.tread(cell) }
  }

  expect find(ring(), trails, at(13, 20), at(13, 26))?.has(at(side, 23)) == true
}

test "a trail that nobody uses fades away" {
  var trails = Trails()
  for _ in 0..500 { trails.tread(7) }
  expect trails.wear_at(7) == most_wear
  for _ in 0..200 { trails.fade() }
  expect trails.wear_at(7) == 0
}

test "a route is found to just the cells that a flood reaches" (holes: u64) {
  cave = block(10, 20, 17, 27)
  start = at(13, 23)
  var dug: List<Cell> = [start], flooded: List<Cell> = [start]
  for bit, cell in cave {
    if (holes >> bit) & 1 == 0 { dug.push(cell) }
  }

  ground = ground_without(dug)
  for _ in 0..32 {
    flooded += cave.filter(
      to => not flooded.has(to) and flooded.any(wet => ground.can_step(wet, to))
    )
  }

  trails = Trails()
  for goal in cave {
    expect (find(ground, trails, start, goal) is not none) == flooded.has(goal)
  }
}
