import ./fixtures { at, block, ground_without }

test "a new box has forty full rows of sand, in every color" (seed: u8) {
  var rng = random.new(seed)
  ground = Ground.poured(edit rng)
  expect Hue.all.sum(hue => ground.count(hue)) == 84 * 40
  expect Hue.all.all(hue => ground.count(hue) > 200)
  expect ground.landing(7) == at(7, 13)
}

test "a grain keeps its color when it's moved" {
  var ground = ground_without([])
  expect ground.dig(at(5, 53)) == Hue.indigo
  expect ground.dig(at(5, 53)) is none
  ground.put(at(5, 13), :indigo)
  expect ground.grains[at(5, 13)] == Hue.indigo and ground.landing(5) == at(5, 12)
}

test "an ant can't walk on air, into sand or through a crack" {
  ground = ground_without([at(5, 20), at(6, 21), at(6, 22), at(7, 22)])
  expect ground.can_step(at(5, 13), at(6, 13)) and ground.can_step(at(6, 21), at(7, 22))
  expect not ground.can_step(at(5, 13), at(5, 12))
  expect not ground.can_step(at(5, 13), at(5, 14))
  expect not ground.can_step(at(5, 20), at(6, 21))
}

test "an ant senses three cells along a tunnel, and nothing through a wall" {
  ground = ground_without(block(5, 20, 12, 20) + block(5, 22, 12, 23))
  expect ground.can_sense(at(5, 20), at(8, 20)) and ground.can_sense(at(5, 20), at(5, 21))
  expect not ground.can_sense(at(5, 20), at(9, 20))
  expect not ground.can_sense(at(8, 20), at(each(5..12), each(22, 23)))
}
