import ./climate { Lamp }
import ./fixtures { at, lower_room, two_room_world, upper_room }

const dawn = 6 * calendar.hour

test "brood complains of whatever is worst" {
  expect complaint(:larva, Conditions { warmth: 260, moisture: 65 }) is none
  expect complaint(:larva, Conditions { warmth: 259, moisture: 50 }) == Complaint.cold
  expect complaint(:larva, Conditions { warmth: 320, moisture: 35 }) == Complaint.hot
  expect complaint(:larva, Conditions { warmth: 300, moisture: 30 }) == Complaint.dry
  expect complaint(:cocoon, Conditions { warmth: 300, moisture: 50 }) == Complaint.wet
}

expect discomfort(:egg, Conditions { warmth: 280, moisture: 40 }) == 2 * 20 + 5 * 10

test "an egg under a low lamp can be laid deeper down, but not nearer the lamp" {
  var climate = Climate()
  climate.lamp = Lamp { column: 40, lowering: 10 }
  var egg = Young(1, at(40, 25))
  expect not egg.lay_down(at(40, 20), climate, dawn) and egg.bed == at(40, 25)
  expect egg.lay_down(at(40, 45), climate, dawn) and egg.bed == at(40, 45)
}

test "a place that's only just as good is refused" {
  var egg = Young(1, at(30, 25))
  expect not egg.lay_down(at(34, 25), Climate(), dawn)
}

fn grow_for(edit young: Young, hours: Int) {
  climate = Climate()
  for _ in 0..hours * calendar.hour { young.grow(climate, dawn) }
}

test "a larva stops growing until it's fed, and spins a cocoon after six meals" {
  var young = Young(1, at(32, 29))
  grow_for(edit young, 500)
  for _ in 0..6 {
    expect young.stage == :larva and young.is_starving()
    young.feed()
    expect not young.is_hungry()
    grow_for(edit young, 10)
  }

  expect young.stage == :cocoon and not young.is_ready_to_emerge()
  grow_for(edit young, 48)
  expect young.is_ready_to_emerge()
}

test "an egg in a cold dry corner hatches later" {
  var snug = Young(1, at(32, 40)), chilled = Young(2, at(83, 15))
  grow_for(edit snug, 40)
  grow_for(edit chilled, 40)
  expect snug.stage == :larva and chilled.stage == :egg
}

test "a royal is fed and grows like any other" {
  var royal = Young(1, at(32, 29), is_royal: true), ordinary = Young(1, at(32, 29))
  while not ordinary.is_ready_to_emerge() {
    if ordinary.is_starving() { ordinary.feed() }
    if royal.is_starving() { royal.feed() }
    grow_for(edit royal, 1)
    grow_for(edit ordinary, 1)
    expect royal.is_royal() and Young { ..royal, upbringing: none } == ordinary
  }
}

// A royal that has just reached a stage, and has had this much care so far.
pub fn royal_at(id: Int, bed: Cell, stage: Stage, so_far: Upbringing = Upbringing {}) -> Young {
  Young { ..Young(id, bed), stage, upbringing: so_far }
}

test "a royal isn't content while she's starving, though she is while she's only hungry" {
  // This bed suits a larva, and each meal lasts her for ten hours.
  var larva = royal_at(1, at(32, 29), :larva)
  grow_for(edit larva, 6)
  expect larva.upbringing == Upbringing { ticks: 6 * calendar.hour, content: 0 }
  larva.feed()
  grow_for(edit larva, 13)
  expect larva.upbringing == Upbringing { ticks: 19 * calendar.hour, content: 10 * calendar.hour }
}

test "while a royal is carried, the bed that she came from counts" {
  // Only the upper room suits a cocoon.
  (bed, content) = each((upper_room, 10), (lower_room, 0))
  var world = two_room_world()
  world.brood = [Young { ..royal_at(1, bed, :cocoon), is_held: true }]
  for _ in 0..10 { world.pass_time() }
  expect world.brood[0].upbringing == Upbringing { ticks: 10, content }
}

// A royal cocoon that will emerge in the next tick, wherever it lies.
pub fn ripe_royal_at(id: Int, bed: Cell, so_far: Upbringing) -> Young {
  cocoon = royal_at(id, bed, :cocoon, so_far: so_far)
  Young { ..cocoon, growth: cocoon.growth_needed() - 1 }
}
