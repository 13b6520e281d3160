import ./fixtures { at }

const dawn = 6 * calendar.hour

fn lit_from(lamp_column: Column, lowering: Lowering) -> Climate {
  var climate = Climate()
  climate.lamp = Lamp { column: lamp_column, lowering }
  climate
}

fn pass_hours(edit climate: Climate, hours: Int) {
  for _ in 0..hours {
    climate.seep()
    climate.dry()
  }
}

test "the sand is warmest just under the lamp, and warmer when the lamp is lower" {
  (high, low) = (lit_from(20, 0), lit_from(20, 10))
  expect high.at(at(20, 14), dawn).warmth == 270 and low.at(at(20, 14), dawn).warmth == 490
  expect high.at(at(20, 34), dawn).warmth == 222 and high.at(at(60, 14), dawn).warmth == 220
}

test "midnight is colder than noon" {
  climate = Climate()
  expect climate.at(at(20, 14), 12 * calendar.hour).warmth - climate.at(at(20, 14), 0).warmth == 34
}

test "a drop wets the sand around it, sinks, and is gone in the end" {
  var climate = Climate()
  expect climate.moisture(at(60, 20)) == 34
  climate.drip(at(60, 20))
  expect climate.moisture(at(60, 20)) == 65 and climate.moisture(at(40, 20)) == 34
  pass_hours(edit climate, 48)
  expect climate.water[at(60, 26)] > climate.water[at(60, 14)]
  pass_hours(edit climate, 500)
  expect climate.moisture(at(60, 20)) == 34
}

test "sand dries faster under the lamp" {
  var climate = lit_from(20, 10)
  climate.drip(at(20, 20))
  climate.drip(at(63, 20))
  pass_hours(edit climate, 24)
  expect climate.moisture(at(20, 20)) < climate.moisture(at(63, 20))
}

test "no amount of water makes sand wetter than 100%" {
  var climate = Climate()
  corner = at(each(0, 83), each(0, 53))
  for _ in 0..20 { climate.drip(corner) }
  expect climate.moisture(corner) == 100
}

// A climate in which a cell is exactly like this.
pub fn climate_with(wanted: Conditions, cell: Cell, now: Int) -> Climate {
  var climate = Climate()
  climate.water[cell] = 100 * (wanted.moisture - unwatered_moisture(cell))
  for lowering in 0..=lowest_lamp {
    for x in 0..grid.width {
      climate.lamp = Lamp { column: x, lowering }
      if climate.at(cell, now) == wanted { return climate }
    }
  }

  panic("no lamp gives that warmth")
}
