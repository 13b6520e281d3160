// Care decides whether a colony has winged queens. Each test keeps eight farms for 60 days.
import ./calendar { day }
import ./farm { Farm }
import ./keeping { give_a_pinch, look_after, tick_with }

// Returns how many royals emerged in that time.
fn keep_for_60_days(edit farm: Farm, care: fn(edit Farm)) -> Int {
  var royals = 0
  for _ in 0..60 * day { royals += tick_with(edit farm, care).royals.size }
  royals
}

fn winged_queens_raised(farm: Farm) -> Int { farm.ants.count(ant => ant.is_winged()) + farm.flown }

test "a well-kept farm has at least four winged queens, and over half of its royals have wings" {
  set_time_limit(5m)
  var farm = Farm(each(1..=8))
  royals = keep_for_60_days(edit farm, look_after)
  expect winged_queens_raised(farm) >= 4 and 2 * winged_queens_raised(farm) > royals
}

test "a farm that only has seeds lays royal eggs, but has no winged queen" {
  set_time_limit(5m)
  var farm = Farm(each(11..=18))
  royals = keep_for_60_days(edit farm, give_a_pinch)
  expect royals > 0 and winged_queens_raised(farm) == 0
}
