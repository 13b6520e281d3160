// Care decides whether a colony has winged queens. Each test keeps eight farms for 60 days.
import ./calendar { day }
import ./farm { Farm }
import ./fixtures { look_after }

// Lets a day pass, and returns how many royals emerged in it.
fn pass_a_day(edit farm: Farm) -> Int {
  var royals = 0
  for _ in 0..day { royals += farm.tick().royals.size }
  royals
}

fn winged_queens_raised(farm: Farm) -> Int { farm.ants.count(ant => ant.is_winged()) + farm.flown }

test "a well-kept farm has at least four winged queens, and over half of its royals have wings" {
  set_time_limit(5m)
  var farm = Farm(each(1..=8)), royals = 0
  for today in 0..60 {
    look_after(edit farm, today)
    royals += pass_a_day(edit farm)
  }

  expect winged_queens_raised(farm) >= 4 and 2 * winged_queens_raised(farm) > royals
}

test "a farm that only has seeds lays royal eggs, but has no winged queen" {
  set_time_limit(5m)
  var farm = Farm(each(11..=18)), royals = 0
  for _ in 0..60 {
    _ = farm.scatter_seeds(58)
    royals += pass_a_day(edit farm)
  }

  expect royals > 0 and winged_queens_raised(farm) == 0
}
