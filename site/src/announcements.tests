import test_tabs { css, wait }
import ./rules/calendar
import ./rules/fixtures {
  at, farm_with_a_ripe_royal, farm_with_a_winged_queen, staffed, winged_queen,
}
import ./rules/grid
import ./visitor { messages, open_farm, tap }

with test_tabs

test "the page says how a royal has emerged, by name" {
  set_time_limit(120s)
  (hours, workers, message) = each(
    (105, "1 worker", "Clover the 3rd has emerged with wings."),
    (
      104,
      "2 workers",
      "Clover the 3rd was content for only 74% of her time, and has emerged as a worker.",
    ),
  )
  tab = open_farm(farm_with_a_ripe_royal(hours * calendar.hour), speed: :normal)
  expect tab.is_visible(message) and tab.texts(css(".workers h2")) == [workers]
}

test "the news counts a flight in place of announcing it, and her story is kept" {
  set_time_limit(120s)
  has_dripped = each(true, false)
  tab = open_farm(farm_with_a_winged_queen(9))
  if has_dripped { tap(tab, 43.5, 14.5) }
  tab.click("Paint")
  tap(tab, 38.5, 45.5)
  tab.click("1×")
  tab.hide()
  wait(1h)
  tab.show()
  wait(5s)
  news = "While you were away, 3 days passed. The colony raised 0 workers and dug 0 grains."
  expect tab.is_visible(if has_dripped { "{news} 1 winged queen flew." } else { news })
  expect not messages(tab).contains("Clover")
  expect tab.is_visible("Follow one life") == has_dripped
  expect tab.texts(css(".past-lives summary"))
    == if has_dripped { ["Clover the 3rd, who flew on day 33"] } else { [] }
}

test "a flight is announced if it's watched, or missed in an absence too short for any news" {
  set_time_limit(120s)
  var kept = farm_with_a_winged_queen(10)
  kept.drip(grid.door)
  expect kept.paint(101)
  tab = open_farm(kept, speed: :normal)
  if each(false, true) {
    tab.hide()
    wait(30s)
    tab.show()
  }

  wait(7s)
  expect tab.is_visible("Clover the 3rd has flown.")
  expect not messages(tab).contains("away") and not messages(tab).contains("died")
}

// Eight winged queens are at the door just before noon, in flying weather.
fn swarm() -> Farm {
  var world = farm_with_a_winged_queen(12).world
  world.now -= 1
  world.climate.drip(at(43, 13))
  queens = List.filled_by(8, i => winged_queen(edit world, 94 + i, grid.door))
  staffed(world, queens)
}

test "when eight queens fly at once, each is announced for long enough to be read" {
  set_time_limit(120s)
  tab = open_farm(swarm(), speed: :normal)
  wait(1s)
  tab.click("Pause")
  var seconds_shown = List.filled(8, 0)
  for _ in 0..20 {
    for i in 0..8 {
      seconds_shown[i] += Int(tab.is_visible("{story.name(94 + i)} has flown."))
    }

    wait(1s)
  }

  expect seconds_shown.all(seconds => seconds >= 5)
}

test "a new farm hears no more of the old one's flights" {
  set_time_limit(120s)
  tab = open_farm(swarm(), speed: :normal)
  wait(1s)
  tab.click("New farm")
  tab.click("Start over")
  wait(6s)
  expect tab.is_visible("{story.name(94)} has flown.")
  expect messages(tab).split_text("flown").list().size == 2
}
