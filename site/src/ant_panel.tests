import test_tabs { css, wait }
import ./rules/farm { Farm }
import ./rules/fixtures {
  at, farm_with_a_winged_queen, lower_room, staffed, two_room_world, upper_room, worker_on,
}
import ./rules/keeping { kept_for, look_after, run_for }
import ./rules/mind { Encounter }
import ./visitor { as_saved, color_at, figure, messages, open_farm, store_save, tap }

with test_tabs

// Clover is in the shaft with some work behind her, and Hazel is in the lower room.
fn two_sisters() -> Farm {
  var world = two_room_world(), clover = worker_on(1, :loose_seed)
  world.now = 3 * calendar.day + 5 * calendar.hour
  for day in [1, 3] {
    clover.diary.record(:served_a_meal, :hungry_mouth, day * calendar.day)
  }

  clover.diary.record(:dug_a_grain, :crowding, 3 * calendar.day + 50)
  staffed(world, [clover, Ant(2, lower_room, 3 * calendar.day)])
}

test "tapping a worker paints her, and shows her life so far" {
  set_time_limit(120s)
  tab = open_farm(two_sisters())
  tab.click("Paint")
  tap(tab, 44.0, 31.0)
  expect tab.texts(css(".portrait h2")) == ["Clover, 3 days old"]
  expect tab.texts(css(".activity")) == ["Heading for a seed that she saw"]
  expect tab.texts(css(".memories li")) == ["a seed outside"]
  meter = tab.bounding_boxes(css(".memories span"))
  expect meter[1].width == meter[0].width
  expect tab.texts(css(".figures div")) == [
    "Grains hauled 1",
    "Crumbs brought in 0",
    "Meals served 2",
    "Brood carried 0",
    "Brood licked 0",
  ]
  expect tab.texts(css(".journal li")) == [
    "Day 4 Met a crowded chamber, and went digging.",
    "Day 2 Met a hungry mouth, and went nursing.",
    "Day 1 Left her cocoon.",
  ]

  // She idled for one day, and nursed for two.
  idling = tab.bounding_box(css(".career .job-idle:first-child")).width
  expect idling > 10.0
    and (tab.bounding_box(css(".career .job-nursing")).width - 2.0 * idling).abs() < 1.0
}

test "foraging that found no food is in her story and her ribbon, and is kept when she dies" {
  set_time_limit(120s)

  // At 10×, she's painted after ten seconds and watched for a minute.
  var farm = Farm(1)
  run_for(edit farm, 800)
  expect farm.paint(farm.youngest_worker()?.id else panic("the first workers have hatched"))
  run_for(edit farm, 10 * calendar.day)
  has_died = each(false, true)
  while has_died and farm.painted is not none { farm.tick() }

  tab = open_farm(farm)
  tab.click("Painted ant")
  if has_died { tab.click(css(".past-lives summary")) }
  expect tab.has_text(css(".journal"), "Met a starving mouth, and went foraging.")
  expect figure(tab, "Crumbs brought in") == "0"
  ribbon = tab.bounding_box(css(".career"))
  expect tab.bounding_boxes(css(".career .job-foraging")).sum(box => box.width)
    > ribbon.width / 10.0
}

test "an unmet need shows in full among those that she has met, and doesn't fade" {
  set_time_limit(120s)
  var clover = Ant(1, at(42, 30), 0)
  clover.mind.meet(Encounter { need: :hungry_mouth, place: lower_room, is_unmet: true })
  for _ in 0..24 { clover.mind.fade() }
  for _ in 0..20 {
    clover.mind.meet(Encounter { need: :loose_seed, place: at(50, 13) })
  }

  tab = open_farm(staffed(two_room_world(), [clover]))
  tab.click("Paint")
  tap(tab, 44.0, 31.0)
  expect tab.texts(css(".memories li")) == ["a hungry mouth", "a seed outside"]
  widths = tab.bounding_boxes(css(".memories span")).map(box => box.width)
  expect widths.map(width => (width / widths[0]).to_fixed(2)) == ["1.00", "1.00", "1.00", "0.25"]
}

fn needs_listed_for(worker: Ant) -> List<Text> {
  var farm = staffed(two_room_world(), [worker])
  expect farm.paint(worker.id)
  tab = open_farm(farm)
  tab.click("Painted ant")
  tab.texts(css(".memories li"))
}

test "a worker who has put off a need isn't said to have met none" {
  set_time_limit(120s)
  var clover = Ant(1, at(42, 30), 0)
  clover.mind.meet(Encounter { need: :hungry_mouth, place: lower_room, is_unmet: true })
  clover.mind.choose_errand(:young)
  clover.mind.put_off_errand()
  expect needs_listed_for(clover) == ["a hungry mouth"]
}

test "her panel lists a need just while she has it in mind, and otherwise says that there's none" {
  set_time_limit(120s)
  var clover = Ant(1, at(42, 30), 0)
  met = Encounter { need: :hungry_mouth, place: lower_room, is_unmet: each(false, true) }
  clover.mind.meet(met)
  if each(false, true) { clover.mind.choose_errand(:young) }
  for _ in 0..each(0, 24) { clover.mind.fade() }
  expected = if clover.mind.knows(met) { "a hungry mouth" } else { "None lately" }
  expect needs_listed_for(clover) == [expected]
}

test "the paint shows on her back, and is still there on the next visit" {
  set_time_limit(120s)
  tab = open_farm(two_sisters())
  along_her_back = List.filled_by(8, i => 37.3 + 0.15 * F64(i))
  expect not along_her_back.any(x => color_at(tab, x, 45.65).b > 200)
  tab.click("Painted ant")
  tab.click("Paint the youngest worker")
  tab.reload()
  wait(1s)
  expect along_her_back.any(x => color_at(tab, x, 45.65).b > 200)
  tab.click("Painted ant")
  expect tab.texts(css(".portrait h2")) == ["Hazel, 5 hours old"]
}

test "a miss leaves the paint where it is, and painting another ant can be undone" {
  set_time_limit(120s)
  tab = open_farm(two_sisters())
  tab.click("Paint")
  for _ in 0..2 { tap(tab, 42.5, 30.5) }
  tap(tab, 10.0, 30.0)
  expect messages(tab).contains("found no worker") and not tab.is_visible("Undo")
  tap(tab, 38.5, 45.5)
  expect tab.is_visible("The paint has moved from Clover to Hazel.")
  tab.click("Undo")
  expect tab.texts(css(".portrait h2")) == ["Clover, 3 days old"]
}

test "a worker whose name has come round again has her number wherever she's named" {
  set_time_limit(120s)
  var world = two_room_world()
  world.now = 20 * calendar.day
  sisters = [Ant(1, at(42, 30), world.now), Ant(51, lower_room, 0)]
  tab = open_farm(staffed(world, sisters))
  tab.click("Paint")
  tap(tab, 42.5, 30.5)
  tap(tab, 38.5, 45.5)
  expect tab.is_visible("The paint has moved from Clover to Clover the 2nd.")
  expect tab.texts(css(".portrait h2")) == ["Clover the 2nd, 20 days old"]
  tab.click("1×")
  wait(500ms)
  expect tab.is_visible("Clover the 2nd has died of old age, after 20 days.")
  tab.reload()
  tab.click("Painted ant")
  expect tab.texts(css(".past-lives summary")) == ["Clover the 2nd, who lived 20 days"]
}

test "a dab can't be undone once its farm has been replaced, here or by another tab" {
  set_time_limit(120s)
  tab = open_farm(two_sisters())
  tab.click("Paint")
  tap(tab, 42.5, 30.5)
  tap(tab, 38.5, 45.5)
  expect tab.is_visible("Undo")
  var repainted = two_sisters()
  expect repainted.paint(1)
  if each<Farm?>(repainted, Farm(2), none) is some(saved) {
    store_save(tab, as_saved(saved, :paused))
  } else {
    tab.click("New farm")
    tab.click("Start over")
  }

  wait(1s)
  expect not tab.is_visible("Undo")
}

test "the queen can't be painted" {
  set_time_limit(120s)
  tab = open_farm(Farm(1))
  tab.click("Paint")
  tap(tab, 42.5, 13.5)
  tab.click("Painted ant")
  expect tab.is_visible("There are no workers to paint yet.")
    and tab.is_visible("No workers have hatched yet.")
}

test "when she dies the page says so, and her story can still be read" {
  set_time_limit(120s)
  var world = two_room_world()
  world.now = 18 * calendar.day
  var farm = staffed(world, [Ant(1, lower_room, 0)])
  expect farm.paint(1)
  tab = open_farm(farm, speed: :normal)
  expect tab.is_visible("Clover has died of old age, after 18 days.")
  tab.click("Painted ant")
  tab.click("Clover, who lived 18 days")
  expect tab.texts(css(".journal li")) == ["Day 1 Left her cocoon."]
}

test "of thirteen painted workers who have died, the last twelve are remembered, latest first" {
  set_time_limit(5m)
  var farm = kept_for(25, care: look_after), names = List<Text>()
  for _ in 0..13 {
    oldest = farm.ants.first_where(ant => ant.is_worker())?.id else panic("there are always some")
    expect farm.paint(oldest)
    names.push(story.name(oldest))
    while farm.painted is not none { farm.tick() }
  }

  tab = open_farm(farm)
  tab.click("Painted ant")
  listed = tab.texts(css(".past-lives summary"))
  expect listed.map(line => "{line.cut(',').0}") == names[1..].reversed()
  expect listed.first() == "Vetch, who lived 19 days"
  expect listed.last() == "Saffron, who lived 19 days"
}

test "a winged queen can be painted, and her panel follows her until she has flown" {
  set_time_limit(120s)
  var farm = farm_with_a_winged_queen(10)
  farm.drip(at(43, 13))
  tab = open_farm(farm)
  tab.click("Paint")
  tap(tab, 38.5, 45.5)
  emerged = "Day 33 Left her cocoon with wings, having been content for 80% of her time."
  expect tab.texts(css(".portrait h2")) == ["Clover the 3rd, 0 hours old"]
  expect tab.texts(css(".journal li")) == [emerged] and tab.count(css(".memories")) == 0
  tab.click("1×")
  wait(250ms)
  var doings = List<Text>()
  while tab.texts(css(".activity")) is [doing] {
    if doings.last() != doing { doings.push(doing) }
    wait(250ms)
  }

  expect doings == [
    "Walking up to the door",
    "Waiting at the door for flying weather",
    "Climbing the mound to take off",
  ]
  tab.click("Clover the 3rd, who flew on day 33")
  expect tab.texts(css(".journal li")) == ["Day 33 Climbed the mound, and flew.", emerged]
}

test "the paint can't go back to a winged queen who has flown, and she isn't said to have died" {
  set_time_limit(120s)
  start = farm_with_a_winged_queen(12)
  var farm = staffed(start.world, [start.ants[1], Ant(99, upper_room, start.world.now)])
  farm.drip(at(43, 13))
  expect farm.paint(101)
  tab = open_farm(farm)
  tab.click("Paint")
  tap(tab, 38.5, 20.5)
  tab.click("1×")
  wait(6s)
  tab.click("Undo")
  said = messages(tab)
  expect said.contains("Clover the 3rd has flown.") and not said.contains("died")
  expect tab.has_text(css(".portrait h2"), "Daisy the 2nd")
}
