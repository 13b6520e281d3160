import json
import random
import test_tabs { BrowserTab, css, wait }
import ./playhead { Playhead, Speed }
import ./rules/calendar
import ./rules/climate { Lamp }
import ./rules/farm { Farm }
import ./rules/fixtures { at, farm_with_a_winged_queen }
import ./rules/grid { Column }
import ./rules/keeping { kept_for, run_for }
import ./shelf { Edition }
import ./visitor {
  as_saved, clock, figure, last_visit, messages, open_farm, open_window, point_at, save_of,
  small_window, store_save, stored_save, tap,
}

with test_tabs

test "a tab that slept through another's save takes it up, and doesn't write over it" {
  set_time_limit(120s)
  tab = open_farm(Farm(1), speed: :normal)
  tab.hide()
  store_save(tab, as_saved(kept_for(2), :paused), is_heard: false)
  wait(20s)
  tab.show()
  if each(true, false) { wait(1s) } else { tab.click("Pause") }
  tab.reload()
  expect clock(tab) == "Day 3, 08:00"
}

fn hours_shown(tab: BrowserTab) -> Int {
  [_, day, hour] =
    clock(tab).replace(",", "").replace(":00", "").split(' ').list() else panic("that's no date")
  24 * ((day.to_int() else panic("that's no day")) - 1) + (hour.to_int() else panic("or hour"))
}

fn workers_shown(tab: BrowserTab) -> Int {
  tab.texts(css(".workers h2"))[0].cut(' ').0.to_int() else panic("that's no count")
}

fn name_painted(tab: BrowserTab) -> Text { tab.texts(css(".portrait h2"))[0].cut(',').0 }

fn is_wet(tab: BrowserTab, x: F64, y: F64) -> Bool {
  point_at(tab, x, y)
  not tab.has_text(css(".probe"), "30% damp")
}

type InSecondWindow = pause | drip | hide | close

test "a second window takes up the farm that the first is showing, and doesn't turn it back" {
  set_time_limit(120s)
  first = open_window(screen: small_window)
  first.click(each("10×", "3×"))
  wait(8s)
  (hours, workers) = (hours_shown(first), workers_shown(first))
  second = open_window(screen: small_window)
  expect hours_shown(second) >= hours
  wait(500ms)
  latest = hours_shown(first)
  deed = each(InSecondWindow.all)
  match deed {
    :pause => second.click("Pause")
    :drip => tap(second, 70.5, 14.5)
    :hide => second.hide()
    :close => second.close()
  }

  expect hours_shown(first) >= latest
  wait(500ms)
  expect hours_shown(first) >= latest and workers_shown(first) >= workers
  if deed == :drip {
    expect is_wet(first, 70.5, 14.5) and is_wet(second, 70.5, 14.5)
  }

  expect not is_wet(first, 10.5, 14.5)
  if deed == :pause {
    stopped = clock(first)
    expect clock(second) == stopped
    first.reload()
    expect clock(first) == stopped
  }
}

test "a look at a second tab doesn't bring back a queen who has flown, or announce her again" {
  set_time_limit(120s)
  var kept = farm_with_a_winged_queen(7)
  kept.drip(at(43, 13))
  (first, second) = (open_farm(kept), open_window(screen: small_window))
  second.hide()
  first.click("10×")
  while figure(first, "Flown") == "0" { wait(250ms) }
  second.show()
  expect figure(second, "Flown") == "1"
  wait(250ms)
  second.hide()
  for _ in 0..20 {
    expect figure(first, "Flown") == "1"
    expect messages(first).split_text("has flown").list().size == 2
    wait(250ms)
  }

  expect not messages(second).contains("has flown")
}

test "painting in a window that has only just come into view paints one worker in both" {
  set_time_limit(120s)
  first = open_farm(kept_for(3), screen: small_window)
  second = open_window(screen: small_window)
  for tab in [first, second] { tab.click("Painted ant") }
  second.hide()
  first.click("10×")
  wait(6s)
  latest = hours_shown(first)
  second.show()
  second.click("Paint the youngest worker")
  expect hours_shown(first) >= latest
  wait(1s)
  expect name_painted(second) == name_painted(first) and hours_shown(first) >= latest
}

type Turn = look | reload | reopen | pause | choose_speed | sow | drip | slide_lamp

// `model` is the one farm that the windows should be keeping, as of the last use of a tool. `hours`
// has what each window's clock last showed, and `most_ticks` is all the time that there has been.
data Desk {
  windows: List<BrowserTab>,
  hours: List<Int>,
  model: Farm,
  speed: Speed = :paused,
  most_ticks: Int = 0,
}

fn Desk.watch(edit self, quarters: Int) {
  for _ in 0..quarters {
    wait(250ms)
    @most_ticks += 2 * @speed.factor
    @read_clocks()
  }
}

fn Desk.read_clocks(edit self) {
  for i, tab in @windows {
    expect hours_shown(tab) >= @hours[i]
    @hours[i] = hours_shown(tab)
  }
}

// A tool is saved at once, which tells when it was used.
fn Desk.bring_model_up_to(edit self, tab: BrowserTab) {
  run_for(edit @model, last_visit(tab).farm.world.now - @model.world.now)
}

fn Desk.choose(edit self, tab: BrowserTab, pace: Speed) {
  tab.click(pace.label)
  @speed = pace
}

fn Desk.take_turn(edit self, turn: Turn, i: Int, column: Column) {
  latest = @hours.max() else 0
  tab = copy @windows[i]
  tab.show()
  match turn {
    :look => {
      tab.hide()
      tab.show()
    }
    :reload => tab.reload()
    :reopen => {
      tab.close()
      @windows[i] = open_window(screen: small_window)
    }
    :pause => {
      @choose(tab, :paused)
      @watch(1)
      @choose(tab, :racing)
    }
    :choose_speed => @choose(tab, if column % 2 == 0 { :brisk } else { :racing })
    :sow | :drip => {
      tab.click(if turn == :sow { "Seeds" } else { "Water" })
      tap(tab, F64(column) + 0.5, 30.5)
      @bring_model_up_to(tab)
      if turn == :sow { _ = @model.scatter_seeds(column) } else { @model.drip(at(column, 30)) }
    }
    :slide_lamp => {
      tab.type("Slide the lamp", "{column}")
      @bring_model_up_to(tab)
      @model.move_lamp(Lamp { ..@model.world.climate.lamp, column })
    }
  }

  expect hours_shown(@windows[i]) >= latest
  @read_clocks()
}

test "whatever I do in three windows is done to one farm, whose clock never goes back" {
  set_time_limit(5m)
  var rng = random.new(each(1..=4))
  first = open_farm(Farm(1), screen: small_window)
  var desk = Desk {
    windows: [first, open_window(screen: small_window), open_window(screen: small_window)],
    hours: [8, 8, 8],
    model: Farm(1),
  }

  desk.choose(first, :racing)
  var turns: List<Turn> = Turn.all
  rng.shuffle(edit turns)
  for turn in turns {
    i = rng.below(3)
    desk.windows[i].hide()
    desk.windows[(i + 1) % 3].show()
    desk.watch(1 + rng.below(4))
    desk.take_turn(turn, (i + rng.below(2)) % 3, rng.below(grid.width))
  }

  for tab in desk.windows { tab.show() }
  desk.choose(copy desk.windows[0], :paused)
  desk.watch(1)
  desk.bring_model_up_to(desk.windows[0])
  expect json.encode(last_visit(desk.windows[0]).farm) == json.encode(desk.model)
  expect desk.windows.all(tab => clock(tab) == calendar.date(desk.model.world.now))
  expect 0 < desk.model.world.now - calendar.arrival <= desk.most_ticks
}

test "two windows that both show a farm keep the pace of one" {
  set_time_limit(120s)
  first = open_farm(Farm(1))
  wait(100ms)
  second = open_window(screen: small_window)
  second.set_frame_rate(7)
  (pace, reached) = each(("1×", "Day 1, 10:00"), ("10×", "Day 2, 08:00"))
  first.click(pace)
  wait(6200ms)
  second.click("Pause")
  expect clock(first) == reached and clock(second) == reached
}

test "a second window doesn't start a farm of its own, though nothing has been done in the first" {
  set_time_limit(120s)
  first = open_window(screen: small_window)
  wait(5500ms)
  expect clock(first) == "Day 1, 10:00"
    and clock(open_window(screen: small_window)) == "Day 1, 10:00"
}

test "a save that crosses with a change or a new farm in another window doesn't undo it" {
  set_time_limit(120s)
  tab = open_farm(kept_for(2))
  tab.click("Pause")
  late_save = stored_save(tab)
  is_new_farm = each(false, true)
  if is_new_farm {
    tab.click("New farm")
    tab.click("Start over")
  } else {
    tab.type("Lower the lamp", "7")
  }

  kept = json.encode(last_visit(tab).farm)
  if each(false, true) { tab.hide() }
  store_save(tab, late_save)
  expect json.encode(last_visit(tab).farm) == kept
  expect if is_new_farm { clock(tab) == "Day 1, 08:00" } else { tab.value("Lower the lamp") == "7" }
}

test "a Pause that's heard late stops every window at the latest hour that any has shown" {
  set_time_limit(120s)
  tab = open_farm(Farm(1))
  tab.click("10×")
  var late = last_visit(tab)
  late.speed = :paused
  late.edition = Edition { changes: 2 }
  wait(1s)
  shown = clock(tab)
  expect shown > "Day 1, 08:00"
  store_save(tab, save_of(late))
  expect tab.texts(css("header [aria-pressed=true]")) != ["10×"]
  other = open_window(screen: small_window)
  wait(1s)
  expect clock(tab) == shown and clock(other) == shown
}

test "a bookmark that's damaged, far ahead or for another farm is ignored" {
  set_time_limit(120s)
  tab = open_farm(Farm(1))
  start = Bookmark(Farm(1), Edition {}, Playhead { watched: Clock.now() })
  sound = json.encode(Bookmark { ..start, now: 9 * calendar.hour })
  for (part, damage) in [
    (`"now":180`, `"now":1000000000`),
    (`"now":180`, `"now":-9223372036854775807`),
    (`"farm_number":0`, `"farm_number":1`),
    (`"spare_time":0`, `"spare_time":1000000`),
    ("}", ""),
  ] {
    expect sound.contains(part)
    tab.store(:local, "bookmark", sound.replace(part, damage))
    wait(500ms)
    expect clock(tab) == "Day 1, 08:00"
  }

  tab.store(:local, "bookmark", sound)
  wait(500ms)
  expect clock(tab) == "Day 1, 09:00"
}
