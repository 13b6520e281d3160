import test_tabs { css, wait }
import ./rules/brood { royal_at }
import ./rules/calendar
import ./rules/fixtures { farm_with_a_winged_queen, staffed, upper_room }
import ./rules/keeping { kept_for }
import ./rules/saves { numeric_fields }
import ./visitor { as_saved, clock, open_farm, open_window, store_save, stored_save }

with test_tabs

// The names in the object at this path, in the order that they're written.
fn names_at(text: Str, path: [Str]) -> List<Text> {
  var part = json.Tree.read_json(text) else panic("that isn't JSON")
  for name in path { part = part.get(name) else panic("there's no {name}") }
  :object(fields) = part else panic("that's no object")
  fields.names
}

test "saves and bookmarks are written in the form that every release reads" {
  set_time_limit(120s)
  tab = open_farm(Farm(1), speed: :normal)
  tab.hide()
  wait(10m)
  tab.show()
  tab.click("3×")
  wait(250ms)
  (save, mark) = (stored_save(tab), tab.stored(:local, "bookmark") else panic("time has passed"))
  expect names_at(save, ["last_visit"]) == ["farm", "speed", "ended", "backlog", "edition"]
  expect names_at(save, ["last_visit", "edition"]) == ["farm_number", "changes"]
  expect names_at(mark, []) == ["farm_number", "now", "watched", "backlog", "spare_time"]
  expect names_at(mark, ["backlog"]) == ["ticks", "before"]
}

test "a damaged save gives way to a new farm, and the page says so" {
  set_time_limit(120s)
  (sound, broken) = each(
    (`null,"cream"`, "null,null"),
    (`"poured":`, `"poured":[],"was_poured":`),
    (`"load":"nothing"`, `"load":{"young":99}`),
    (`"is_held":false`, `"is_held":true`),
    (`"growth":`, `"growth":-1000000,"was":`),
    (`"now":`, `"now":9223372036854775807,"was":`),
  )
  tab = open_window(save: as_saved(kept_for(1), :normal).replace(sound, broken))
  expect tab.is_visible("Your saved farm couldn't be read, so a new queen has moved in.")
}

// Each numeric field of a save, as its name is written there.
fn figures_in(save: Str) -> Set<Text> {
  Set.of(numeric_fields(save).map(start => {
    quote = save[..start - 2].find_last('"') else panic("a name is quoted")
    "{save[quote..start]}"
  }))
}

test "whatever a save gives for any figure, the page refuses it or else goes on running" {
  set_time_limit(5m)
  var kept = kept_for(3)
  expect kept.paint(1)
  sound = as_saved(kept, :normal)
  tab = open_farm(kept)
  tab.click("Painted ant")
  number = each(-Int.max_value(), -1_000_000, 1_000_000_000_000, Int.max_value())
  expect figures_in(sound).size > 20
  for name in figures_in(sound) {
    store_save(tab, sound.replace(name, "{name}{number},\"was\":"))
    wait(500ms)
  }

  store_save(tab, sound)
  wait(2s)
  expect clock(tab) > calendar.date(kept.world.now)
}

test "nor can any figure about the royals stop the page" {
  set_time_limit(5m)
  start = farm_with_a_winged_queen(12)
  var world = start.world
  world.brood = [royal_at(100, upper_room, :larva)]
  var kept = staffed(world, [start.ants[1]])
  expect kept.paint(101)
  sound = as_saved(kept, :normal)
  tab = open_farm(kept)
  number = each(-1_000_000_000_000, 1_000_000_000_000)
  for names in [["ticks"], ["ticks", "content"], ["last_meal"], ["last_royal_egg"], ["flown"]] {
    var save = copy sound
    for name in names {
      expect save.contains("\"{name}\":")
      save = save.replace("\"{name}\":", "\"{name}\":{number},\"was_{name}\":")
    }

    store_save(tab, save)
    wait(500ms)
  }

  store_save(tab, sound)
  wait(3s)
  expect clock(tab) > calendar.date(kept.world.now)
}

test "with no room to save, the farm still goes on from where it was" {
  set_time_limit(120s)
  tab = open_farm(Farm(1))
  tab.set_storage_full(true)
  tab.click("10×")
  wait(6s)
  tab.click("Pause")
  tab.hide()
  wait(20s)
  tab.show()
  wait(1s)
  expect clock(tab) == "Day 2, 08:00"
}
