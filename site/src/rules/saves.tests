// A sound save opens, however old it is, and one that would break a rule is refused.
import json
import random
import ./body { Load }
import ./calendar
import ./farm { Farm }
import ./fixtures { at, farm_with_a_winged_queen, larva_at, lower_room, two_room_world, worker_on }
import ./keeping { kept_for, run_for }
import ./mind { Duty, Encounter }
import ./sand { Hue }
import ./watch { watch_days }

// The first release saved this while its ants were carrying sand, food and brood.
const first_release: Str = embed "samples/first_release.json"

const number_bytes = ascii_set("-0123456789")

test "a farm that's saved and read back goes on just as it would have" {
  var farm = kept_for(5)
  if each(false, true) { expect farm.shade(at(40, 21)) }
  var restored = json.decode<Farm>(json.encode(farm))
  run_for(edit farm, calendar.day)
  run_for(edit restored, calendar.day)
  expect json.encode(restored) == json.encode(farm)
}

test "a farm that was saved before needs could be unmet still opens" {
  var world = two_room_world()
  world.queen.eggs_laid = 2
  world.brood = [larva_at(2, lower_room)]
  today = json.encode(Farm.of(world, [worker_on(1, :famine)]))
  var earlier = copy today
  for field in [
    `"hungry_for":0`, `"fretful_for":0`, `"ungathered_for":0`, `"undug_for":0`, `"is_unmet":false`,
    `"duties":[]`, `"round":[]`,
  ] {
    expect earlier.contains(",{field}")
    earlier = earlier.replace(",{field}", "")
  }

  expect json.encode(json.decode<Farm>(earlier)) == today
}

test "a farm that the first release saved opens, and goes on by the rules" {
  var farm = json.decode<Farm>(first_release), whim = random.new(1)
  expect farm.world.brood.any(young => young.is_held) and farm.painted_ant() is not none
  expect farm.world.brood.all(young => not young.is_royal()) and farm.flown == 0
  expect farm.worker_count() == farm.ants.size - 1 and farm.world.queen.last_royal_egg is none
  expect farm.world.nest.shaded is none
  expect watch_days(edit farm, 2, 2, edit whim).moves > 0
}

test "its stories open as they were" {
  farm = json.decode<Farm>(first_release)
  ants = farm.ants + farm.past_lives.map(life => life.ant)
  expect ants.count(ant => ant.diary.stints.size > 1) > 10
  for ant in ants {
    expect first_release.contains(`"diary":` + json.encode(ant.diary))
  }
}

// The sample, with the value at each of these paths replaced.
fn damaged(changes: [(Str, Str)]) -> Text {
  var save = json.Tree.read_json(first_release) else panic("the sample is JSON")
  for (path, value) in changes {
    replacement = json.Tree.read_json(value) else panic("that isn't JSON")
    expect save.put_at(path.split('.').list(), replacement)
  }

  save.json()
}

fn opens(save: Str) -> Bool { json.try_decode<Farm>(save) is not none }

expect opens(damaged([]))

test "a save is refused unless it gives a total for every color of sand" {
  expect not opens(damaged([("poured", "[]")]))
  farm = json.decode<Farm>(first_release)
  (left_out, twice) = (each(Hue.all), each(Hue.cream, Hue.indigo))
  grains = farm.world.ground.count(twice) + farm.ants.count(ant => ant.body.holds(twice))
  expect opens(damaged([("poured.{Int(left_out)}", json.encode((twice, grains)))]))
    == (left_out == twice)
}

test "a save is refused if an ant or brood is inside the sand, but an ant may be under the mound" {
  ground = json.decode<Farm>(first_release).world.ground
  expect not ground.is_open(at(1, 50)) and not ground.is_open(at(50, 13))
  expect not opens(damaged([("ants.1.body.place", "{at(1, 50)}")]))
  expect not opens(damaged([("world.brood.0.bed", "{at(1, 50)}")]))
  expect opens(damaged([("ants.1.body.place", "{at(50, 13)}")]))
}

test "a save is refused unless its nurses and its held brood match" {
  farm = json.decode<Farm>(first_release)
  brood = farm.world.brood
  held = brood.find_where(young => young.is_held) else panic("some is held")
  lying = brood.find_where(young => not young.is_held) else panic("some isn't")
  nurse =
    farm.ants.find_where(ant => ant.body.load == :young(brood[held].id)) else panic("it has one")

  // The oldest worker has empty jaws, and is given a nurse's errand.
  nursing = ("ants.1.mind.errand", `{"need":"fretful_brood","place":0}`)
  expect opens(damaged([nursing]))
  (path, value) = each(
    ("ants.1.body.load", `{"young":9999}`),
    ("ants.1.body.load", json.encode(Load.young(brood[lying].id))),
    ("ants.1.body.load", json.encode(Load.young(brood[held].id))),
    ("world.brood.{lying}.is_held", "true"),
    ("world.brood.{held}.is_held", "false"),
    ("ants.{nurse}.body.load", `"nothing"`),
    ("ants.{nurse}.mind.errand", "null"),
    ("ants.{nurse}.mind.errand.need", `"loose_seed"`),
  )
  expect not opens(damaged([nursing, (path, value)]))
}

test "a save is refused if two of its brood share an id, or soon would" {
  expect opens(damaged([("world.brood.0.id", "3")])) and opens(damaged([("world.brood.1.id", "3")]))
  expect not opens(damaged([("world.brood.0.id", "3"), ("world.brood.1.id", "3")]))
  expect not opens(damaged([("world.queen.eggs_laid", "70")]))
}

test "a save is refused if an ant can't be told by her id, or the paint is on no worker" {
  farm = json.decode<Farm>(first_release)
  (path, id) = each(
    ("ants.1.id", farm.ants[2].id),
    ("ants.1.id", farm.world.brood[0].id),
    ("ants.1.id", farm.world.queen.eggs_laid + 1),
    ("painted", farm.queen().id),
    ("painted", farm.past_lives[0].ant.id),
  )
  expect not opens(damaged([(path, "{id}")]))
}

test "a save is refused if the film is on no chamber" {
  (middle, is_sound) = each((at(40, 21), true), (at(41, 21), false), (-1, false))
  save = first_release.replace(`"next_survey":`, `"shaded":` + "{middle}," + `"next_survey":`)
  expect save != first_release and opens(save) == is_sound
}

// Such a farm would give its next round to an ant who isn't there.
expect not opens(damaged([("world.now", "-1000")]))

test "a save is refused if a need in an ant's line could be kept from its turn" {
  famine = Encounter { need: :famine, place: 0, is_unmet: true }
  (line, is_sound) = each<(List<Duty>, Bool)>(
    ([Duty { encounter: famine, hours_off: 3 }], true),
    ([Duty { encounter: famine, hours_off: 4 }], false),
    ([Duty { encounter: famine }, Duty { encounter: famine }], false),
    ([Duty { encounter: Encounter { ..famine, is_unmet: false } }], false),
  )
  expect opens(damaged([("ants.1.mind.duties", json.encode(line))])) == is_sound
}

test "a save is refused if a winged queen didn't earn her wings, has work, or is unaccounted for" {
  save = json.encode(farm_with_a_winged_queen(7))
  (sound, changed, is_sound) = each(
    (`"content":2240`, `"content":2100`, true),
    (`"content":2240`, `"content":2099`, false),
    (`"content":2240`, `"content":2801`, false),
    (`"round":[],"wings"`, `"round":[0],"wings"`, false),
    (`"duties":[]`, `"duties":[],"errand":{"need":"famine","place":0}`, false),
    (`"wings":`, `"was":`, false),
    (`"winged":`, `"was":`, false),
    (`"winged":[`, `"winged":[[7,{"scent":0,"last_meal":0}],`, false),
    (`"flown":0`, `"flown":-1`, false),
  )
  expect save.contains(sound) and opens(save.replace(sound, changed)) == is_sound
}

// Where the value of each numeric field begins.
pub fn numeric_fields(save: Str) -> List<Int> {
  List
    .filled_by(save.size - 1, i => i + 1)
    .filter(i => save[i - 1] == ':' and number_bytes.has(save[i]))
}

test "with any one number changed, a save is refused or else runs without a panic" {
  set_time_limit(120s)
  var farm = kept_for(3)
  while not farm.world.brood.any(young => young.is_held) { farm.tick() }
  save = json.encode(farm)
  number = each(-1_000_000, 0, 2, 1_000_000_000)
  var refused = 0, opened = 0
  for start in numeric_fields(save) {
    end = save.bytes.skip(start, number_bytes)
    var changed = json.try_decode<Farm>("{save[..start]}{number}{save[end..]}") else {
      refused += 1
      continue
    }

    // This is long enough for a round to begin.
    run_for(edit changed, 6 * calendar.hour)
    opened += 1
  }

  expect refused > 0 and opened > 100
}
