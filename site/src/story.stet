// How the page tells one ant's story.
import ./rules/ant { Ant }
import ./rules/brood { Young }
import ./rules/calendar
import ./rules/farm { Life }
import ./rules/flight { Outing }
import ./rules/grid
import ./rules/mind { Need }
import ./rules/work { Deed }
import ./rules/world { World }

const names: List<Text> = [
  "Juniper", "Clover", "Hazel", "Poppy", "Sorrel", "Tansy", "Bryony", "Olive", "Fern", "Myrtle",
  "Saffron", "Ivy", "Pepper", "Willow", "Nettle", "Dahlia", "Fennel", "Iris", "Maple", "Rue",
  "Cassia", "Thistle", "Violet", "Barley", "Zinnia", "Laurel", "Ginger", "Aster", "Millet", "Holly",
  "Sesame", "Lupin", "Marigold", "Bramble", "Nutmeg", "Primrose", "Yarrow", "Cicely", "Heather",
  "Sage", "Acacia", "Teasel", "Lentil", "Jasmine", "Mallow", "Quince", "Rosemary", "Vetch", "Anise",
  "Daisy",
]

// An ant's id counts the eggs up to hers, and a name that comes round again takes a number.
pub fn name(id: Int) -> Text {
  given = names[id.floor_mod(names.size)]
  number = id.ceil_div(names.size)
  if number == 1 {
    given
  } else {
    "{given} the {number}{ordinal_ending(number % 100, number % 10)}"
  }
}

table ordinal_ending(last_two_digits: Int, last_digit: Int) -> Str {
  11..=13 | _ => "th"
  _       | 1 => "st"
  _       | 2 => "nd"
  _       | 3 => "rd"
  _       | _ => "th"
}

// A name tells an ant from every other that her farm has had.
pub proof fn names_are_distinct(one: Int, other: Int) {
  claim if one != other { name(one) != name(other) }
}

pub fn span(ticks: Int) -> Text {
  if ticks < calendar.day { return (ticks / calendar.hour).with_noun("hour", "hours") }
  (ticks / calendar.day).with_noun("day", "days")
}

pub fn obituary(life: Life) -> Text {
  "{name(life.ant.id)} has died of old age, after {span(life.ant.age(life.ended))}."
}

pub fn departure(ant: Ant) -> Text {
  if ant.is_winged() { "{name(ant.id)} has flown." } else { "{name(ant.id)} has died." }
}

pub fn epitaph(life: Life) -> Text {
  if life.ant.is_winged() {
    "{name(life.ant.id)}, who flew on day {calendar.day_number(life.ended)}"
  } else {
    "{name(life.ant.id)}, who lived {span(life.ant.age(life.ended))}"
  }
}

pub fn emergence(royal: Young) -> Text {
  upbringing = royal.upbringing else panic("a royal has an upbringing")
  if upbringing.earns_wings() { return "{name(royal.id)} has emerged with wings." }
  "{name(royal.id)} was content for only {upbringing.share()}% of her time, "
    + "and has emerged as a worker."
}

pub table need_label(need: Need) -> Str {
  :hungry_mouth  => "a hungry mouth"
  :fretful_brood => "fretful brood"
  :crowding      => "a crowded chamber"
  :open_face     => "unfinished digging"
  :loose_seed    => "a seed outside"
  :famine        => "a starving mouth"
}

pub table deed_label(deed: Deed) -> Str {
  :dug_a_grain      => "Grains hauled"
  :gathered_a_crumb => "Crumbs brought in"
  :served_a_meal    => "Meals served"
  :moved_brood      => "Brood carried"
  :licked_brood     => "Brood licked"
}

// What she's doing at this moment.
pub fn activity(ant: Ant, world: World) -> Text {
  is_walking = not ant.body.route.is_empty()
  if ant.wings is some(wings) {
    is_hungry = world.winged_queen(ant.id).is_hungry(world.now)
    return winged_activity(wings.outing, is_walking, is_hungry)
  }

  errand = ant.mind.errand else {
    if not ant.round.is_empty() { return "Making a round of the nest" }
    return if is_walking { "Strolling about" } else { "Pausing" }
  }

  match ant.body.load {
    :nothing => setting_out(errand.need)
    :grain(hue) => "Hauling a grain of {hue.name} sand to the mound"
    :crumb if errand.need == :hungry_mouth => "Taking a crumb to whoever is hungry"
    :crumb => "Carrying a crumb to the granary"
    :young(id) => "Carrying {charge(id, world)} {direction(ant)}"
  }
}

table winged_activity(outing: Outing, is_walking: Bool, is_hungry: Bool) -> Str {
  _           | true  | true => "Going to a chamber to wait for a meal"
  _           | false | true => "Waiting to be fed"
  :indoors    | true  | _    => "Strolling about"
  :indoors    | false | _    => "Pausing"
  :going_up   | true  | _    => "Walking up to the door"
  :going_up   | false | _    => "Waiting at the door for flying weather"
  :climbing   | _     | _    => "Climbing the mound to take off"
  :going_down | _     | _    => "Going back down"
}

table setting_out(need: Need) -> Str {
  :hungry_mouth           => "Fetching food from the granary"
  :fretful_brood          => "Going to see to the brood"
  :crowding or :open_face => "On her way to dig"
  :loose_seed             => "Heading for a seed that she saw"
  :famine                 => "Going out to search for food"
}

fn charge(id: Int, world: World) -> Text {
  held = world.brood.first_where(young => young.id == id) else panic("held brood can't emerge")
  if held.stage == :egg { "an egg" } else { "a {held.stage.name}" }
}

fn direction(worker: Ant) -> Text {
  here = worker.body.place
  descent = grid.row(worker.body.route.last() else here) - grid.row(here)
  if descent > 0 { "down" } else if descent < 0 { "up" } else { "along" }
}
