// A winged queen, as the rest of the colony knows her. A job is given the world but no other ant,
// so what a nurse needs to find and feed her is kept in `World.winged`. What only she needs is in
// `Ant.wings`, and a claim on Farm keeps the two in step.
import json { Json }
import ./calendar { day }
import ./grid { Cell }

const time_between_meals = 2 * day

// Her `scent` is where she was at the end of her last turn. Emerging counts as her first meal.
pub data WingedQueen is Json { scent: Cell, last_meal: Int }

// How many ticks she has been waiting for a meal. It's negative until she's hungry.
pub fn WingedQueen.hungry_for(self, now: Int) -> Int { now - @last_meal - time_between_meals }

pub fn WingedQueen.is_hungry(self, now: Int) -> Bool { @hungry_for(now) >= 0 }
