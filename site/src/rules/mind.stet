// How an ant chooses her job. A mind can't see the world. It knows only the needs that she has met.
import json { Json }
import ./grid { Cell }

pub type Job = nursing | digging | foraging
pub Job is Json

pub table Need  | job: Job {
  hungry_mouth  | :nursing
  fretful_brood | :nursing
  crowding      | :digging
  open_face     | :digging
  loose_seed    | :foraging
  famine        | :foraging
}

pub Need is Json

// A queen is founding until she has workers, and then regal. A worker's comes with her age, except
// while she's making a round of the nest.
pub type Temperament = founding | regal | winged | young | grown | elderly | patrolling

pub const most_urgency = 240
pub type Urgency = Int where 0 <= it <= most_urgency

const urgency_per_meeting = 3

// How long she leaves an unmet need that she could do nothing about.
const hours_between_tries = 3

// How urgent a need has to feel before she'll take up its job.
table threshold(temperament: Temperament, job: Job) -> Int {
  :founding         | :digging  => 0
  :founding         | _         => most_urgency
  :regal or :winged | _         => 3 * most_urgency
  :young            | :nursing  => 2
  :young            | :digging  => 120
  :young            | :foraging => 200
  :grown            | :digging  => 10
  :grown            | _         => 110
  :elderly          | :nursing  => 200
  :elderly          | :digging  => 120
  :elderly          | :foraging => 2
  :patrolling       | _         => most_urgency - 1
}

// A need is unmet if it has been waiting a long time for anybody to see to it.
pub data Encounter {
  need: Need,
  place: Cell,
  is_unmet: Bool = false,
  is_queens_mouth: Bool = false,
}

// Saves keep that field under its first name.
pub Encounter is Json { is_queens_mouth as "is_royal" }

// The last place where she met a need, and how much it weighs on her.
pub data Memory is Json { encounter: Encounter, urgency: Urgency }

// An unmet need that she has come across, and has yet to take up. It isn't due while she has hours
// off from it.
pub data Duty is Json { encounter: Encounter, hours_off: Int = 0 }

fn Duty.is_due(self) -> Bool { @hours_off <= 0 }

pub type Mind {
  pub readonly memories: List<Memory> = [],
  // She has at most one for each kind of need, and they take their turns in this order.
  pub readonly duties: List<Duty> = [],
  // The need that she's working on.
  pub readonly errand: Encounter? = none,
  // The job that she last took up, which she leans toward.
  habit: Job? = none,
}
  // Meeting a need is the only way to learn of it.
  claim every method except [meet] {
    every encounter: Encounter {
      if @knows(encounter) { (old self).knows(encounter) }
    }
  }
  // Until she takes a duty up, it's never forgotten, and no other gets ahead of it.
  claim every method except [choose_errand] {
    @duties.size >= old @duties.size
      and every i, duty in old @duties { @duties[i].encounter.need == duty.encounter.need }
  }
  // Her line has only unmet needs, one of each kind, and none is put off for over three hours.
  // allow(slow-guard): there are only six kinds.
  claim every i, duty in @duties {
    duty.encounter.is_unmet
      and duty.hours_off <= 3
      and every j, other in @duties { i == j or other.encounter.need != duty.encounter.need }
  }

pub Mind is Json

pub fn Mind.new() -> Mind {
  claim every encounter: Encounter { not result.knows(encounter) }

  Mind {}
}

pub fn Mind.job(self) -> Job? { @errand.map(errand => errand.need.job) }

pub fn Mind.knows(self, encounter: Encounter) -> Bool {
  // Other claims lean on this function, so it's pinned down here.
  claim if @errand == encounter { result }
  claim every memory in @memories {
    if memory.encounter == encounter { result }
  }

  claim every duty in @duties {
    if duty.encounter == encounter { result }
  }

  @errand == encounter
    or @memories.any(memory => memory.encounter == encounter)
    or @duties.any(duty => duty.encounter == encounter)
}

// How much a need weighs on her, if she has it in mind at all.
pub fn Mind.urgency(self, need: Need) -> Urgency? {
  claim every met: Encounter {
    if @knows(met) and met.need == need { result is not none }
  }

  if @duties.any(duty => duty.encounter.need == need) { return most_urgency }
  remembered = @memories.first_where(memory => memory.encounter.need == need)?.urgency
  if @errand is some(errand) and errand.need == need {
    return if errand.is_unmet { most_urgency } else { remembered else 0 }
  }

  remembered
}

// A need that she keeps on meeting is one that nobody has dealt with, so it weighs more each time.
pub fn Mind.meet(edit self, encounter: Encounter) {
  claim @knows(encounter)
  claim if encounter.is_unmet { @duties.any(duty => duty.encounter == encounter) }
  claim every other: Encounter {
    if @knows(other) { other == encounter or (old self).knows(other) }
  }

  if @memories.find_where(memory => memory.encounter.need == encounter.need) is some(known) {
    urgency = min(@memories[known].urgency + urgency_per_meeting, most_urgency)
    @memories[known] = Memory { encounter, urgency }
  } else {
    @memories.push(Memory { encounter, urgency: urgency_per_meeting })
  }

  if encounter.is_unmet { line_up(edit @duties, encounter) }
}

// Puts a need last in line, or in place of another of its kind. Returns its position.
fn line_up(edit duties: List<Duty>, encounter: Encounter) -> ignorable Int {
  if duties.find_where(duty => duty.encounter.need == encounter.need) is some(known) {
    duties[known].encounter = encounter
    return known
  }

  duties.push(Duty { encounter })
  duties.size - 1
}

// She remembers a need that she has worked on, and may go back to see if there's more to do.
pub fn Mind.finish_errand(edit self) { @errand = none }

// She has found nothing left to do, so she forgets the need until she meets it again.
pub fn Mind.drop_errand(edit self) {
  errand = @errand else return
  @memories.retain(memory => memory.encounter.need != errand.need)
  @errand = none
}

// The need is still there, but she can't help just now. If it's unmet, she'll try again later.
pub fn Mind.put_off_errand(edit self) {
  claim if old @errand is some(errand) and errand.is_unmet {
    @duties.any(duty => duty.encounter == errand)
  }

  if @errand is some(errand) and errand.is_unmet {
    position = line_up(edit @duties, errand)
    @duties[position].hours_off = hours_between_tries
  }

  @drop_errand()
}

// Lets an hour pass.
pub fn Mind.fade(edit self) {
  claim every i, duty in old @duties { @duties.get(i)?.hours_off == duty.hours_off - 1 }

  @duties = @duties.map(duty => Duty { ..duty, hours_off: duty.hours_off - 1 })
  @memories = @memories
    .filter(memory => memory.urgency > 1)
    .map(memory => Memory { ..memory, urgency: memory.urgency * 9 / 10 })
}

// By how much a memory is more urgent than it takes to move her.
fn Mind.pull(self, memory: Memory, temperament: Temperament) -> Int {
  job = memory.encounter.need.job
  usual = threshold(temperament, job)

  // Habit would have a busy forager put off her round for ever.
  is_habit = @habit == job and temperament != :patrolling
  memory.urgency - (if is_habit { usual / 3 } else { usual })
}

// A worker takes up her next duty. Failing that, an ant takes up the need that presses most on one
// of her temperament, if any presses enough.
pub fn Mind.choose_errand(edit self, temperament: Temperament) {
  // An unmet need comes first, whatever her age and however much she'd like another job.
  claim if temperament is :young | :grown | :elderly | :patrolling
      and (old @duties).find_where(duty => duty.hours_off <= 0) is some(first) {
    @errand == (old @duties)[first].encounter
      and @duties == (old @duties)[..first] + (old @duties)[first + 1..]
  } else {
    @duties == old @duties
  }

  // No worker stands idle beside a need that's as urgent as it can be.
  claim if temperament is :young | :grown | :elderly | :patrolling
      and @memories.any(memory => memory.urgency == most_urgency) {
    @errand is not none
  }

  is_queen = temperament is :founding | :regal | :winged
  if not is_queen and @duties.find_where(duty => duty.is_due()) is some(next) {
    duty = @duties.remove(next)
    @habit = duty.encounter.need.job
    @errand = duty.encounter
    return
  }

  strongest = @memories.max_by(memory => @pull(memory, temperament)) else return
  if @pull(strongest, temperament) <= 0 { return }
  @habit = strongest.encounter.need.job
  @errand = strongest.encounter
}
