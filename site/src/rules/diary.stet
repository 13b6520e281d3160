// The record of an ant's working life. Every ant has one, so that a painted ant's is complete.
import json { Json }
import ./calendar
import ./mind { Job, Need }
import ./work { Deed }

const longest_break = 2 * calendar.day

// A run of work at one job, and the need that drew her to it.
pub data Stint is Json { since: Int, until: Int, need: Need }

// A part of her life, which she spent at a job or at none.
pub data Period { job: Job?, ticks: Int }

pub type Diary {
  pub readonly stints: List<Stint> = [],
  tally: Map<Deed, Int> = Map(),
  // The time that she has now spent on end at one job, which may be too short to tell of.
  spell: Stint? = none,
}

pub Diary is Json

pub fn Diary.new() -> Diary { Diary {} }

pub fn Diary.count(self, deed: Deed) -> Int { @tally.get(deed) else 0 }

// A deed is in her story, however little time it took.
pub fn Diary.record(edit self, deed: Deed, need: Need, now: Int) {
  @tally.get_or_insert(deed, 0) += 1
  @enter(Stint { since: now, until: now, need })
}

// Notes what she has worked on in the tick up to `now`. An hour on end at one job is in her story,
// even if nothing comes of it.
pub fn Diary.pass_tick(edit self, need: Need?, now: Int) {
  claim identical(@tally, old @tally)

  earlier = @spell.take()
  var spell = Stint { since: now - 1, until: now, need: need else return }
  if earlier is some(begun) and begun.need.job == spell.need.job {
    spell = Stint { ..begun, until: now }
  }

  @spell = spell
  if now - spell.since >= calendar.hour { @enter(spell) }
}

fn Diary.enter(edit self, stint: Stint) {
  if @stints.last() is some(last)
      and last.need.job == stint.need.job
      and stint.since - last.until <= longest_break {
    @stints[@stints.size - 1].until = stint.until
  } else {
    @stints.push(stint)
  }
}

// Her life in order, with the idle time around each stint.
pub fn Diary.periods(self, born: Int, now: Int) -> List<Period> {
  claim result.sum(period => period.ticks) == now - born

  var periods = List<Period>(), reached = born
  for stint in @stints {
    invariant periods.sum(period => period.ticks) == reached - born

    periods.push(Period { job: none, ticks: stint.since - reached })
    periods.push(Period { job: stint.need.job, ticks: stint.until - stint.since })
    reached = stint.until
  }

  periods.push(Period { job: none, ticks: now - reached })
  periods
}

test "a stint begins when the job changes, and not when just the need does" {
  var diary = Diary()
  diary.record(:served_a_meal, :hungry_mouth, 10)
  diary.record(:moved_brood, :fretful_brood, 20)
  diary.record(:dug_a_grain, :crowding, 30)
  diary.record(:served_a_meal, :hungry_mouth, 40)
  expect diary.stints.map(stint => stint.since) == [10, 30, 40]
  expect diary.count(:served_a_meal) == 2 and diary.count(:gathered_a_crumb) == 0
}

test "a long break ends a stint, and counts as idle" {
  var diary = Diary()
  for now in [10, 40, 2000, 2005] { diary.record(:dug_a_grain, :crowding, now) }
  expect diary.periods(0, 2100).map(period => period.ticks) == [10, 30, 1960, 5, 95]
}
