// The record of an ant's working life. Every ant has one, so that a painted ant's is complete.
import json { Json }
import ./mind { Need }
import ./work { Deed }

// An unbroken run of work at one job, and the need that drew her to it.
pub data Stint is Json { since: Int, need: Need }

pub type Diary { pub readonly stints: List<Stint> = [], tally: Map<Deed, Int> = Map() }
pub Diary is Json

pub fn Diary.new() -> Diary { Diary {} }

pub fn Diary.count(self, deed: Deed) -> Int { @tally.get(deed) else 0 }

pub fn Diary.record(edit self, deed: Deed, need: Need, now: Int) {
  @tally.get_or_insert(deed, 0) += 1
  if @stints.last()?.need.job != need.job { @stints.push(Stint { since: now, need }) }
}

test "a stint begins when the job changes, and not when just the need does" {
  var diary = Diary()
  diary.record(:served_a_meal, :hungry_mouth, 10)
  diary.record(:moved_brood, :fretful_brood, 20)
  diary.record(:dug_a_grain, :crowding, 30)
  diary.record(:served_a_meal, :hungry_mouth, 40)
  expect diary.stints.map(stint => stint.since) == [10, 30, 40]
  expect diary.count(:served_a_meal) == 2 and diary.count(:gathered_a_crumb) == 0
}
