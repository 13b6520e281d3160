// These follow every worker of a farm as the Colony panel counts her, and hold her story to that.
import ./ant { Ant }
import ./calendar { day, hour }
import ./farm { Farm }
import ./keeping { look_after, tick_with }

// A time on end for which she has been counted under one job, or under none.
data Spell { job: Job?, since: Int }

fn expect_told(worker: Ant, spell: Spell, now: Int) {
  expect worker.diary.stints.any(stint => {
    stint.need.job == spell.job and stint.since <= spell.since and now <= stint.until
  })

  var reached = worker.born, shown = 0
  for period in worker.diary.periods(worker.born, now) {
    expect period.ticks >= 0
    if period.job == spell.job {
      shown += max(reached + period.ticks - max(reached, spell.since), 0)
    }

    reached += period.ticks
  }

  expect shown == now - spell.since
}

fn expect_no_line_repeated(stints: [Stint]) {
  for i in 1..stints.size {
    (earlier, later) = (stints[i - 1], stints[i])
    expect earlier.need.job != later.need.job or later.since - earlier.until > 2 * day
  }
}

test "every hour on end at one job is in her story, however the farm is fed" {
  set_time_limit(120s)
  var farm = Farm(each(1..=3)), spells = Map<Int, Spell>(), told = Set<Job?>()
  days_fed = each(0, 6, 21)
  for tick in 0..21 * day {
    if tick < days_fed * day { tick_with(edit farm, look_after) } else { farm.tick() }
    now = farm.world.now
    for worker in farm.ants {
      if not worker.is_worker() { continue }
      edit spell = spells.get_or_insert(worker.id, Spell { job: none, since: now })
      if spell.job is not none and now - spell.since >= hour {
        expect_told(worker, spell, now)
        told.add(spell.job)
      }

      if worker.mind.job() != spell.job { spell = Spell { job: worker.mind.job(), since: now } }
      if tick % day == 0 { expect_no_line_repeated(worker.diary.stints) }
    }
  }

  expect told.size == 3
}

fn spend(edit diary: Diary, edit now: Int, need: Need?, ticks: Int) {
  for _ in 0..ticks {
    now += 1
    diary.pass_tick(need, now)
  }
}

test "ten fruitless trips make one line and add to no count, and a shorter try makes none" {
  var diary = Diary(), now = 0
  for _ in 0..10 {
    spend(edit diary, edit now, :famine, hour)
    spend(edit diary, edit now, none, 9)
    spend(edit diary, edit now, :hungry_mouth, hour - 1)
  }

  expect diary.stints == [Stint { since: 0, until: 9 * 48 + hour, need: :famine }]
  expect Deed.all.all(deed => diary.count(deed) == 0)
}
