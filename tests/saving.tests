// What a save keeps, how large it gets, and which saves are refused.

import crc
import lagviews { DamagedSave, Planner, Reason, Refresh, Source, View }
import random
import ./helpers/declarations { Declarations, ms_up_to }
import ./helpers/office { Office, full, incremental, orders, usual_views, with_incremental_report }
import ./helpers/shop { at }

test "the running refreshes are listed as they were handed out, and the waiting ones aren't" {
  expect Office.after(101).planner.running() == [
    Refresh { view: "sales", as_of: at(100), method: :incremental(at(50)), estimated_cost: 2s },
    Refresh { view: "report", as_of: at(0), method: :full, estimated_cost: 20m },
  ]

  expect Office.after(1310).planner.running() == []
}

test "the time between a save and its restoring counts as an outage" {
  var office = Office.after(1310)
  office.restart()
  office.now = at(1600)
  office.run_to(1640)
  expect office.refreshes("sales") == [incremental(1600, from: 1300)]
  expect office.refreshes("dash") == [incremental(1600, from: 1300)]
  expect office.refreshes("report") == []
  expect office.misses.map(miss => (miss.view, miss.late_by)) == [("sales", 242s), ("dash", 244s)]
  for miss in office.misses {
    expect miss.causes.map(cause => cause.reason) == [Reason.started_late]
  }
}

test "a running refresh goes on after a restart, and a loss under it still counts" {
  var office = Office.after(1351)
  office.planner.report_lost_changes("orders", through: at(1320))
  office.restart()
  expect office.planner.running() == [
    Refresh { view: "sales", as_of: at(1350), method: :incremental(at(1300)), estimated_cost: 2s },
  ]

  office.run_to(1440)
  expect office.refreshes("sales") == [full(1352), incremental(1400, from: 1352)]
  expect office.refreshes("dash") == [incremental(1350, from: 1300)] + office.refreshes("sales")
}

test "a save is refused if it's cut short anywhere, added to, or altered in any byte" {
  saved = Office.after(1310).planner.save()
  expect Planner.restore(saved + [0]) fails DamagedSave {}
  for place in 0..saved.size {
    expect Planner.restore(saved[..place]) fails DamagedSave {}
    var altered = copy saved
    for flips in 1..=255 {
      altered[place] = saved[place] ^ u8(flips)
      expect Planner.restore(altered) fails DamagedSave {}
    }
  }
}

test "restoring doesn't panic even on damage that has the right checksum" {
  saved = Office.after(101).planner.save()
  var refused = 0
  for place in 8..saved.size {
    for bit in 0..8 {
      var altered = copy saved
      altered[place] ^= u8(1 << bit)
      _ = Planner.restore(concat([crc.crc64(0, altered[8..]).le_bytes(), altered[8..]])) catch _ {
        refused += 1
      }
    }
  }

  expect 0 < refused < (saved.size - 8) * 8
}

test "a save doesn't grow as days go by" {
  // These are the same point in the report's period, and their moments take as many bytes.
  expect Office.after(76_550 * 13 + 1310).planner.save().size
    == Office.after(76_550 + 1310).planner.save().size
}

test "nor does it while a refresh hangs, or while names come and go" {
  var office = Office.after(1351), sizes = List<Int>()
  office.hang_refresh("sales", until: 100 * 76_550)

  // A delay takes one more byte from 13 days on, and then no more for years.
  for day in 20..40 {
    source = Source { name: "source {day}", change_retention: 1h }
    view = View { name: "view {day}", inputs: [source.name], max_lag: 24h, full_cost: 1s }
    office.redeclare(usual_views() + [view], orders + [source])
    office.planner.report_lost_changes(source.name, through: office.now)
    office.run_to(u32(day * 76_550 + 1310))
    _ = office.planner.release()
    sizes.push(office.planner.save().size)
  }

  expect sizes[19] == sizes[2]
}

test "nor while a reader keeps failing under one trim after another" {
  var office = Office.after(77_660, with_incremental_report()), sizes = List<Int>()
  for day in 2..140 {
    office.fail_refresh("report")
    office.now = at(u32(day * 77_650))
    office.run_to(u32(day * 77_650 + 59))
    office.planner.trim("sales")
    _ = office.planner.release()
    sizes.push(office.planner.save().size)
  }

  // Its moments and delays take more bytes over the first 35 of these, and then no more.
  expect sizes[137] == sizes[37]
}

test "a planner with no views is restored" {
  expect Planner.restore(Planner.new([], [], at(0)).save()).next_wakeup() is none
}

fn refusal(edit planner: Planner, declared: Declarations, now: Moment) -> Text? {
  planner.redeclare(declared.sources, declared.views, now, declared.options) catch error {
    return "{error}"
  }

  none
}

test "a planner that's restored again and again answers just as one that never was" (seed: u32) {
  set_time_limit(120s)
  var rng = random.new(seed), now = at(0)
  var declared = Declarations.random(edit rng)
  var steady = Planner.new(declared.sources, declared.views, now, declared.options) catch _ {
    return
  }

  var restored = copy steady
  for _ in 0..300 {
    running = steady.running()
    match rng.below(22) {
      0..=5 => expect restored.start_next(now) == steady.start_next(now)
      6..=10 => if rng.choice(running) is some(refresh) {
        expect restored.report_success(refresh, now) == steady.report_success(refresh, now)
      }
      11 => if rng.choice(running) is some(refresh) {
        steady.report_failure(refresh, now)
        restored.report_failure(refresh, now)
      }
      12 => {
        names = declared.names()
        name = names[rng.below(names.size)]
        through = now - ms_up_to(edit rng, 2m)
        steady.report_lost_changes(name, through)
        restored.report_lost_changes(name, through)
      }
      13 => expect restored.release() == steady.release()
      14 | 15 => restored = Planner.restore(restored.save())
      16 => {
        next = declared.altered(edit rng)
        refused = refusal(edit steady, next, now)
        expect refusal(edit restored, next, now) == refused
        if refused is none { declared = next }
      }
      17 => {
        name = declared.views[rng.below(declared.views.size)].name
        steady.trim(name)
        restored.trim(name)
      }
      else => now += ms_up_to(edit rng, 30s)
    }

    expect restored.timings == steady.timings and restored.next_wakeup() == steady.next_wakeup()
    expect restored.running() == steady.running() and restored.planned() == steady.planned()
    expect restored.versions_to_keep() == steady.versions_to_keep()
    expect restored.overdue(now) == steady.overdue(now)
    for name in declared.names() {
      expect restored.oldest_needed(name) == steady.oldest_needed(name)
    }
  }
}
