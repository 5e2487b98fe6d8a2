// Whether saves from earlier versions of the package still restore.

import ./helpers/office { Office, full, incremental, with_incremental_report }
import ./helpers/saves {
  added_at_388, added_at_389, backlogged, first_layout, office_from, second_layout,
}
import ./helpers/shop { at }

test "a save in the first layout goes on as a planner that was never saved does" {
  var restored = office_from(first_layout, 1310)
  var steady = Office.after(1310, with_incremental_report())
  expect restored.planner.save() == steady.planner.save()
  restored.run_to(78_000)
  steady.run_to(78_000)
  expect restored.started == steady.started and restored.misses == []
  expect restored.refreshes("report") == [incremental(77_650, from: 0)]
}

test "so does one in the second, with a trim and a retry to come" {
  var restored = office_from(second_layout, 77_660)
  var steady = Office.after(77_660, with_incremental_report())
  steady.fail_refresh("report")
  steady.planner.trim("sales")
  expect restored.planner.save() == steady.planner.save()
  restored.run_to(80_000)
  expect restored.refreshes("report") == [full(77_665)] and restored.misses == []
}

test "a new view in a save still waits for its slot just if its new reader needs it to" {
  (save, added_at, built_as_of) =
    each<(Str, u32, u32)>((added_at_388, 388, 388), (added_at_389, 389, 396))

  var office = office_from(save, added_at)
  office.run_to(4000)
  expect office.refreshes("a")[0] == full(built_as_of) and office.refreshes("b")[0] == full(396)
  expect office.misses == []
}

test "a backlog in a save is worked off with three more full refreshes" {
  var office = office_from(backlogged, 4816)
  office.workers = 1
  [building] = office.planner.running() else panic("there's one worker")
  expect building.view == "v3"
  _ = office.planner.report_success(building, office.now)

  builds: List<(Str, u32, u32)> = [("v3", 4822, 3608), ("v4", 6032, 0), ("v4", 7240, 6022)]
  for (view, seconds, as_of) in builds {
    office.run_to(seconds)
    expect office.job(view).started_at == at(seconds)
    expect office.refreshes(view).last() == full(as_of)
  }

  office.run_to(86_400)
  expect office.started.count(refresh => refresh.method == :full) == builds.size
  expect office.misses.map(miss => miss.deadline + miss.late_by).last() == at(8460)
}
