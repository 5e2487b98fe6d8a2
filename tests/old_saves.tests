// Whether saves from earlier versions of the package still restore.

import ./helpers/office { Office, full, incremental, with_incremental_report }
import ./helpers/saves { first_layout, office_from, second_layout }

test "a save in the first layout goes on as a planner that was never saved does" {
  var restored = office_from(first_layout, 1310)
  var steady = Office.after(1310, with_incremental_report())
  expect restored.planner.save() == steady.planner.save()
  restored.run_to(78_000)
  steady.run_to(78_000)
  expect restored.started == steady.started and restored.misses == []
  expect restored.refreshes("report") == [incremental(77_650, from: 0)]
}

test "so does one in the second, with a trim and a retry to come" {
  var restored = office_from(second_layout, 77_660)
  var steady = Office.after(77_660, with_incremental_report())
  steady.fail_refresh("report")
  steady.planner.trim("sales")
  expect restored.planner.save() == steady.planner.save()
  restored.run_to(80_000)
  expect restored.refreshes("report") == [full(77_665)] and restored.misses == []
}
