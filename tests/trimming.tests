// What a trim releases, and which refreshes it makes full.

import lagviews { Options, UnknownView, View }
import ./helpers/office {
  Office, after_trimming_sales, full, incremental, orders, report, sales, with_incremental_report,
}
import ./helpers/saves { first_layout, office_from }
import ./helpers/shop { at, version }

test "a trim releases the old version once, and the readers that are up to date go on as usual" {
  var office = if each(false, true) {
    office_from(first_layout, 1310)
  } else {
    Office.after(1310, with_incremental_report())
  }

  expect office.planner.oldest_needed("sales") == at(0)
  office.planner.trim("sales")
  expect office.planner.oldest_needed("sales") == at(1300)
  expect office.planner.release() == [version("sales", 0)] and office.planner.release() == []
  expect office.planner.timings.map(timing => timing.period) == [50s, 50s, 77_650s]

  office.run_to(1360)
  expect office.planner.release() == [version("sales", 1300), version("dash", 1300)]
  for view in ["sales", "dash"] {
    expect office.refreshes(view) == [incremental(1350, from: 1300)]
  }
}

test "the reader refreshes in full at its usual turn, and later versions are kept for it" {
  var office = after_trimming_sales(1310)
  office.run_to(100_010)
  _ = office.planner.release()
  expect office.planner.versions_to_keep().filter(kept => kept.view == "sales")
    == [version("sales", 77_650), version("sales", 100_000)]

  office.run_to(155_400)
  expect office.refreshes("report") == [full(77_650), incremental(155_300, from: 77_650)]
  expect office.misses == []
}

test "if that full refresh fails, its retry is full too" {
  var office = after_trimming_sales(1310)
  office.run_to(77_660)
  office.fail_refresh("report")
  office.run_to(77_700)
  expect office.refreshes("report") == [full(77_650), full(77_665)]
}

test "a view with no old versions, a source and an unknown name each change nothing" {
  var office = Office.after(1310, with_incremental_report())
  before = office.planner.save()
  for view in ["dash", "report"] { office.planner.trim(view) }
  expect office.planner.trim("orders") fails UnknownView { name: "orders" }
  expect office.planner.trim("nothing") fails UnknownView { name: "nothing" }
  expect office.planner.save() == before and office.planner.release() == []
  office.run_to(77_700)
  expect office.refreshes("report") == [incremental(77_650, from: 0)]
}

test "a trim lasts through a second one, a save and a redeclaration" {
  var office = after_trimming_sales(1310)
  office.planner.trim("sales")
  office.restart()
  options = Options { retry_delay: 10s }
  office.planner.redeclare(orders, with_incremental_report(), office.now, options)
  expect office.planner.release() == [version("sales", 0)] and office.planner.release() == []
  office.run_to(77_700)
  expect office.refreshes("report") == [full(77_650)]
}

test "the reader lets go of its other inputs too" {
  var views = with_incremental_report()
  views.push(View { ..views[sales], name: "stock" })
  views[report].inputs.push("stock")
  var office = after_trimming_sales(1310, views)
  expect office.planner.release() == [version("sales", 0), version("stock", 0)]
  expect office.planner.oldest_needed("stock") == at(1300)
}

test "and of the history of a source that it reads" {
  var views = with_incremental_report()
  views[report].inputs.push("orders")
  expect Office.after(1310, views).planner.oldest_needed("orders") == at(0)
  expect after_trimming_sales(1310, views).planner.oldest_needed("orders") == at(1300)
}

test "a version that's being replaced is still the current one, and isn't given up" {
  var office = after_trimming_sales(1351)
  office.run_to(1353)
  expect office.planner.release() == [version("sales", 0)]
  expect office.refreshes("dash") == [incremental(1350, from: 1300)]
}

test "a running refresh keeps the version that it started from, and only a retry is full" {
  var office = after_trimming_sales(77_660)
  if each(false, true) { office.restart() }
  expect office.planner.release() == [] and office.planner.oldest_needed("sales") == at(0)

  has_failed = each(false, true)
  if has_failed { office.fail_refresh("report") } else { office.run_to(77_712) }
  expect office.planner.release().has(version("sales", 0))
  office.run_to(155_310)
  expect office.refreshes("report")[0]
    == if has_failed { full(77_665) } else { incremental(155_300, from: 77_650) }
}

test "a version that's being read is released when that ends, and nothing starts from it" {
  var office = after_trimming_sales(110)
  if each(false, true) { office.restart() }
  office.run_to(1219)
  expect not office.planner.release().has(version("sales", 0))
  office.run_to(1220)
  expect office.planner.release() == [version("sales", 0)]
  office.run_to(77_700)
  expect office.refreshes("report") == [full(77_650)]
}

test "a reader that's waiting to read an old version refreshes in full twice" {
  var views = with_incremental_report()
  views[report].max_lag = 10m

  // The first build runs until 1,220, and the refresh as of 900 waits for it.
  var office = after_trimming_sales(1010, views)
  expect office.planner.planned() == [version("report", 0), version("report", 900)]
  office.run_to(3630)
  expect office.refreshes("report") == [full(900), full(2250), incremental(3600, from: 2250)]
}
