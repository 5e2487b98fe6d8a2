fn at(seconds: u16) -> Moment { Moment.from_seconds(seconds) }

fn Track.refresh(edit self, moment: Moment, method: Method, records_changes: Bool = false) {
  @plan(moment)
  @start(method, records_changes)
  @finish()
}

test "refreshes finish in order, and each adds a version" {
  var track = Track.new()
  for seconds in 1..=3 { track.plan(at(u16(seconds))) }
  track.start(:full, false)
  track.drop(at(2))
  track.finish()
  expect track.current == at(1) and track.planned == [at(3)] and track.running is none
}

test "dropping the running refresh stops it" {
  var track = Track.new()
  track.plan(at(1))
  track.start(:full, false)
  track.drop(at(1))
  expect track.running is none and track.planned == [] and track.current is none
}

test "a full refresh breaks the record of changes, unless it keeps one" {
  records_changes = each(false, true)
  var track = Track.new()
  track.refresh(at(1), :full)
  track.refresh(at(2), :incremental(at(1)))
  track.refresh(at(3), :full, records_changes)
  track.refresh(at(4), :incremental(at(3)))
  expect track.has_changes(at(1), at(2)) and track.has_changes(at(3), at(4))
  expect track.has_changes(at(2), at(4)) == records_changes
}

test "changes are usable without the versions between, but not without those at the ends" {
  var track = Track.new()
  track.refresh(at(1), :full)
  track.refresh(at(2), :incremental(at(1)))
  track.refresh(at(3), :incremental(at(2)))
  track.release([at(2)])
  expect track.has_changes(at(1), at(3))
  expect not track.has_changes(at(1), at(2)) and not track.has_changes(at(2), at(3))
}
