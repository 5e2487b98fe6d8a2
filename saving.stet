// Turns a planner into bytes, and back. A save is a checksum, and then a Saved in Stet's format.

part of lagviews

pub data DamagedSave {}

pub DamagedSave is Shown {
  fn text(self) -> Text { "the save is damaged or cut off" }
}

// The rest of a Planner follows from these.
data Saved {
  ledger: Ledger,
  agenda: Agenda,
  watches: List<Watch>,
  orphans: List<Version>,
  now: Moment,
  precedence: Precedence = Precedence {},
}

Saved is Bytes { is_saved = true }

const checksum_size = 8

// Returns all that the planner knows, for `Planner.restore`. README.md says when to store it.
pub fn Planner.save(self) -> List<u8> {
  body = bytes.encode(Saved {
    ledger: @ledger,
    agenda: @agenda,
    watches: @watches,
    orphans: @orphans,
    now: @now,
    precedence: @ready.precedence,
  })

  concat([crc.crc64(0, body).le_bytes(), body])
}

// Returns the planner as it was when it was saved. The refreshes that were running still are.
pub fn Planner.restore(save: [u8]) -> Planner fails DamagedSave {
  body = save.slice(checksum_size, save.size) else fail DamagedSave {}
  if save.le64(0) != crc.crc64(0, body) { fail DamagedSave {} }

  saved = bytes.try_decode<Saved>(body) else fail DamagedSave {}
  Saved { ledger, agenda, watches, orphans, now, precedence } = take saved
  if not are_watching(watches, ledger) { fail DamagedSave {} }

  Planner {
    timings: watches.map(watch => watch.timing),
    ready: Lineup.of(ledger, watches, precedence),
    started_at: proof_only(watches.map(watch => watch.fresh_as_of)),
    ledger,
    agenda,
    watches,
    orphans,
    now,
  }
}

// Whether each view is timed against its declared lag, from the version that it has.
fn are_watching(watches: [Watch], ledger: Ledger) -> Bool {
  if watches.size != ledger.tracks.size { return false }
  for view, watch in watches {
    declared = ledger.catalog.views[view].declared
    if watch.timing.view != declared.name or watch.max_lag != declared.max_lag { return false }
    if ledger.tracks[view].current is some(moment) and watch.fresh_as_of != moment { return false }
  }

  true
}
