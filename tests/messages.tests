// What a caller prints has to name the view or the table that needs attention.

import lagviews {
  DamagedSave, DeclarationError, NotRunning, Reason, RedeclarationError, ScheduleError, ShortLog,
  UnknownInput, UnknownName, UnknownView,
}
import ./helpers/shop { at }

test "a wrong declaration is named" {
  (error, text) = each<(DeclarationError, Str)>(
    (:duplicate_name("a"), "a is declared twice"),
    (:negative_duration("a"), "a has a negative lag, cost or retention"),
    (:no_inputs("a"), "a has no inputs"),
    (:unknown_input(UnknownInput { view: "a", input: "b" }), "a reads b, which isn't declared"),
    (:cycle(["a", "b"]), "these views read each other in a cycle: a, b"),
  )

  expect "{error}" == text
}

expect "{ScheduleError.lag_too_short("a")}".starts_with("a's lag, less the headroom, has no room")
expect "{ScheduleError.cannot_keep_up("a")}".starts_with("a takes too long to be refreshed")
expect "{ScheduleError.cannot_align("a")}".starts_with("a is too busy for any period")

expect "{ScheduleError.log_too_short(ShortLog { source: "s", view: "a", retention: 31h + 1us })}"
  == "s's log is too short for a, as a log has to outlast three full refreshes: "
    + "a retention of 111600.000001s would be enough"

expect "{UnknownName { name: "a" }}" == "a isn't a declared source or view"
expect "{UnknownView { name: "a" }}" == "a isn't a declared view"

expect "{NotRunning { view: "a", as_of: at(0) }}"
  == "no refresh of a as of 1970-01-01T00:00:00.000Z is running"

expect "{Reason.backlog}" == "was catching up"

expect "{DamagedSave {}}" == "the save is damaged or cut off"

expect "{Reason.redeclared}" == "was affected by a redeclaration"
expect "{RedeclarationError.still_running("a")}".starts_with("a can't be changed or removed")
expect "{RedeclarationError.tick_changed}" == "a planner's tick can't be changed"
