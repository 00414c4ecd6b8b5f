// Shares the ledger between the feeds and the display, and wakes each when it's their turn.
import tasks
import ./ledger { Ledger, VesselTable }
import ./report { Report }

// A change is one method, so that no reader can come between a track and the roles that follow.
pub shared port Board = Ledger { accept, has_update, take_update, snapshot }

const update_ready = tasks.Notify.new()
const update_taken = tasks.Notify.new()

// Applies a report, or returns false if it's out of date.
pub fn record(report: Report) -> Bool {
  claim result == (Board.accept returned true)
  claim Board.accept.calls.size == 1
  claim before Board.accept(accepted) { identical(accepted, report) }

  if not Board.accept(report) { return false }
  if Board.has_update() { update_ready.wake_all() }
  true
}

// Waits until some tables have changed, and returns all that have, so both sides of a pair always
// come together. Returns none once the task is canceled and nothing is left to show.
pub fn next_update() -> List<VesselTable>? {
  claim Board.take_update.calls.size == if result is none { 0 } else { 1 }
  claim if result is none { last Board.has_update returned false }
  claim if result is some(tables) {
    last Board.take_update returned taken and identical(taken, tables)
  }

  _ = update_ready.wait_until(forever, () => Board.has_update())
  if not Board.has_update() { return none }
  tables = Board.take_update()
  update_taken.wake_all()
  tables
}

// Waits until `next_update` has taken the changes so far, if there are any.
pub fn wait_until_shown() {
  if Board.has_update() { _ = update_taken.wait(forever) }
}
