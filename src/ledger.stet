// Each vessel's latest track and her table of roles, shared by the feeds and the display.
import tasks
import ./approach { Miles }
import ./encounter { Ruling, shown_roles }
import ./report { Report, Track }
import ./tables { Tables }

pub type Ledger {
  distance: Miles,
  pub readonly tracks: Map<Text, Track> = Map(),
  pub readonly tables: Tables = Tables.new(),
  unshown: Set<Text> = Set(),  // the vessels whose tables have changed since they were last shown
}

pub shared port Board = Ledger { accept, changes, set_pair, has_update, take_update, snapshot }

const update_ready = tasks.Notify.new()
const update_taken = tasks.Notify.new()

pub fn Ledger.new(distance: Miles) -> Ledger { Ledger { distance } }

// A pair's new roles, as the vessel that has just reported sees them. None ends the pair.
pub data Change { other: Text, ruling: Ruling? }

pub data VesselTable { vessel: Text, last_report: Moment, rows: List<(Text, Ruling)> }

// Makes the report the vessel's latest, or returns false if it's older than that.
fn Ledger.accept(edit self, report: Report) -> Bool {
  claim result
    == not ((old @tracks).get(report.vessel) is some(latest) and report.track.time < latest.time)
  claim if result {
    @tracks.get(report.vessel) is some(track) and identical(track, report.track)
  } else {
    identical(self, old self)
  }

  // The harm: no vessel is ever forgotten, or moved back to an earlier time.
  claim every vessel, before in old @tracks {
    @tracks.get(vessel) is some(after) and after.time >= before.time
  }

  if @tracks.get(report.vessel) is some(latest) and report.track.time < latest.time { return false }
  if not @tracks.has(report.vessel) { @unshown.add(report.vessel) }
  @tracks[report.vessel] = report.track
  true
}

// The vessel's pairs whose roles no longer fit the latest tracks.
fn Ledger.changes(self, vessel: Str) -> List<Change> {
  own_track = @tracks.get(vessel) else panic("the vessel's report was accepted")
  var changes = List<Change>()
  for other, other_track in @tracks {
    if other == vessel { continue }
    previous = @tables.ruling(vessel, other)
    ruling = approach.assess(own_track, other_track, @distance).map(near => {
      fresh = encounter.classify(near.own_bearing, near.other_bearing)
      encounter.settle(previous, fresh, near.is_closing)
    })

    if ruling != previous { changes.push(Change { other, ruling }) }
  }

  changes
}

fn Ledger.set_pair(edit self, own: Str, other: Str, ruling: Ruling?) {
  claim if shown_roles(ruling) == shown_roles((old @tables).ruling(own, other)) {
    identical(@unshown, old @unshown)
  } else {
    @unshown.has(own) and @unshown.has(other)
  }

  if shown_roles(ruling) != shown_roles(@tables.ruling(own, other)) {
    @unshown.add(own)
    @unshown.add(other)
  }

  @tables.set_pair(own, other, ruling)
}

// These vessels' tables, in order of id.
pub fn Ledger.tables_of(self, vessels: [Text]) -> List<VesselTable> {
  vessels.sorted().map(vessel => {
    VesselTable { vessel, last_report: @tracks[vessel].time, rows: @tables.rows(vessel) }
  })
}

fn Ledger.has_update(self) -> Bool { not @unshown.is_empty() }

fn Ledger.take_update(edit self) -> List<VesselTable> {
  vessels = replace(edit @unshown, Set())
  @tables_of(vessels.keys())
}

fn Ledger.snapshot(self) -> Ledger { self }

// Applies a report, or returns false if it's out of date. The track and all of the vessel's pairs
// change in one step, so no reader or other feed finds roles that don't fit the tracks.
pub fn record(report: Report) -> Bool {
  claim result == (Board.accept returned true)
  claim before Board.set_pair(_, _, _) { Board.accept returned true }

  atomic Board {
    if not Board.accept(report) { return false }
    for change in Board.changes(report.vessel) {
      Board.set_pair(report.vessel, change.other, change.ruling)
    }
  }

  if Board.has_update() { update_ready.wake_all() }
  true
}

// Waits until some tables have changed, and returns all that have, so both sides of a pair always
// come together. Returns none once the task is canceled and nothing is left to show.
pub fn next_update() -> List<VesselTable>? {
  _ = update_ready.wait_until(forever, () => Board.has_update())
  if not Board.has_update() { return none }
  tables = Board.take_update()
  update_taken.wake_all()
  tables
}

// Waits until `next_update` has taken the changes so far, if there are any.
pub fn wait_until_shown() {
  if Board.has_update() { _ = update_taken.wait(forever) }
}
