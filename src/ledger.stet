// Each vessel's latest track and her table of roles, shared by the feeds and the display.
import ./approach { Miles }
import ./encounter { Ruling }
import ./report { Report, Track }
import ./tables { Tables }

pub type Ledger {
  distance: Miles,
  pub readonly tracks: Map<Text, Track> = Map(),
  pub readonly tables: Tables = Tables.new(),
}

pub shared port Board = Ledger { accept, changes, set_pair, snapshot }

pub fn Ledger.new(distance: Miles) -> Ledger { Ledger { distance } }

// A pair's new roles, as the vessel that has just reported sees them. None ends the pair.
pub data Change { other: Text, ruling: Ruling? }

// Makes the report the vessel's latest, or returns false if it's older than that.
fn Ledger.accept(edit self, report: Report) -> Bool {
  claim result
    == not ((old @tracks).get(report.vessel) is some(latest) and report.track.time < latest.time)
  claim if result {
    @tracks.get(report.vessel) is some(track) and identical(track, report.track)
  } else {
    identical(self, old self)
  }

  // The harm: no vessel is ever forgotten, or moved back to an earlier time.
  claim every vessel, before in old @tracks {
    @tracks.get(vessel) is some(after) and after.time >= before.time
  }

  if @tracks.get(report.vessel) is some(latest) and report.track.time < latest.time { return false }
  @tracks[report.vessel] = report.track
  true
}

// The vessel's pairs whose roles no longer fit the latest tracks.
fn Ledger.changes(self, vessel: Str) -> List<Change> {
  own_track = @tracks.get(vessel) else panic("the vessel's report was accepted")
  var changes = List<Change>()
  for other, other_track in @tracks {
    if other == vessel { continue }
    ruling = approach.assess(own_track, other_track, @distance)
      .map(near => encounter.classify(near.own_bearing, near.other_bearing))
    if ruling != @tables.ruling(vessel, other) { changes.push(Change { other, ruling }) }
  }

  changes
}

fn Ledger.set_pair(edit self, own: Str, other: Str, ruling: Ruling?) {
  @tables.set_pair(own, other, ruling)
}

fn Ledger.snapshot(self) -> Ledger { self }

// Applies a report, or returns false if it's out of date. The track and all of the vessel's pairs
// change in one step, so no reader or other feed finds roles that don't fit the tracks.
pub fn record(report: Report) -> Bool {
  claim result == (Board.accept returned true)
  claim before Board.set_pair(_, _, _) { Board.accept returned true }

  atomic Board {
    if not Board.accept(report) { return false }
    for change in Board.changes(report.vessel) {
      Board.set_pair(report.vessel, change.other, change.ruling)
    }
  }

  true
}
