// The vessels that have been heard, and with --watch, how they're lost and come back.
import ./encounter { Who, which_of }
import ./pairs { Lookout }
import ./report { Report, Track }
import ./tables { Tables }

const max_silence = 10m  // With --watch, a vessel that falls further behind a report is lost.

pub type Fleet {
  pub readonly hampered: Set<Text>,
  pub readonly tracks: Map<Text, Track> = Map(),  // each vessel's latest
  pub readonly lost: Set<Text> = Set(),
  pub readonly active: Map<Text, Track> = Map(),  // the tracks that each report is compared with
}
  claim every vessel in @lost { @tracks.has(vessel) }

  // Only a lost vessel is ever retired, which leaves her out of `active`.
  claim every vessel, track in @active { identical(@tracks.get(vessel), track) }
  claim every vessel: Text {
    if @tracks.has(vessel) and not @active.has(vessel) { @lost.has(vessel) }
  }

  claim every method { identical(@hampered, old @hampered) }

pub fn Fleet.new(take hampered: Set<Text>) -> Fleet { Fleet { hampered } }

pub spec fn Fleet.who_is_hampered(self, own: Str, other: Str) -> Who {
  which_of(@hampered.has(own), @hampered.has(other))
}

// A retired vessel is in no pair, and two lost vessels aren't a pair.
pub spec fn Fleet.allows_pairs(self, tables: Tables) -> Bool {
  every a: Text, b: Text {
    tables.pair(a, b) is none or (@active.has(a) and not (@lost.has(a) and @lost.has(b)))
  }
}

pub spec fn is_left_behind(tracks: Map<Text, Track>, report: Report, vessel: Str) -> Bool {
  tracks.get(vessel) is some(track) and report.track.time - track.time > 10m
}

pub spec fn is_lost_or_back(before: Set<Text>, after: Set<Text>, vessel: Str) -> Bool {
  before.has(vessel) != after.has(vessel)
}

// Her table is new, or it names a vessel, perhaps herself, who has been lost or has come back.
pub spec fn has_news(tables: Tables, before: Fleet, after: Fleet, vessel: Str) -> Bool {
  after.tracks.has(vessel) != before.tracks.has(vessel)
    or is_lost_or_back(before.lost, after.lost, vessel)
    or any other: Text {
      tables.pair(vessel, other) is not none and is_lost_or_back(before.lost, after.lost, other)
    }
}

// All that the fleet's going from `before` to `after` does to the tables: it ends the pairs whose
// vessels are both lost, and makes the tables that have news due.
pub spec fn follows_fleet(earlier: Tables, tables: Tables, before: Fleet, after: Fleet) -> Bool {
  (every a: Text, b: Text {
    ends = after.lost.has(a) and after.lost.has(b)
    identical(tables.pair(a, b), if ends { none } else { earlier.pair(a, b) })
  })
    and every a: Text {
      tables.unshown.has(a) == (earlier.unshown.has(a) or has_news(earlier, before, after, a))
    }
}

// Makes the report its vessel's latest. With --watch, that brings her back and may lose others.
// Her own pairs are left for the caller to judge.
pub fn Fleet.hear(edit self, edit tables: Tables, lookout: Lookout, report: Report) {
  proved require @allows_pairs(tables)
  proved require lookout.watch is not none or every vessel: Text { not @lost.has(vessel) }

  claim @allows_pairs(tables)
  claim every vessel: Text {
    before = (old @tracks).get(vessel)
    identical(@tracks.get(vessel), if vessel == report.vessel { report.track } else { before })
  }

  claim every vessel: Text {
    @lost.has(vessel)
      == (lookout.watch is not none
        and vessel != report.vessel
        and ((old @lost).has(vessel) or is_left_behind(@tracks, report, vessel)))
  }

  claim follows_fleet(old tables, tables, old self, self)

  own = report.vessel
  if edit @tracks.get(own) is some(latest) {
    latest = report.track
  } else {
    @tracks[own] = report.track
    tables.mark_unshown(own)
  }

  @active[own] = report.track
  if lookout.watch is none { return }

  behind = left_behind(@active, report)
  changed = update_lost(edit @lost, own, behind)
  announce_all(edit tables, @lost, changed)
  retire_unpaired(edit @active, tables, behind)
}

fn left_behind(tracks: Map<Text, Track>, report: Report) -> List<Text> {
  claim every vessel: Text { result.has(vessel) == is_left_behind(tracks, report, vessel) }

  var behind = List<Text>()
  for vessel, track in tracks {
    if report.track.time - track.time > max_silence { behind.push(vessel) }
  }

  behind
}

// Brings back the reporting vessel, and loses those that her report leaves `behind`. Returns all
// that this changes.
fn update_lost(edit lost: Set<Text>, own: Text, behind: [Text]) -> List<Text> {
  proved require not behind.has(own)

  claim every vessel: Text {
    lost.has(vessel) == (behind.has(vessel) or ((old lost).has(vessel) and vessel != own))
  }

  claim every vessel: Text {
    result.has(vessel) == is_lost_or_back(old lost, lost, vessel)
  }

  var changed = List<Text>()
  if lost.swap_remove(own) { changed.push(own) }
  for vessel in behind {
    if lost.add(vessel) { changed.push(vessel) }
  }

  changed
}

// Makes the tables that name a vessel due, now that she's lost or back, and ends any pair of hers
// in which both are lost.
fn announce(edit tables: Tables, lost: Set<Text>, vessel: Text) {
  claim every a: Text, b: Text {
    ends = (a == vessel or b == vessel) and lost.has(a) and lost.has(b)
    identical(tables.pair(a, b), if ends { none } else { (old tables).pair(a, b) })
  }

  claim every a: Text {
    tables.unshown.has(a)
      == ((old tables.unshown).has(a) or a == vessel or (old tables).pair(vessel, a) is not none)
  }

  tables.mark_unshown(vessel)
  partners = tables.partners(vessel)
  for at, partner in partners {
    invariant every a: Text, b: Text {
      is_done = (a == vessel and partners[..at].has(b)) or (b == vessel and partners[..at].has(a))
      ends = is_done and lost.has(a) and lost.has(b)
      identical(tables.pair(a, b), if ends { none } else { (old tables).pair(a, b) })
    }

    invariant every a: Text {
      tables.unshown.has(a) == ((old tables.unshown).has(a) or a == vessel or partners[..at].has(a))
    }

    tables.mark_unshown(partner)
    if lost.has(vessel) and lost.has(partner) { tables.set_pair(vessel, partner, none) }
  }
}

fn announce_all(edit tables: Tables, lost: Set<Text>, vessels: [Text]) {
  claim every a: Text, b: Text {
    ends = (vessels.has(a) or vessels.has(b)) and lost.has(a) and lost.has(b)
    identical(tables.pair(a, b), if ends { none } else { (old tables).pair(a, b) })
  }

  claim every a: Text {
    tables.unshown.has(a)
      == ((old tables.unshown).has(a)
        or vessels.has(a)
        or any b: Text { vessels.has(b) and (old tables).pair(a, b) is not none })
  }

  for at, vessel in vessels {
    invariant every a: Text, b: Text {
      ends = (vessels[..at].has(a) or vessels[..at].has(b)) and lost.has(a) and lost.has(b)
      identical(tables.pair(a, b), if ends { none } else { (old tables).pair(a, b) })
    }

    invariant every a: Text {
      tables.unshown.has(a)
        == ((old tables.unshown).has(a)
          or vessels[..at].has(a)
          or any b: Text { vessels[..at].has(b) and (old tables).pair(a, b) is not none })
    }

    announce(edit tables, lost, vessel)
  }
}

// A long log is mostly ships that have left. One that's lost and in no pair can't begin one, so
// reports needn't be compared with her until she's back.
fn retire_unpaired(edit active: Map<Text, Track>, tables: Tables, lost: [Text]) {
  claim every vessel: Text {
    is_retired = lost.has(vessel) and not tables.is_paired(vessel)
    identical(active.get(vessel), if is_retired { none } else { (old active).get(vessel) })
  }

  for vessel in lost {
    if not tables.is_paired(vessel) { active.swap_remove(vessel) }
  }
}
