// Every vessel's table of roles. Only `set_pair` can change them, and it writes both sides.
import ./encounter { Ruling }
import ./pairs { Pair, shown }

pub type Tables {
  by_vessel: Map<Text, Map<Text, Pair>> = Map(),
  pub readonly unshown: Set<Text> = Set(),  // the vessels whose tables are due to be shown
}
  // Each pair is in both vessels' tables, mirrored and with the same figures, or in neither.
  claim every a: Text, b: Text {
    @ruling(b, a) == @ruling(a, b).map(ruling => ruling.mirrored())
      and @pair(b, a)?.figures == @pair(a, b)?.figures
  }

  claim every vessel: Text { @pair(vessel, vessel) is none }

pub data Row { other: Text, pair: Pair, is_lost: Bool }

pub fn Tables.new() -> Tables { Tables {} }

// What `own`'s table says about `other`.
pub fn Tables.pair(self, own: Str, other: Str) -> Pair? {
  rows = try @by_vessel.get(own)
  rows.get(other)
}

pub spec fn Tables.ruling(self, own: Str, other: Str) -> Ruling? { @pair(own, other)?.ruling }

pub spec fn has_same_pairs(before: Tables, after: Tables) -> Bool {
  every a: Text, b: Text { identical(after.pair(a, b), before.pair(a, b)) }
}

// The pair has other roles or other figures.
pub spec fn pair_differs(before: Tables, after: Tables, own: Str, other: Str) -> Bool {
  shown(before.pair(own, other)) != shown(after.pair(own, other))
}

// The rows have all that the vessel's table has and nothing else, with no pair twice.
pub spec fn are_rows_of(rows: [Row], tables: Tables, vessel: Str) -> Bool {
  (every row in rows { tables.pair(vessel, row.other) == row.pair })
    and (every other: Text {
      tables.pair(vessel, other) is none or any row in rows { row.other == other }
    })
    and every j in 0..rows.size {
      every i in 0..j { rows[i].other != rows[j].other }
    }
}

// The vessel's table, in order of the other vessels' ids.
pub fn Tables.rows(self, vessel: Str, lost: Set<Text>) -> List<Row> {
  claim are_rows_of(result, self, vessel)
  claim every row in result { row.is_lost == lost.has(row.other) }

  rows = @by_vessel.get(vessel) else return []
  rows
    .map((other, pair) => Row { other, pair, is_lost: lost.has(other) })
    .sorted_by(row => row.other[..])
}

// The vessels that this one is paired with.
pub fn Tables.partners(self, vessel: Str) -> List<Text> {
  claim every other: Text { result.has(other) == (@pair(vessel, other) is not none) }

  rows = @by_vessel.get(vessel) else return []
  rows.keys()
}

pub fn Tables.is_paired(self, vessel: Str) -> Bool {
  claim result or every other: Text { @pair(vessel, other) is none }

  @by_vessel.get(vessel) is some(rows) and not rows.is_empty()
}

// Makes a table due to be shown, for a change that isn't to one of its pairs.
pub fn Tables.mark_unshown(edit self, vessel: Str) {
  claim every a: Text { @unshown.has(a) == ((old @unshown).has(a) or a == vessel) }
  claim has_same_pairs(old self, self)

  @unshown.add(vessel)
}

pub fn Tables.take_unshown(edit self) -> Set<Text> {
  claim identical(result, old @unshown) and @unshown.is_empty()
  claim has_same_pairs(old self, self)

  replace(edit @unshown, Set())
}

// Sets a pair as `own` sees it, or with none, takes it out of both tables. They become due to be
// shown if an officer could tell the difference.
pub fn Tables.set_pair(edit self, own: Str, other: Str, pair: Pair?) {
  require own != other

  claim identical(@pair(own, other), pair)
  claim every a: Text, b: Text {
    (a == own and b == other)
      or (a == other and b == own)
      or identical(@pair(a, b), (old self).pair(a, b))
  }

  claim every a: Text {
    is_changed = (a == own or a == other) and pair_differs(old self, self, own, other)
    @unshown.has(a) == ((old @unshown).has(a) or is_changed)
  }

  previous = set_row(edit @by_vessel, own, other, pair)
  _ = set_row(edit @by_vessel, other, own, pair.map(seen => seen.mirrored()))
  if shown(pair) != shown(previous) {
    @unshown.add(own)
    @unshown.add(other)
  }
}

// Returns what the row had before.
fn set_row(edit by_vessel: Map<Text, Map<Text, Pair>>, own: Str, other: Str, pair: Pair?) -> Pair? {
  edit rows = by_vessel.get_or_insert(own, Map())
  if pair is some(seen) { rows.put(other, seen) } else { rows.swap_remove(other) }
}

test "a vessel gives way to one neighbour and is owed way by another" {
  giving_way = Pair { ruling: Ruling { situation: :crossing, keeps_clear: :own } }
  standing_on = Pair { ruling: Ruling { situation: :crossing, keeps_clear: :other } }
  lost = Set<Text>()
  var tables = Tables.new()
  tables.set_pair("B", "C", giving_way)
  tables.set_pair("A", "B", giving_way)
  expect tables.rows("B", lost) == [
    Row { other: "A", pair: standing_on, is_lost: false },
    Row { other: "C", pair: giving_way, is_lost: false },
  ]

  tables.set_pair("C", "B", none)
  expect tables.rows("B", lost) == [Row { other: "A", pair: standing_on, is_lost: false }]
  expect tables.rows("C", lost).is_empty()
}
