// Every vessel's table of roles. Only `set_pair` can change them, and it writes both sides.
import ./encounter { Ruling }

pub type Tables { by_vessel: Map<Text, Map<Text, Ruling>> = Map() }
  // Each pair is in both vessels' tables, mirrored, or in neither.
  claim every a: Text, b: Text {
    @ruling(b, a) == @ruling(a, b).map(ruling => ruling.mirrored())
  }

pub fn Tables.new() -> Tables { Tables {} }

// What `own`'s table says about `other`.
pub fn Tables.ruling(self, own: Str, other: Str) -> Ruling? {
  rows = try @by_vessel.get(own)
  rows.get(other)
}

// The rows have all that the vessel's table has and nothing else, with no pair twice.
pub spec fn are_rows_of(rows: [(Text, Ruling)], tables: Tables, vessel: Str) -> Bool {
  (every row in rows { tables.ruling(vessel, row.0) == row.1 })
    and (every other: Text {
      tables.ruling(vessel, other) is none or any row in rows { row.0 == other }
    })
    and every j in 0..rows.size {
      every i in 0..j { rows[i].0 != rows[j].0 }
    }
}

// The vessel's table, in order of the other vessels' ids.
pub fn Tables.rows(self, vessel: Str) -> List<(Text, Ruling)> {
  claim are_rows_of(result, self, vessel)

  rows = @by_vessel.get(vessel) else return []
  rows.map((other, ruling) => (copy other, ruling)).sorted_by(row => row.0[..])
}

// Sets a pair's roles as `own` sees them, or with none, takes the pair out of both tables.
pub fn Tables.set_pair(edit self, own: Str, other: Str, ruling: Ruling?) {
  require own != other

  claim @ruling(own, other) == ruling
  claim every a: Text, b: Text {
    (a == own and b == other)
      or (a == other and b == own)
      or @ruling(a, b) == (old self).ruling(a, b)
  }

  set_row(edit @by_vessel, own, other, ruling)
  set_row(edit @by_vessel, other, own, ruling.map(roles => roles.mirrored()))
}

fn set_row(edit by_vessel: Map<Text, Map<Text, Ruling>>, own: Str, other: Str, ruling: Ruling?) {
  edit rows = by_vessel.get_or_insert(own, Map())
  if ruling is some(roles) { rows[other] = roles } else { _ = rows.swap_remove(other) }
}

test "a vessel gives way to one neighbour and is owed way by another" {
  giving_way = Ruling { situation: :crossing, keeps_clear: :own }
  standing_on = Ruling { situation: :crossing, keeps_clear: :other }
  var tables = Tables.new()
  tables.set_pair("B", "C", giving_way)
  tables.set_pair("A", "B", giving_way)
  expect tables.rows("B") == [("A", standing_on), ("C", giving_way)]

  tables.set_pair("C", "B", none)
  expect tables.rows("B") == [("A", standing_on)]
  expect tables.rows("C").is_empty()
}
