// A manifest is the list of what was aboard a flight when it was issued. It never changes: a flight
// gets a new version instead.
import json { Json }
import server/saved_state { Tx }
import server/store
import ./cargo { Kilograms, PieceId, Weight }
import ./goods { Category }
import ./words { Words }

pub data Line is Json { id: PieceId, weight_kg: Weight, category: Category }

pub type Manifests = store.Table<(Text, Int), Manifest>  // by flight and version

pub data Manifest { at: Moment, by: Text, contents: Contents }

// A version is usually saved as its differences from the one before, so that a small change to a
// large flight takes little room. `lines_of` reads either kind.
pub type Contents = whole(List<Line>) | amended(Amendment)

pub data Amendment {
  added: List<Line>,
  removed: List<Line>,
  totals: Totals,  // of all the version's lines
  backlog: Int,    // the amendments since the last whole version, plus their lines
}

pub data Totals { piece_count: Int, weight: Kilograms }

pub Manifest is store.Row {
  version = 2
  fn upgrade(take old: ManifestV1) -> Manifest {
    Manifest { at: old.at, by: old.by, contents: :whole(old.lines) }
  }
}

data ManifestV1 { at: Moment, by: Text, lines: List<Line> }
pub ManifestV1 is store.Row

fn totals_of(lines: [Line]) -> Totals {
  Totals { piece_count: lines.size, weight: lines.sum(line => line.weight_kg) }
}

pub fn Contents.totals(self) -> Totals {
  match self {
    :whole(lines) => totals_of(lines)
    :amended(amendment) => amendment.totals
  }
}

// Whether this version of a flight's manifest has the line.
pub spec fn lists(manifests: Manifests, flight_id: Str, version: Int, line: Line) -> Bool {
  if version < 1 { return false }
  issued = manifests.row((flight_id, version)) else return false
  match issued.contents {
    :whole(lines) => lines.has(line)
    :amended(it) => it.added.has(line)
      or (not it.removed.has(line) and lists(manifests, flight_id, version - 1, line))
  }
}

// All of a version's lines, in the order of their pieces' ids.
pub fn lines_of(manifests: Manifests, flight_id: Str, version: Int) -> List<Line> {
  claim every line: Line {
    result.has(line) == lists(manifests, flight_id, version, line)
  }

  claim result.all_distinct(line => line)

  var found = Set<Line>(), gone = Set<Line>(), at = version
  while at >= 1 {
    invariant every line: Line {
      lists(manifests, flight_id, version, line)
        == (found.has(line) or (not gone.has(line) and lists(manifests, flight_id, at, line)))
    }

    issued = manifests.get((flight_id, at)) else break
    match issued.contents {
      :whole(lines) => {
        found.extend(without(lines, gone))
        break
      }
      :amended(it) => {
        found.extend(without(it.added, gone))
        gone.extend(it.removed)
      }
    }

    at -= 1
  }

  found.into_list().sorted_by(line => line.id.key())
}

fn without(lines: [Line], unwanted: Set<Line>) -> List<Line> {
  claim every line: Line {
    result.has(line) == (lines.has(line) and not unwanted.has(line))
  }

  lines.filter(line => not unwanted.has(line))
}

// Saves these lines as the version after `latest`.
pub fn add_version(edit manifests: Manifests, tx: Tx, flight_id: Str, latest: Int, lines: [Line]) {
  require latest >= 0
  claim manifests.differs_only_at(old manifests, (flight_id, latest + 1))
  claim (old manifests).row((flight_id, latest + 1)) is none
  claim manifests.row((flight_id, latest + 1)) is some(issued)
    and issued.at == tx.now
    and issued.by == tx.user_id
    and issued.contents.totals().piece_count == lines.size
    and issued.contents.totals().weight == lines.sum(line => line.weight_kg)
  claim every line: Line {
    lists(manifests, flight_id, latest + 1, line) == lines.has(line)
  }

  claim every id: Text, version: Int, line: Line {
    if id != flight_id or version <= latest {
      lists(manifests, id, version, line) == lists(old manifests, id, version, line)
    }
  }

  contents = next_contents(manifests, flight_id, latest, lines)
  manifests.insert((flight_id, latest + 1), Manifest { at: tx.now, by: tx.user_id, contents })
}

// The lines are saved whole once the backlog would be longer than they are. That keeps reading
// quick, and at most doubles the room that's used.
fn next_contents(manifests: Manifests, flight_id: Str, latest: Int, lines: [Line]) -> Contents {
  claim every line: Line {
    lines.has(line) == match result {
      :whole(all) => all.has(line)
      :amended(it) => it.added.has(line)
        or (not it.removed.has(line) and lists(manifests, flight_id, latest, line))
    }
  }

  previous = manifests.get((flight_id, latest)) else return :whole(lines)
  listed = lines_of(manifests, flight_id, latest)
  (added, removed) = (without(lines, Set.of(listed)), without(listed, Set.of(lines)))
  so_far = if previous.contents is :amended(it) { it.backlog } else { 0 }
  backlog = so_far + 1 + added.size + removed.size
  if backlog > lines.size { return :whole(lines) }
  :amended(Amendment { added, removed, totals: totals_of(lines), backlog })
}

// Why a manifest is no longer the list of what is aboard.
pub data Withdrawal is Json { at: Moment, by: Text, cause: Cause }

pub type Cause =
  | reopened(Reason)
  | offload(Reason)
  | failed_screening(FailedPiece)
  | new_incompatibility(NewPair)
  | missing(Reason)

pub Cause is Json { tag = :member("type") }

pub data Reason is Json { reason: Words }
pub data FailedPiece { piece: PieceId }
pub data NewPair { first: Category, second: Category }
