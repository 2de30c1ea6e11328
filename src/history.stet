// What can happen to a piece. Its history has an entry for each time that something did.
import json { Json }
import server/saved_state { Tx }
import server/store
import ./cargo { Airport, PieceKey, PieceNumber, Place, WaybillNumber, Weight }
import ./words { Words }

pub data Entry is Json { at: Moment, by: Text, event: Event }

pub type Event =
  | accepted(Acceptance)
  | screened(Check)
  | assigned(Assignment)
  | offloaded(Offload)
  | departed(Departure)
  | arrived(Arrival)
  | delivered(Receipt)
  | missing(Loss)
  | found(Recovery)
  | reweighed(Reweighing)

pub Event is Json { tag = :member("type") }

pub data Acceptance { airport: Airport }

pub data Assignment { flight: Text }
pub data Offload { flight: Text, reason: Words }
pub data Departure { flight: Text, manifest_version: Int }
pub data Arrival { flight: Text, airport: Airport }
pub data Receipt { airport: Airport, received_by: Words }

// It has no flight if the piece was in a warehouse.
pub data Loss { airport: Airport, flight: Text?, reason: Words }
pub data Recovery { airport: Airport }

pub data Reweighing { from_kg: Weight, to_kg: Weight, reason: Words }

pub type Verdict = passed | failed

pub data Check is Json { result: Verdict, method: Words, note: Words? }

// A pass needs the piece at hand, but its image can still fail it after take-off, or while it's
// missing.
pub fn Check.reaches(self, place: Place) -> Bool {
  place is :warehouse(_) | :assigned(_)
    or (place is :in_air(_) | :missing(_) and @result is :failed)
}

// Each piece's entries are numbered from 0.
pub type History = store.Table<(WaybillNumber, PieceNumber, Int), Entry>
pub type EntryKey = (WaybillNumber, PieceNumber, Int)

pub fn add_entry(edit entries: History, tx: Tx, key: PieceKey, take event: Event) {
  claim only_grew(old entries, entries)
  claim only_recorded(old entries, entries, tx, old event, other => other == key)
  claim every other: PieceKey {
    entries.count_in(:under(other)) == (old entries).count_in(:under(other)) + Int(other == key)
  }

  position = entries.count_under(key)
  entries.insert((key.0, key.1, position), Entry { at: tx.now, by: tx.user_id, event })
}

// Every entry that was there still is, unchanged.
pub spec fn only_grew(before: History, after: History) -> Bool {
  every key: EntryKey {
    before.row(key) is none or identical(after.row(key), before.row(key))
  }
}

// Each new entry is for one of the chosen pieces, and has this event, the user and the time.
pub spec fn only_recorded(
  before: History,
  after: History,
  tx: Tx,
  event: Event,
  is_chosen: fn(PieceKey) -> Bool,
) -> Bool {
  every key: EntryKey {
    if before.row(key) is none and after.row(key) is some(entry) {
      is_chosen((key.0, key.1)) and entry == Entry { at: tx.now, by: tx.user_id, event }
    }
  }
}
