// The history of the table of goods. It has an entry for each pair that was added or removed.
import json { Json }
import server/saved_state { Tx }
import server/store
import ./goods { Category, Pair }

pub data PairEntry is Json { at: Moment, by: Text, event: PairEvent }

// The categories are in the table's order, and a removal has the reason that the pair had.
pub type PairEvent = added(Pair) | removed(Pair)

pub PairEvent is Json { tag = :member("type") }

pub fn PairEvent.key(self) -> (Category, Category) {
  match self {
    :added(pair) | :removed(pair) => (pair.first, pair.second)
  }
}

// Entries are numbered from 0, so they stay in order even if the clock is set back.
pub type PairHistory = store.Table<Int, PairEntry>

pub fn add_entry(edit entries: PairHistory, tx: Tx, take event: PairEvent) {
  entries.insert(entries.size(), PairEntry { at: tx.now, by: tx.user_id, event })
}
