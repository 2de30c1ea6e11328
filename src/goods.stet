// Categories of goods, the table of those that can't fly together, and that table's history. Their
// routes are in categories.stet and pairs.stet.
import json { Json }
import server/saved_state { Tx }
import server/store
import ./words { Words }

const code_bytes = ascii_set_where(c => c is 'A'..='Z' | '0'..='9' | '-' | '_')

// A category has just one spelling, so that goods can't slip past the table under another.
pub type Category = Text
  where 1 <= it.size <= 32 and it.skip(0, code_bytes) == it.size,
    "must be 1 to 32 capital letters, digits, dashes or underscores"

// Checking a flight compares every two of its categories.
pub const max_categories = 250

// Each pair is stored once, under its `pair_key`.
pub type Incompatibilities = store.Table<(Category, Category), Incompatibility>

pub data Incompatibility { reason: Words }

// A row of that table, with its key.
pub data Pair is Json { first: Category, second: Category, reason: Words }

pub fn pair_key(a: Category, b: Category) -> (Category, Category) {
  if a <= b { (a, b) } else { (b, a) }
}

// The history has an entry for each pair that was added or removed.
pub data PairEntry is Json { at: Moment, by: Text, event: PairEvent }

// The categories are in the table's order, and a removal has the reason that the pair had.
pub type PairEvent = added(Pair) | removed(Pair)

pub PairEvent is Json { tag = :member("type") }

pub fn PairEvent.key(self) -> (Category, Category) {
  match self {
    :added(pair) | :removed(pair) => (pair.first, pair.second)
  }
}

// Entries are numbered from 0, so they stay in order even if the clock is set back.
pub type PairHistory = store.Table<Int, PairEntry>

pub fn add_pair_entry(edit entries: PairHistory, tx: Tx, take event: PairEvent) {
  entries.insert(entries.size(), PairEntry { at: tx.now, by: tx.user_id, event })
}
