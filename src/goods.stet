// Categories of goods, and the table of those that can't fly together.
import json { Json }
import server/store
import ./words { Words }

const code_bytes = ascii_set_where(c => c is 'A'..='Z' | '0'..='9' | '-' | '_')

// A category has just one spelling, so that goods can't slip past the table under another.
pub type Category = Text
  where 1 <= it.size <= 32 and it.skip(0, code_bytes) == it.size,
    "must be 1 to 32 capital letters, digits, dashes or underscores"

// Checking a flight compares every two of its categories.
pub const max_categories = 250

// Each pair is stored once, under its `pair_key`.
pub type Incompatibilities = store.Table<(Category, Category), Incompatibility>

pub data Incompatibility { reason: Words }

// A row of that table, with its key.
pub data Pair is Json { first: Category, second: Category, reason: Words }

pub fn pair_key(a: Category, b: Category) -> (Category, Category) {
  if a <= b { (a, b) } else { (b, a) }
}
