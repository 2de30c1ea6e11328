// Decides whether a flight's cargo may fly, and which pieces are responsible if it may not.
import json { Json }
import ./cargo { Piece, PieceId }
import ./goods { Category, Incompatibilities }

pub data Aboard { id: PieceId, piece: Piece }

// A piece may be in `incompatible` as well as in one of the first two lists.
pub data Blockers is Json {
  unscreened: List<PieceId>,
  failed_screening: List<PieceId>,
  incompatible: List<PieceId>,
  pairs: List<(Category, Category)>,  // the table's rows that apply
}

pub fn Blockers.is_empty(self) -> Bool {
  @unscreened.is_empty() and @failed_screening.is_empty() and @incompatible.is_empty()
}

// Every piece has passed screening, and no two are in the table.
pub spec fn is_safe(load: [Aboard], forbidden: Incompatibilities) -> Bool {
  every one in load {
    one.piece.screening is :passed and every other in load {
      forbidden.row((one.piece.category, other.piece.category)) is none
    }
  }
}

spec fn clashes(one: Aboard, load: [Aboard], forbidden: Incompatibilities) -> Bool {
  any other in load {
    forbidden.row((one.piece.category, other.piece.category)) is not none
      or forbidden.row((other.piece.category, one.piece.category)) is not none
  }
}

spec fn carries(load: [Aboard], category: Category) -> Bool {
  any one in load { one.piece.category == category }
}

pub fn find_blockers(load: [Aboard], forbidden: Incompatibilities) -> Blockers {
  claim result.is_empty() == is_safe(load, forbidden)

  // Each list names the pieces responsible, and no others.
  claim result.unscreened
    == load.filter(one => one.piece.screening is :unscreened).map(one => one.id)
  claim result.failed_screening
    == load.filter(one => one.piece.screening is :failed).map(one => one.id)
  claim result.incompatible == load.filter(one => clashes(one, load, forbidden)).map(one => one.id)

  // The pairs are the table's rows that have both of their categories aboard.
  claim every a: Category, b: Category {
    result.pairs.has((a, b))
      == (forbidden.row((a, b)) is not none and carries(load, a) and carries(load, b))
  }

  clashing = clashing_categories(load, forbidden)
  Blockers {
    unscreened: load.filter(one => one.piece.screening is :unscreened).map(one => one.id),
    failed_screening: load.filter(one => one.piece.screening is :failed).map(one => one.id),
    incompatible: load.filter(one => clashing.has(one.piece.category)).map(one => one.id),
    pairs: pairs_among(clashing.sorted(), forbidden),
  }
}

// This compares categories and not pieces, since there are far fewer of them.
fn clashing_categories(load: [Aboard], forbidden: Incompatibilities) -> List<Category> {
  claim every one in load {
    result.has(one.piece.category) == clashes(one, load, forbidden)
  }

  claim every category in result { carries(load, category) }

  present = categories_in(load)
  present.filter(a => present.any(b => forbidden.has((a, b)) or forbidden.has((b, a))))
}

fn categories_in(load: [Aboard]) -> List<Category> {
  claim every one in load { result.has(one.piece.category) }
  claim every category in result {
    any one in load { one.piece.category == category }
  }

  var present = List<Category>()
  for one in load { present.push_unique(one.piece.category) }
  present
}

fn pairs_among(categories: [Category], forbidden: Incompatibilities) -> List<(Category, Category)> {
  claim every a: Category, b: Category {
    result.has((a, b))
      == (categories.has(a) and categories.has(b) and forbidden.row((a, b)) is not none)
  }

  categories.flat_map(a => categories.filter(b => forbidden.has((a, b))).map(b => (a, b)))
}
