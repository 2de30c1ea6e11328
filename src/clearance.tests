import server/store
import ./cargo { Screening }
import ./goods { Incompatibility }

fn blockers_of(pieces: [(Category, Screening)]) -> Blockers {
  var forbidden: Incompatibilities = store.Table(), loaded = List<Aboard>()
  for other in ["FOOD", "FUEL"] {
    forbidden.put(("ACID", other), Incompatibility { reason: "leaks" })
  }

  for at, (category, screening) in pieces {
    piece = Piece { weight: 1, category, screening, place: :assigned("KL641") }
    loaded.push(Aboard { id: PieceId { waybill: "074-00000001", number: at + 1 }, piece })
  }

  find_blockers(loaded, forbidden)
}

fn numbers(ids: [PieceId]) -> List<Int> { ids.map(id => Int(id.number)) }

expect blockers_of([]).is_empty()
expect blockers_of([("ACID", :passed), ("ACID", :passed), ("MAIL", :passed)]).is_empty()

// Sharing a category that they can't fly with doesn't make two categories incompatible.
expect blockers_of([("FOOD", :passed), ("FUEL", :passed)]).is_empty()

test "every piece on either side of a pair is named, and no bystander" {
  found = blockers_of([
    ("FOOD", :passed),
    ("MAIL", :unscreened),
    ("ACID", :failed),
    ("MAIL", :passed),
    ("FOOD", :passed),
  ])
  expect numbers(found.unscreened) == [2] and numbers(found.failed_screening) == [3]
  expect numbers(found.incompatible) == [1, 3, 5]
  expect found.pairs == [("ACID", "FOOD")]
}
