fn line(number: cargo.PieceNumber) -> Line {
  Line { id: PieceId { waybill: "074-00000001", number }, weight_kg: 2, category: "FOOD" }
}

type Slot = Int where 1 <= it <= 20

// Each of `changes` names the pieces that go on or come off before the next version.
test "each version reads back as it was issued, from just a few rows" (changes: List<[Slot; 2]>) {
  var manifests: Manifests = store.Table(), issued = List<List<Line>>(), since_whole = 0
  var aboard = Set.of(List.filled_by(15, at => at + 1))
  for latest, slots in changes {
    for slot in slots {
      if not aboard.swap_remove(slot) { aboard.add(slot) }
    }

    lines = aboard.keys().sorted().map(number => line(number))
    contents = next_contents(manifests, "KL641", latest, lines)
    expect contents.totals()
      == Totals { piece_count: lines.size, weight: Kilograms.units(2_000 * lines.size) }

    since_whole = if contents is :amended(it) {
      since_whole + 1 + it.added.size + it.removed.size
    } else {
      0
    }

    expect since_whole <= lines.size
    manifests.insert(("KL641", latest + 1), Manifest { at: Moment.epoch(), by: "sue", contents })
    issued.push(lines)
  }

  for at, lines in issued { expect lines_of(manifests, "KL641", at + 1) == lines }
}

test "a manifest that an earlier release saved keeps its lines" {
  saved = ManifestV1 { at: Moment.epoch(), by: "sue", lines: [line(1), line(2)] }
  expect Manifest.upgrade(saved)
    == Manifest { at: Moment.epoch(), by: "sue", contents: :whole([line(1), line(2)]) }
}
