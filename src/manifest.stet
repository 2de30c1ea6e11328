// A manifest is the list of what was aboard a flight when it was issued. It never changes: a flight
// gets a new version instead.
import json { Json }
import ./cargo { PieceId, Weight }
import ./clearance { Aboard }
import ./goods { Category }
import ./words { Words }

pub data Line is Json { id: PieceId, weight_kg: Weight, category: Category }

pub data Manifest { at: Moment, by: Text, lines: List<Line> }

pub fn lines_for(load: [Aboard]) -> List<Line> {
  load.map(one => Line { id: one.id, weight_kg: one.piece.weight, category: one.piece.category })
}

// Why a manifest is no longer the list of what is aboard.
pub data Withdrawal is Json { at: Moment, by: Text, cause: Cause }

pub type Cause =
  | reopened(Reason)
  | offload(Reason)
  | failed_screening(FailedPiece)
  | new_incompatibility(NewPair)

pub Cause is Json { tag = :member("type") }

pub data Reason is Json { reason: Words }
pub data FailedPiece { piece: PieceId }
pub data NewPair { first: Category, second: Category }
