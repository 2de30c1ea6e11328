// Recording a piece's security check.
import error
import server/http { Request, Response }
import server/saved_state { Tx }
import server/verbs { Verbs }
import ./access { Screener }
import ./cargo { PieceId, Screening }
import ./history { Check, add_entry }
import ./manifest { FailedPiece }
import ./pieces
import ./reopening
import ./state { database, State, has_withdrawn }

pub fn add_routes(edit router: http.Router<Text>) {
  router.write("POST /pieces/:id/checks", add_check)
}

fn add_check(screener: Screener, request: Request, id: PieceId, check: Check) -> Response {
  database.write(request, screener.caller, (state, tx) => {
    if check.result is :failed { tx.allow_when_full() }
    screen(edit state, tx, id, check)
    http.json_of(201, pieces.view(id, state.piece(id.key())))
  })
}

fn screen(edit state: State, tx: Tx, id: PieceId, check: Check) {
  claim if (old state).is_valid() {
    succeeds == match (old state).pieces.row(id.key())?.place {
      some(:warehouse(_) | :assigned(_)) => check.result is :failed
        or check.note is not none
        or (old state).pieces.row(id.key())?.screening is not some(:failed)
      some(:in_air(_) | :missing(_)) => check.result is :failed
      some(:delivered) | none => false
    }
  }

  // This piece alone gets the result, and it has passed only if the screener said so.
  claim if succeeds {
    state.pieces.differs_only_at((old state).pieces, id.key())
      and state.pieces.row(id.key()) is some(now)
      and some(now.place) == (old state).pieces.row(id.key())?.place
      and now.screening == if check.result is :passed { Screening.passed } else { Screening.failed }
  }

  claim every flight_id: Text {
    state.grams_aboard(flight_id) == (old state).grams_aboard(flight_id)
  }

  // It reopens the closed flight of a piece that failed, saying why, and touches no other.
  claim if succeeds {
    every flight_id: Text {
      if check.result is :failed
          and (old state).pieces.row(id.key())?.place == some(:assigned(flight_id))
          and (old state).flights.row(flight_id)?.status is some(:closed) {
        state.flights.row(flight_id)?.status is some(:open)
          and has_withdrawn(old state, state, tx, flight_id, :failed_screening(FailedPiece {
            piece: id,
          }))
      } else {
        state.flights.row(flight_id) == (old state).flights.row(flight_id)
      }
    }
  }

  var piece = state.piece(id.key())
  if not check.reaches(piece.place) {
    fail error.conflict(
      "a piece can't be passed while it's in the air or missing, or checked once it's delivered",
      code: "out_of_reach",
    )
  }

  if piece.screening is :failed and check.result is :passed and check.note is none {
    fail error.conflict(
      "this piece has failed a check, so a pass needs a note that says why",
      code: "note_required",
    )
  }

  piece.screening = match check.result {
    :passed => :passed
    :failed => :failed
  }

  // A failure is always recorded, so until departure it's the manifest that has to give way.
  if check.result is :failed
      and piece.place is :assigned(flight_id)
      and state.flight(flight_id).status is :closed {
    reopening.reopen(edit state, tx, flight_id, :failed_screening(FailedPiece { piece: id }))
  }

  state.pieces.put(id.key(), piece)
  add_entry(edit state.history, tx, id.key(), :screened(check))
}
