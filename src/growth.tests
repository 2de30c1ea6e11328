// Nothing is ever archived, so what a request saves has to be in proportion to what it changes.
import server/scenarios { stored_rows }
import ./desk { Team, with_desk }

with scenarios

// One piece is ACID and the rest are FOOD, so that a new pair can reopen their flight.
fn mixed_goods(piece_count: Int) -> List<Str> {
  List.filled_by(piece_count, at => if at == 0 { "ACID" } else { "FOOD" })
}

fn bytes_added(work: fn()) -> Int {
  before = stored_rows().sum(row => row.key.size + row.value.size)
  work()
  stored_rows().sum(row => row.key.size + row.value.size) - before
}

test "emptying a closed flight a piece at a time saves about as much for each, whatever its size" {
  with_desk(team => {
    [small, large] = [10, 100].map(piece_count => {
      (flight, ids) = desk.closed_flight(team, piece_count, mixed_goods(piece_count))
      added = bytes_added(() => {
        for id in ids {
          expect desk.offload(team.agent, flight, [id]).status() == 200
        }
      })

      added / piece_count
    }) else panic("two flights")

    expect large < 2 * small
  })
}

// Each way to withdraw a closed flight's manifest.
type Upset = reopening | late_swap | failed_check | new_pair

// Withdraws the manifest on account of this piece at most, and closes the flight again.
fn upset_and_close(team: Team, upset: Upset, flight: Str, id: Text) {
  match upset {
    :reopening => _ = desk.reopen(team.supervisor, flight)
    :late_swap => {
      _ = desk.offload(team.agent, flight, [id])
      _ = desk.reopen(team.supervisor, flight)
      expect desk.assign(team.agent, flight, [id]).status() == 200
    }
    :failed_check => {
      _ = desk.check_piece(team.screener, id, "failed")
      _ = desk.pass_with_note(team.screener, id)
    }
    :new_pair => {
      _ = desk.forbid(team.supervisor, "ACID", "FOOD")
      _ = team.supervisor.delete("/incompatibilities/ACID/FOOD")
    }
  }

  expect desk.close(team.supervisor, flight).status() == 200
}

test "any run of small changes to a closed flight saves about as much, whatever its size" {
  upset = each(Upset.all)
  with_desk(team => {
    [small, large] = [10, 100].map(piece_count => {
      (flight, ids) = desk.closed_flight(team, piece_count, mixed_goods(piece_count))
      added = bytes_added(() => {
        for round in 0..20 {
          upset_and_close(team, upset, flight, ids[round % piece_count])
        }
      })

      expect desk.depart(team.supervisor, flight).status() == 200
      added
    }) else panic("two flights")

    expect large < 2 * small
  })
}
