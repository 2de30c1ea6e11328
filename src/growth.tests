// Nothing is ever archived, so what a request saves has to be in proportion to what it changes.
import server/scenarios { stored_rows }
import ./desk { Team, with_desk }

with scenarios

fn closed_flight(team: Team, serial: Int, piece_count: Int) -> (Text, List<Text>) {
  ids = desk.accept(team, "074-{serial.zero_pad(8)}", List.filled(piece_count, ("1", "FOOD")))
  flight = desk.add_flight(team, "KL{serial}", "1000")
  for id in ids {
    expect desk.check_piece(team.screener, id, "passed").status() == 201
  }

  expect desk.assign(team.agent, flight, ids).status() == 200
  expect desk.close(team.supervisor, flight).status() == 200
  (flight, ids)
}

fn bytes_added(work: fn()) -> Int {
  before = stored_rows().sum(row => row.key.size + row.value.size)
  work()
  stored_rows().sum(row => row.key.size + row.value.size) - before
}

test "emptying a closed flight a piece at a time saves about as much for each, whatever its size" {
  with_desk(team => {
    [small, large] = [10, 100].map(piece_count => {
      (flight, ids) = closed_flight(team, piece_count, piece_count)
      added = bytes_added(() => {
        for id in ids {
          expect desk.offload(team.agent, flight, [id]).status() == 200
        }
      })

      added / piece_count
    }) else panic("two flights")

    expect large < 2 * small
  })
}
