// With memory full, a new pair gets in even when there are too many closed flights to list, or to
// name in one refusal. The gate doesn't run this. From the project's top:
//
//     stet build && stet build slow/most_flights.stet --dev -o tmp/slow
//     top=$PWD; cd "$(mktemp -d)"
//     PROGRAM=$top/tmp/main PORT=8099 URL=http://127.0.0.1:8099 "$top/tmp/slow" 2> log
import ../test/crowd

fn other_flights_are_not_in_the_way() {
  var desk = crowd.start(mixed_count: 1, plain_count: 20_000)
  if desk.send_pair() is not :added { panic("the other closed flights got in the way") }
  desk.expect_pair_outlasts_crash()
  desk.stop()
}

fn flights_are_named_in_batches() {
  var desk = crowd.start(mixed_count: 10_000, plain_count: 1), still_closed = 10_000
  while desk.send_pair() is :refused(named) {
    if named.size != still_closed and named.size != 1_000 {
      panic("{named.size} flights were named")
    }

    desk.expect_no_pair()
    desk.reopen(named)
    still_closed -= named.size
  }

  desk.expect_pair_outlasts_crash()
  desk.stop()
}

fn main() {
  other_flights_are_not_in_the_way()
  flights_are_named_in_batches()
}
