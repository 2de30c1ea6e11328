// With memory full, a new pair gets in even when there are too many closed flights to list, or to
// name in one refusal. The gate doesn't run this. From the project's top:
//
//     stet build && stet build slow/most_flights.stet --dev -o tmp/slow
//     top=$PWD; cd "$(mktemp -d)"
//     PROGRAM=$top/tmp/main PORT=8099 URL=http://127.0.0.1:8099 "$top/tmp/slow" 2> log
import ../test/crowd

fn main() {
  if crowd.add_pair(1, 20_000) != 0 { panic("the other closed flights got in the way") }
  _ = crowd.add_pair(10_000, 1)
}
