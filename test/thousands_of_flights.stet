// With memory full, a request can use under 1 MB, which is too little even to try reopening 2,000
// flights. slow/ has a script with more.
import ./crowd

fn main() {
  var desk = crowd.start(mixed_count: 2_000, plain_count: 1)
  if desk.send_pair() != :refused(desk.mixed) { panic("the flights weren't named at once") }
  desk.expect_no_pair()
  desk.reopen(desk.mixed)
  if desk.send_pair() is not :added { panic("the pair was refused again") }
  desk.expect_pair_outlasts_crash()
  desk.stop()
}
