// With memory full, a short new pair goes in at once, or when the flights that it names are open.
import ./crowd

const long_key = "3f2b8c1e-7a54-4d09-b6e3-91c0a5d7e842"

fn five_flights_need_no_retry() {
  var desk = crowd.start(mixed_count: 5, plain_count: 1)
  if desk.send_pair(long_key) is not :added { panic("five flights were too many") }
  desk.expect_pair_outlasts_crash()
  desk.stop()
}

fn one_retry_is_enough(count: Int, key: Str?) {
  var desk = crowd.start(mixed_count: count, plain_count: 1)
  if desk.send_pair(key) is :refused(named) {
    if named != desk.mixed { panic("the wrong flights were named") }
    desk.expect_no_pair()
    desk.reopen(named)
    if desk.send_pair(key) is not :added { panic("{count} flights took more than one retry") }
  }

  desk.expect_pair_outlasts_crash()
  desk.stop()
}

fn main() {
  five_flights_need_no_retry()
  one_retry_is_enough(10, key: none)
  one_retry_is_enough(6, key: long_key)
  one_retry_is_enough(50, key: long_key)
}
