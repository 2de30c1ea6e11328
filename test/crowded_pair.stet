// With memory full, a short new pair goes in at once, or when the flights that it names are open.
import ./crowd

const key = "3f2b8c1e-7a54-4d09-b6e3-91c0a5d7e842"

fn main() {
  if crowd.add_pair(5, 1, key) != 0 { panic("five flights were too many") }
  if crowd.add_pair(10, 1) > 1 { panic("ten flights took more than one retry") }
  for count in [6, 50] {
    if crowd.add_pair(count, 1, key) > 1 { panic("{count} flights took more than one retry") }
  }
}
