// With memory full, a request can use under 1 MB, which is too little even to try reopening 2,000
// flights. slow/ has a script with more.
import ./crowd

fn main() {
  if crowd.add_pair(2_000, 1) != 1 { panic("the flights weren't named at once") }
}
