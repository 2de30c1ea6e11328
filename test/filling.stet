// Filling the server's memory.
import web
import ./setup { check, usual_words }

// Records long passes of this piece and then usual ones, until the server has no room for another.
// The piece has to be in a warehouse or assigned.
pub fn fill(screener: web.Client, piece: Str) {
  pass_until_refused(screener, piece, "📦".repeat(500))
  pass_until_refused(screener, piece, usual_words)
}

fn pass_until_refused(screener: web.Client, piece: Str, words: Str) {
  request = web.Request { method: "POST", body: :bytes("application/json", check("passed", words)) }
  for _ in 0..50_000 {
    :response(reply) = screener.send("/pieces/{piece}/checks", request) else panic("no reply")
    if reply.status == 507 { return }
    if reply.status != 201 { panic("a pass got {reply.status}") }
  }

  panic("the memory never filled")
}
