// What staff can still do when the disk is full. The scripts in test/ fill the memory, which a
// scene can't.
import json
import server/scenarios { anonymous, checkpoint, kill, main_host, start }
import ./desk { Team, closed_flight, keyed, with_desk }
import ./replies

with scenarios

// Flights from this serial on have the longest numbers.
const long_serial = 100_000

// The journal has some room set aside, so this passes a spare piece until that's used up too.
fn fill_disk(team: Team) {
  spare = desk.accept(team, "074-99999999", [("1", "MAIL")])[0]
  main_host().edit_disk(disk => disk.free_bytes = 0)
  for words in ["📦".repeat(500), "x-ray"] {
    body = json.object().put("result", "passed").put("method", words).put("note", words).finish()
    loop {
      status = team.screener.post("/pieces/{spare}/checks", body).status()
      if status == 507 { break }
      expect status == 201
    }
  }
}

fn closed_flights(team: Team) -> List<Text> {
  replies.column(team.agent.get("/flights?status=closed&limit=500"), "id")
}

fn records(team: Team) -> List<Text> {
  ["/flights?limit=500", "/incompatibilities", "/incompatibilities/history"].map(
    path => team.agent.get(path).body
  )
}

// A key as long as a UUID, or none.
fn key(is_keyed: Bool, serial: Int) -> Text? {
  if is_keyed { serial.zero_pad(36) } else { none }
}

test "however many closed flights hold two goods, their pair gets in when the disk is full" {
  set_time_limit(5m)
  (count, is_keyed, is_long) = (each(0, 1, 3, 6, 10, 50), each(false, true), each(false, true))
  with_desk(team => {
    // The longest names leave the least room.
    (first, second) =
      ("A".repeat(if is_long { 32 } else { 1 }), "B".repeat(if is_long { 32 } else { 1 }))
    sue = desk.hire("s".repeat(if is_long { 64 } else { 1 }), "supervisor")
    reason = "x".repeat(if is_long { 100 } else { 1 })
    for code in [first, second] { expect desk.add_category(sue, code).status() == 201 }
    mixed = List.filled_by(count, at => closed_flight(team, long_serial + at, [first, second]).0)
    others: List<Text> = [
      closed_flight(team, long_serial + 100, [first, "MAIL"]).0,
      closed_flight(team, long_serial + 101, [second, second]).0,
    ]
    if count > 0 {
      _ = desk.reopen(sue, closed_flight(team, long_serial + 102, [first, second]).0)
    }

    fill_disk(team)

    (before, sender) = (records(team), keyed(sue, key(is_keyed, count)))
    reply = desk.forbid(sender, second, first, reason)
    if reply.status() != 201 {
      expect reply.status() == 507 and reply.text_at("error") == "full"
      expect reply.text_at("message").contains("reopen these flights, and try again")
      expect count > 0 and reply.json_at("details.flights") == json.encode(mixed)
      expect records(team) == before

      why = json.object().put("reason", reason).finish()
      for at, flight in mixed {
        expect keyed(sue, key(is_keyed, at)).post("/flights/{flight}/reopen", why).status() == 200
      }

      expect desk.forbid(sender, second, first, reason).status() == 201
    }

    expect closed_flights(team) == others
    expect team.agent.get("/incompatibilities/history").int_at("items.size") == 1
    after = records(team)
    kill()
    start([])
    expect records(team) == after
  })
}

test "a refusal names no flights unless they're in the way, and one that does is logged" {
  with_desk(team => {
    _ = closed_flight(team, long_serial + 1, ["FOOD", "ACID"])
    expect desk.forbid(team.supervisor, "FOOD", "MAIL").status() == 201
    fill_disk(team)
    long = "📦".repeat(500)
    expect desk.forbid(team.supervisor, "FOOD", "MAIL", long).text_at("error") == "pair_exists"
    expect desk.forbid(team.supervisor, "ACID", "MAIL", long).body
      == `{"error":"full","message":"there's no room to save it"}`

    since = checkpoint()
    expect desk.forbid(team.supervisor, "ACID", "FOOD", long)
      .text_at("message")
      .contains("short reason")
    expect since.was_logged("http: 507")
  })
}

test "a desk whose disk is full logs that, and stays healthy so that a failed check can reach it" {
  with_desk(team => {
    since = checkpoint()
    fill_disk(team)
    expect since.was_logged("store: WARNING") and since.was_logged("http: 507")
    expect anonymous().get("/healthz").body == "ok"
    expect desk.check_piece(team.screener, "074-99999999-1", "failed").status() == 201
  })
}

test "a pair can be removed and a token revoked when the disk is full" {
  with_desk(team => {
    sue = desk.hire("s".repeat(64), "supervisor")
    (first, second) = ("A".repeat(32), "B".repeat(32))
    for code in [first, second] { _ = desk.add_category(sue, code) }
    _ = desk.forbid(sue, first, second, "x".repeat(100))
    fill_disk(team)
    expect keyed(sue, key(true, 1)).delete("/incompatibilities/{first}/{second}").status() == 204
    expect desk.admin().delete("/staff/sam").status() == 204
  })
}
