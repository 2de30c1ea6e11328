// Runs generated requests against the server and against a plain model of SPEC.md and NOTES.md, and
// compares all that they hold after each one. The model calls none of the server's code.
import json
import random
import server/scenarios { Reply, kill, start }
import ./desk { Team, with_desk }

const waybill = "074-00000001"
const goods: [Str] = ["FOOD", "ACID", "MAIL", "FOOD"]
const weights = [1, 2, 4, 5]
const capacity = 8

type Spot = origin | aboard(leg: Int) | destination | delivered
data Parcel { spot: Spot = :origin, screening: Text = "unscreened", events: Int = 1 }
data Leg { status: Text = "open", manifests: List<List<Int>> = [] }

// Pieces and flights are known by their positions here.
data Model { parcels: List<Parcel>, legs: List<Leg>, bans_acid_with_food: Bool = false }

fn Model.aboard(self, leg: Int) -> List<Int> {
  [0, 1, 2, 3].filter(at => @parcels[at].spot == :aboard(leg))
}

fn Model.clashing(self, leg: Int) -> List<Int> {
  loaded = @aboard(leg)
  if not @bans_acid_with_food { return [] }
  loaded.filter(a => loaded.any(b => [goods[a], goods[b]].sorted() == ["ACID", "FOOD"]))
}

fn Model.screened_as(self, leg: Int, screening: Str) -> List<Int> {
  @aboard(leg).filter(at => @parcels[at].screening == screening)
}

fn Model.is_safe(self, leg: Int) -> Bool {
  @clashing(leg).is_empty() and @screened_as(leg, "passed") == @aboard(leg)
}

fn Model.move(edit self, chosen: [Int], spot: Spot) {
  for at in chosen {
    @parcels[at].spot = spot
    @parcels[at].events += 1
  }
}

fn Model.issue(edit self, leg: Int) {
  loaded = @aboard(leg)
  @legs[leg].manifests.push(loaded)
  @legs[leg].status = "closed"
}

type Action =
  | assign
  | offload
  | pass
  | reject
  | forbid
  | allow
  | close
  | reopen
  | depart
  | arrive
  | deliver

// Returns whether the action is allowed.
fn Model.act(edit self, action: Action, leg: Int, chosen: [Int]) -> Bool {
  status = copy @legs[leg].status
  match action {
    :assign => {
      if status != "open" or chosen.any(at => @parcels[at].spot != :origin) { return false }
      if (@aboard(leg) + chosen).sum(at => weights[at]) > capacity { return false }
      @move(chosen, :aboard(leg))
    }
    :offload => {
      if status == "departed" or chosen.any(at => @parcels[at].spot != :aboard(leg)) {
        return false
      }

      @move(chosen, :origin)
      if status == "closed" { @issue(leg) }
    }
    :pass | :reject => {
      spot = @parcels[chosen[0]].spot
      if spot is :delivered or (spot is :aboard(on) and @legs[on].status == "departed") {
        return false
      }

      @parcels[chosen[0]].screening = if action is :pass { "passed" } else { "failed" }
      @parcels[chosen[0]].events += 1
    }
    :forbid | :allow => {
      if @bans_acid_with_food == (action is :forbid) { return false }
      @bans_acid_with_food = action is :forbid
    }
    :close => {
      if status != "open" or not @is_safe(leg) { return false }
      @issue(leg)
    }
    :reopen => {
      if status != "closed" { return false }
      @legs[leg].status = "open"
    }
    :depart => {
      if status != "closed" { return false }
      @move(@aboard(leg), :aboard(leg))
      @legs[leg].status = "departed"
    }
    :arrive => {
      if status != "departed" { return false }
      @move(@aboard(leg), :destination)
      @legs[leg].status = "arrived"
    }
    :deliver => {
      if chosen.any(at => @parcels[at].spot != :destination) { return false }
      @move(chosen, :delivered)
    }
  }

  for each_leg in 0..@legs.size {
    if @legs[each_leg].status == "closed" and not @is_safe(each_leg) {
      @legs[each_leg].status = "open"
    }
  }

  true
}

fn ids_of(chosen: [Int]) -> List<Text> { chosen.map(at => "{waybill}-{at + 1}") }

fn send(team: Team, action: Action, flight: Str, ids: [Text]) -> Reply {
  match action {
    :assign => desk.assign(team.agent, flight, ids)
    :offload => desk.offload(team.agent, flight, ids)
    :pass => desk.check_piece(team.screener, ids[0], "passed")
    :reject => desk.check_piece(team.screener, ids[0], "failed")
    :forbid => desk.forbid(team.supervisor, "FOOD", "ACID")
    :allow => team.supervisor.delete("/incompatibilities/ACID/FOOD")
    :close => desk.close(team.supervisor, flight)
    :reopen => desk.reopen(team.supervisor, flight)
    :depart => desk.depart(team.supervisor, flight)
    :arrive => desk.arrive(team.supervisor, flight)
    :deliver => desk.deliver(team.agent, waybill, ids)
  }
}

fn compare_pieces(team: Team, flights: [Text], model: Model) {
  listed = team.agent.get("/waybills/{waybill}/pieces")
  var kinds = List<Text>()
  for at, parcel in model.parcels {
    (kind, detail) = match parcel.spot {
      :origin => ("warehouse", "AMS")
      :destination => ("warehouse", "JFK")
      :aboard(leg) =>
        (if model.legs[leg].status == "departed" { "in_air" } else { "assigned" }, flights[leg][..])
      :delivered => ("delivered", "")
    }

    kinds.push(kind)
    expect listed.text_at("items.{at}.place.type") == kind
      and listed.json_at("items.{at}.place").contains(detail)
    expect listed.text_at("items.{at}.screening") == parcel.screening
    expect team.agent.get("/pieces/{waybill}-{at + 1}/history").int_at("items.size")
      == parcel.events
  }

  shown = team.agent.get("/waybills/{waybill}")
  for kind in ["warehouse", "assigned", "in_air", "delivered"] {
    expect shown.int_at("counts.{kind}") == kinds.count(other => other == kind)
  }
}

fn compare_flight(team: Team, flight: Str, model: Model, leg: Int) {
  shown = team.agent.get("/flights/{flight}")
  expect shown.text_at("status") == model.legs[leg].status
  expect shown.json_at("load_kg") == "{model.aboard(leg).sum(at => weights[at])}.000"
  expect shown.int_at("manifest_version") == model.legs[leg].manifests.size
  for at, listed in model.legs[leg].manifests {
    issued = team.agent.get("/flights/{flight}/manifests/{at + 1}")
    expect List.filled_by(issued.int_at("pieces.size"), i => issued.text_at("pieces.{i}.id"))
      == ids_of(listed)
    is_current = at + 1 == model.legs[leg].manifests.size and model.legs[leg].status != "open"
    expect (issued.json_at("withdrawn") == "null") == is_current
  }
}

// Most actions would be refused, so this usually draws again until the model allows one. It also
// holds flights back for a while, since little can happen to one that has left.
fn draw(edit rng: random.Rng, model: Model, may_depart: Bool) -> (Action, Int, List<Int>) {
  takes_any = rng.below(4) == 0
  loop {
    (action, leg, first) =
      (Action.all[rng.below(Action.all.size)], rng.below(model.legs.size), rng.below(4))
    chosen = [0, 1, 2, 3].filter(at => at == first or rng.below(4) == 0)
    if action is :depart and not may_depart { continue }
    var trial = copy model
    if takes_any or trial.act(action, leg, chosen) { return (action, leg, chosen) }
  }
}

test "the server agrees with a plain model" with scenarios {
  set_time_limit(5m)
  var rng = random.new(each(0..30))
  with_desk(team => {
    ids = desk.accept(team, waybill, [("1", "FOOD"), ("2", "ACID"), ("4", "MAIL"), ("5", "FOOD")])
    flights = ["KL641", "KL643"].map(number => desk.add_flight(team, number, "{capacity}"))
    var model = Model { parcels: List.filled(ids.size, Parcel {}), legs: List.filled(2, Leg {}) }

    // It starts with a flight that's ready to close, which chance would seldom arrange.
    opening: List<(Action, Int, List<Int>)> = [
      (:pass, 0, [0]),
      (:pass, 0, [1]),
      (:assign, 0, [0, 1]),
    ]
    for step in 0..50 {
      (action, leg, chosen) = opening.get(step) else draw(edit rng, model, step > 20)
      reply = send(team, action, flights[leg], ids_of(chosen))
      if model.act(action, leg, chosen) {
        expect reply.status() is 200 | 201 | 204
      } else if action is :close and model.legs[leg].status == "open" {
        expect reply.json_at("details.incompatible") == json.encode(ids_of(model.clashing(leg)))
        expect reply.json_at("details.unscreened")
          == json.encode(ids_of(model.screened_as(leg, "unscreened")))
        expect reply.json_at("details.failed_screening")
          == json.encode(ids_of(model.screened_as(leg, "failed")))
      } else {
        expect reply.status() == if action is :allow { 404 } else { 409 }
      }

      if step % 25 == 24 {
        kill()
        start([])
      }

      compare_pieces(team, flights, model)
      for at, flight in flights { compare_flight(team, flight, model, at) }
    }
  })
}
