// Runs generated requests against the server and against a plain model of SPEC.md and NOTES.md, and
// compares all that they hold after each one. The model calls none of the server's code.
import json
import random
import time
import server/scenarios { Reply, kill, start, wait }
import ./desk { Team, with_desk }
import ./replies { column }

// ## The model
// Bookings, legs and parcels are known by their positions in these lists.

data Route { number: Text, from: Text, to: Text }

const bookings: List<Route> = [
  Route { number: "074-00000001", from: "AMS", to: "JFK" },
  Route { number: "074-00000002", from: "AMS", to: "LAX" },  // It has to connect at JFK.
  Route { number: "074-00000003", from: "JFK", to: "LAX" },
]

const routes: List<Route> = [
  Route { number: "KL641", from: "AMS", to: "JFK" },
  Route { number: "KL643", from: "AMS", to: "JFK" },
  Route { number: "DL100", from: "JFK", to: "LAX" },
  Route { number: "KL642", from: "JFK", to: "AMS" },
]

fn flight_id(leg: Int) -> Text { "{routes[leg].number}-2027-03-02-{routes[leg].from}" }

const capacity = 8
const pairs: List<(Text, Text)> = [("ACID", "FOOD"), ("ACID", "MAIL"), ("FOOD", "FUEL")]

type Spot = warehouse(Text) | aboard(leg: Int) | delivered | missing(Text)

// Who did something, and in which step. Step 0 is the setting up.
data Stamp { by: Text, step: Int }

// `what` is the JSON of a piece's or a pair's event, or of the cause of a withdrawal.
data Record { stamp: Stamp, what: Text }

data Parcel {
  id: Text,
  booking: Int,
  weight: Int,
  goods: Text,
  spot: Spot,
  screening: Text = "unscreened",
  history: List<Record> = [],
}

// It lists its parcels as they were when it was issued.
data Issue { stamp: Stamp, listed: List<Parcel>, withdrawn: Record? = none }
data Leg { status: Text = "open", manifests: List<Issue> = [] }

data Model {
  parcels: List<Parcel> = [],
  legs: List<Leg>,
  bans: Set<Int> = Set(),
  ban_history: List<Record> = [],
  stamp: Stamp = Stamp { by: "ann", step: 0 },
}

fn Model.new() -> Model {
  var model = Model { legs: List.filled(routes.size, Leg {}) }
  model.accept(0, [(1, "FOOD"), (2, "ACID"), (4, "MAIL"), (5, "FOOD")])
  model.accept(1, [(1, "FUEL"), (3, "ACID")])
  model.accept(2, [(2, "FOOD"), (3, "MAIL")])
  model
}

fn Model.accept(edit self, booking: Int, pieces: [(Int, Str)]) {
  Route { number, from, .. } = bookings[booking]
  for at, (weight, goods) in pieces {
    @parcels.push(Parcel {
      id: "{number}-{at + 1}",
      booking,
      weight,
      goods,
      spot: :warehouse(from),
    })

    @record(@parcels.size - 1, tagged("accepted", [("airport", from)]))
  }
}

fn tagged(kind: Str, fields: [(Str, Str)]) -> Text {
  written = fields.map(((name, value)) => ",\"{name}\":\"{value}\"")
  "\{\"type\":\"{kind}\"{written.join("")}}"
}

fn Model.record(edit self, at: Int, what: Str) {
  @parcels[at].history.push(Record { stamp: @stamp, what })
}

fn Model.those(self, is_wanted: fn(Parcel) -> Bool) -> List<Int> {
  List.filled_by(@parcels.size, at => at).filter(at => is_wanted(@parcels[at]))
}

fn Model.ids(self, chosen: [Int]) -> List<Text> { chosen.map(at => @parcels[at].id) }
fn Model.weight(self, chosen: [Int]) -> Int { chosen.sum(at => @parcels[at].weight) }
fn Model.aboard(self, leg: Int) -> List<Int> { @those(parcel => parcel.spot == :aboard(leg)) }

fn Model.kind(self, at: Int) -> Text {
  match @parcels[at].spot {
    :warehouse(_) => "warehouse"
    :aboard(leg) => if @legs[leg].status == "departed" { "in_air" } else { "assigned" }
    :delivered => "delivered"
    :missing(_) => "missing"
  }
}

fn Model.are_all_at(self, chosen: [Int], spot: Spot) -> Bool {
  chosen.all(at => @parcels[at].spot == spot)
}

fn Model.share_a_booking(self, chosen: [Int]) -> Bool {
  chosen.all(at => @parcels[at].booking == @parcels[chosen[0]].booking)
}

fn Model.broken_bans(self, leg: Int) -> List<(Text, Text)> {
  goods = @aboard(leg).map(at => @parcels[at].goods)
  @bans.keys().sorted().map(at => pairs[at]).filter(((a, b)) => goods.has(a) and goods.has(b))
}

fn Model.clashing(self, leg: Int) -> List<Int> {
  banned = @broken_bans(leg)
  @aboard(leg)
    .filter(at => banned.any(((a, b)) => @parcels[at].goods == a or @parcels[at].goods == b))
}

fn Model.screened_as(self, leg: Int, screening: Str) -> List<Int> {
  @aboard(leg).filter(at => @parcels[at].screening == screening)
}

fn Model.is_safe(self, leg: Int) -> Bool {
  @clashing(leg).is_empty() and @screened_as(leg, "passed") == @aboard(leg)
}

fn Model.move(edit self, chosen: [Int], spot: Spot, event: Str) {
  for at in chosen {
    @parcels[at].spot = spot
    @record(at, event)
  }
}

fn Model.lose(edit self, at: Int, airport: Str, leg: Int?, reason: Str) {
  event = match leg {
    none => tagged("missing", [("airport", airport), ("reason", reason)])
    some(on) =>
      tagged("missing", [("airport", airport), ("flight", flight_id(on)), ("reason", reason)])
  }

  @move([at], :missing(airport), event)
  if @parcels[at].screening == "passed" { @parcels[at].screening = "unscreened" }
}

fn Model.issue(edit self, leg: Int) {
  loaded = @aboard(leg).map(at => @parcels[at])
  @legs[leg].manifests.push(Issue { stamp: @stamp, listed: loaded })
  @legs[leg].status = "closed"
}

fn Model.withdraw(edit self, leg: Int, cause: Str) {
  latest = @legs[leg].manifests.size - 1
  @legs[leg].manifests[latest].withdrawn = Record { stamp: @stamp, what: cause }
  @legs[leg].status = "open"
}

// ## What each step does to the model

type Action =
  | assign
  | offload
  | pass
  | pass_with_note
  | reject
  | forbid
  | allow
  | close
  | reopen
  | depart
  | arrive
  | deliver
  | lose
  | arrive_short
  | find
  | reweigh

// A check or a reweighing is of the first chosen parcel, and a delivery, a loss or a find is under
// that one's booking. A find is at the leg's destination, which can be any of the airports.
data Step {
  action: Action,
  shift: Int = 0,
  leg: Int = 0,
  pair: Int = 0,
  chosen: List<Int> = [],
  weight: Int = 1,
}

// Each shift has its own agent, screener and supervisor.
fn Step.person(self) -> Str {
  match @action {
    :assign | :offload | :deliver | :lose | :find | :reweigh => ["ann", "al"][@shift]
    :pass | :pass_with_note | :reject => ["sam", "sid"][@shift]
    else => ["sue", "sol"][@shift]
  }
}

// What its flight would carry if the parcel had this weight, or 0 if it isn't on one.
fn Model.true_load(self, at: Int, weight: Int) -> Int {
  :aboard(leg) = @parcels[at].spot else return 0
  @weight(@aboard(leg).filter(other => other != at)) + weight
}

fn Model.is_on_closed_leg(self, at: Int) -> Bool {
  @parcels[at].spot is :aboard(leg) and @legs[leg].status == "closed"
}

// The code that a reweighing is refused with.
fn Model.objection(self, at: Int, weight: Int) -> Str? {
  if @kind(at) is "in_air" | "missing" | "delivered" { return "out_of_reach" }
  if @true_load(at, weight) > capacity { return "overweight" }
  if @is_on_closed_leg(at) and weight != @parcels[at].weight { "wrong_status" } else { none }
}

// Returns whether the step is allowed, as does each function that it calls for one kind of step.
fn Model.act(edit self, step: Step) -> Bool {
  Step { action, leg, pair, chosen, weight, .. } = step
  @stamp = Stamp { by: step.person(), step: @stamp.step + 1 }
  is_allowed = match action {
    :assign => @assign(leg, chosen)
    :offload => @offload(leg, chosen)
    :pass => @screen(chosen[0], "passed", note: none)
    :pass_with_note => @screen(chosen[0], "passed", note: "Opened: a tin of wax")
    :reject => @screen(chosen[0], "failed", note: none)
    :forbid => @set_ban(pair, is_banned: true)
    :allow => @set_ban(pair, is_banned: false)
    :close => @close(leg)
    :reopen => @reopen(leg)
    :depart => @depart(leg)
    :arrive => @arrive(leg, lost: [])
    :arrive_short => @arrive(leg, lost: chosen)
    :deliver => @deliver(chosen)
    :lose => @report_missing(chosen)
    :find => @report_found(chosen, routes[leg].to)
    :reweigh => @reweigh(chosen[0], weight)
  }

  if is_allowed { @reopen_unsafe_legs(step) }
  is_allowed
}

fn Model.assign(edit self, leg: Int, chosen: [Int]) -> Bool {
  if @legs[leg].status != "open" { return false }
  if not @are_all_at(chosen, :warehouse(routes[leg].from)) { return false }
  if @weight(@aboard(leg) + chosen) > capacity { return false }
  @move(chosen, :aboard(leg), tagged("assigned", [("flight", flight_id(leg))]))
  true
}

fn Model.offload(edit self, leg: Int, chosen: [Int]) -> Bool {
  if @legs[leg].status == "departed" or not @are_all_at(chosen, :aboard(leg)) { return false }
  event = tagged("offloaded", [("flight", flight_id(leg)), ("reason", "no room")])
  @move(chosen, :warehouse(routes[leg].from), event)
  if @legs[leg].status == "closed" {
    @withdraw(leg, tagged("offload", [("reason", "no room")]))
    @issue(leg)
  }

  true
}

fn Model.screen(edit self, at: Int, verdict: Str, note: Str?) -> Bool {
  if @kind(at) == "delivered" { return false }
  if verdict == "passed" {
    if @kind(at) is "in_air" | "missing" { return false }
    if @parcels[at].screening == "failed" and note is none { return false }
  }

  var fields: List<(Str, Str)> = [("result", verdict), ("method", "x-ray")]
  if note is some(words) { fields.push(("note", words)) }
  @parcels[at].screening = verdict
  @record(at, tagged("screened", fields))
  true
}

fn Model.set_ban(edit self, pair: Int, is_banned: Bool) -> Bool {
  if @bans.has(pair) == is_banned { return false }
  if is_banned { @bans.add(pair) } else { @bans.retain(other => other != pair) }
  event = tagged(if is_banned { "added" } else { "removed" }, [
    ("first", pairs[pair].0),
    ("second", pairs[pair].1),
    ("reason", "unsafe together"),
  ])
  @ban_history.push(Record { stamp: @stamp, what: event })
  true
}

fn Model.close(edit self, leg: Int) -> Bool {
  if @legs[leg].status != "open" or not @is_safe(leg) { return false }
  @issue(leg)
  true
}

fn Model.reopen(edit self, leg: Int) -> Bool {
  if @legs[leg].status != "closed" { return false }
  @withdraw(leg, tagged("reopened", [("reason", "late cargo")]))
  true
}

fn Model.depart(edit self, leg: Int) -> Bool {
  if @legs[leg].status != "closed" { return false }
  event = json.object()
    .put("type", "departed")
    .put("flight", flight_id(leg))
    .put("manifest_version", @legs[leg].manifests.size)
  @move(@aboard(leg), :aboard(leg), event.finish())
  @legs[leg].status = "departed"
  true
}

fn Model.arrive(edit self, leg: Int, lost: [Int]) -> Bool {
  if @legs[leg].status != "departed" or not @are_all_at(lost, :aboard(leg)) { return false }
  to = routes[leg].to
  for at in lost { @lose(at, to, leg, "Not on the pallet") }
  event = tagged("arrived", [("flight", flight_id(leg)), ("airport", to)])
  @move(@aboard(leg), :warehouse(to), event)
  @legs[leg].status = "arrived"
  true
}

fn Model.deliver(edit self, chosen: [Int]) -> Bool {
  to = bookings[@parcels[chosen[0]].booking].to
  if not @share_a_booking(chosen) or not @are_all_at(chosen, :warehouse(to)) { return false }
  receipt = tagged("delivered", [("airport", to), ("received_by", "Bolt's driver")])
  @move(chosen, :delivered, receipt)
  true
}

fn Model.report_missing(edit self, chosen: [Int]) -> Bool {
  if not @share_a_booking(chosen) { return false }
  if not chosen.all(at => @kind(at) is "warehouse" | "assigned") { return false }
  for leg, route in routes {
    taken_off = @aboard(leg).filter(at => chosen.has(at))
    for at in taken_off { @lose(at, route.from, leg, "Not at the ramp") }
    if @legs[leg].status == "closed" and not taken_off.is_empty() {
      @withdraw(leg, tagged("missing", [("reason", "Not at the ramp")]))
    }
  }

  for at in chosen {
    if @parcels[at].spot is :warehouse(airport) { @lose(at, airport, none, "Not at the ramp") }
  }

  true
}

fn Model.report_found(edit self, chosen: [Int], airport: Str) -> Bool {
  if not @share_a_booking(chosen) or chosen.any(at => @kind(at) != "missing") { return false }
  @move(chosen, :warehouse(airport), tagged("found", [("airport", airport)]))
  true
}

fn Model.reweigh(edit self, at: Int, weight: Int) -> Bool {
  if @objection(at, weight) is not none { return false }
  weights = "\"from_kg\":{@parcels[at].weight}.000,\"to_kg\":{weight}.000"
  @record(at, `{"type":"reweighed",` + weights + `,"reason":"On the scale"}`)
  @parcels[at].weight = weight
  true
}

// Only a new ban or a failed check should ever make a closed leg unsafe.
fn Model.reopen_unsafe_legs(edit self, step: Step) {
  for leg in 0..@legs.size {
    if @legs[leg].status != "closed" or @is_safe(leg) { continue }
    cause = if step.action is :forbid {
      (first, second) = pairs[step.pair]
      tagged("new_incompatibility", [("first", first), ("second", second)])
    } else {
      tagged("failed_screening", [("piece", @parcels[step.chosen[0]].id)])
    }

    @withdraw(leg, cause)
  }
}

// ## The walks
// A walk is a hundred steps. Each kind has `count` of them, with seeds from `first_seed` on, and
// reweighs parcels as up to `heaviest` kg.

table WalkKind | first_seed: Int | count: Int | heaviest: Int {
  // Nothing goes missing, so cargo gets far enough to connect and be delivered.
  journeys     | 0               | 30         | 0
  // Parcels go missing, on the ground and on arrival, and are found.
  tracing      | 30              | 30         | 0
  // Parcels are reweighed as well, and the new weight usually fits the flight.
  reweighing   | 60              | 15         | 6
  // The new weight often doesn't fit, even on a closed flight.
  overloading  | 75              | 10         | 2 * capacity
}

// An action is drawn as often as it's listed. Cargo gets further if it's passed and assigned more
// often than it's failed and offloaded.
fn WalkKind.actions(self) -> List<Action> {
  once: List<Action> = [
    :assign,
    :offload,
    :pass,
    :pass_with_note,
    :reject,
    :forbid,
    :allow,
    :close,
    :reopen,
    :depart,
    :arrive,
    :deliver,
  ]
  again: List<Action> = [
    :pass_with_note,
    :pass_with_note,
    :assign,
    :assign,
    :assign,
    :close,
    :close,
    :allow,
    :depart,
    :arrive,
    :deliver,
  ]
  losses: List<Action> = [:lose, :lose, :arrive_short, :arrive_short, :find, :find, :find]
  match self {
    :journeys => once + again
    :tracing => once + again + losses
    :reweighing | :overloading => once + again + losses + List.filled(6, Action.reweigh)
  }
}

expect Action.all.all(action => WalkKind.all.any(kind => kind.actions().has(action)))

fn draw_step(edit rng: random.Rng, model: Model, action: Action, heaviest: Int) -> Step {
  first = rng.below(model.parcels.size)
  var chosen: List<Int> = [first]
  for at, parcel in model.parcels {
    odds = if parcel.spot == model.parcels[first].spot { 3 } else { 12 }
    if at != first and rng.below(odds) == 0 { chosen.push(at) }
  }

  Step {
    action,
    leg: rng.below(routes.size),
    pair: rng.below(pairs.size),
    chosen,
    shift: rng.below(2),
    weight: if action is :reweigh { 1 + rng.below(heaviest) } else { 1 },
  }
}

// Most steps would be refused, so this usually draws again until the model allows one that's of
// some use. It also holds each flight back for a while, since little can happen to one that has
// left.
fn draw(edit rng: random.Rng, model: Model, steps_so_far: Int, kind: WalkKind) -> Step {
  choices = kind.actions()
  (takes_any, takes_near_miss) = (rng.below(4) == 0, rng.below(2) == 0)
  loop {
    action = choices[rng.below(choices.size)]
    for _ in 0..20 {
      step = draw_step(edit rng, model, action, kind.heaviest)
      if action is :depart and steps_so_far < 20 + 15 * step.leg { continue }
      if takes_any or (takes_near_miss and near_miss(model, step) is not none) { return step }
      if action is :close and model.aboard(step.leg).is_empty() { continue }
      if action is :pass | :pass_with_note and model.parcels[step.chosen[0]].screening == "passed" {
        continue
      }

      var trial = copy model
      if trial.act(step) { return step }
    }
  }
}

// It starts with a flight that's ready to close, which chance would seldom arrange.
fn walk(kind: WalkKind, number: Int) -> List<Step> {
  var rng = random.new(kind.first_seed + number), model = Model.new()
  var steps = [0, 1, 4, 5, 6, 7].map(at => Step { action: :pass, chosen: [at] })
  steps.push(Step { action: :assign, chosen: [0, 1, 4] })
  for step in steps { _ = model.act(step) }
  while steps.size < 100 {
    step = draw(edit rng, model, steps.size, kind)
    _ = model.act(step)
    steps.push(step)
  }

  steps
}

// ## The hard cases
// These are easy to get wrong, and each has a kind of walk that's there to meet it.

table HardCase              | met_by: WalkKind {
  // These are refused.
  assigned_too_heavy        | :journeys
  pass_without_note         | :journeys
  pass_in_the_air           | :journeys
  two_broken_bans           | :journeys
  clash_with_bystander      | :journeys
  delivery_on_the_way       | :journeys
  pass_while_missing        | :tracing
  loss_in_the_air           | :tracing
  reweighed_after_closure   | :reweighing
  reweighed_too_heavy       | :overloading
  too_heavy_after_closure   | :overloading

  // These are allowed. A late one comes after its flight has closed.
  late_offload              | :journeys
  late_failure              | :journeys
  late_ban                  | :journeys
  failure_in_the_air        | :journeys
  mixed_load                | :journeys
  delivery_after_connection | :journeys
  late_loss                 | :tracing
  failure_while_missing     | :tracing
  some_arrive               | :tracing
  none_arrives              | :tracing
  found_elsewhere           | :tracing
  found_and_flown           | :tracing
  reweighed_aboard          | :reweighing
  confirmed_after_closure   | :reweighing
}

// The hard case, if any, in a step that's refused.
fn near_miss(model: Model, step: Step) -> HardCase? {
  Step { action, leg, chosen, .. } = step
  (loaded, is_open) = (model.aboard(leg), model.legs[leg].status == "open")
  match action {
    :assign
      if is_open
        and model.are_all_at(chosen, :warehouse(routes[leg].from))
        and model.weight(loaded + chosen) > capacity => :assigned_too_heavy
    :pass
      if model.kind(chosen[0]) is "warehouse" | "assigned"
        and model.parcels[chosen[0]].screening == "failed" => :pass_without_note
    :pass_with_note
      if model.kind(chosen[0]) == "in_air" and model.parcels[chosen[0]].screening == "failed" =>
        :pass_in_the_air
    :pass_with_note if model.kind(chosen[0]) == "missing" => :pass_while_missing
    :lose if model.share_a_booking(chosen) and chosen.any(at => model.kind(at) == "in_air") =>
      :loss_in_the_air
    :close if is_open and model.broken_bans(leg).size > 1 => :two_broken_bans
    :close if is_open and 0 < model.clashing(leg).size < loaded.size => :clash_with_bystander
    :deliver
      if model.are_all_at(chosen, :warehouse("JFK"))
        and chosen.all(at => model.parcels[at].booking == 1) => :delivery_on_the_way
    :reweigh => match model.objection(chosen[0], step.weight) {
      some("overweight") if model.is_on_closed_leg(chosen[0]) => :too_heavy_after_closure
      some("overweight") => :reweighed_too_heavy
      some("wrong_status") => :reweighed_after_closure
      else => none
    }
    else => none
  }
}

// The hard case, if any, in a step that was allowed.
fn feat(before: Model, step: Step, after: Model) -> HardCase? {
  loaded = before.aboard(step.leg).map(at => before.parcels[at])
  reopens = after.legs.map(leg => leg.status) != before.legs.map(leg => leg.status)
  match step.action {
    :offload if before.legs[step.leg].status == "closed" => :late_offload
    :reject if reopens => :late_failure
    :reject if before.kind(step.chosen[0]) == "in_air" => :failure_in_the_air
    :forbid if reopens => :late_ban
    :lose if reopens => :late_loss
    :reject if before.kind(step.chosen[0]) == "missing" => :failure_while_missing
    :arrive_short => if step.chosen.size < loaded.size { :some_arrive } else { :none_arrives }
    :find if not before.are_all_at(step.chosen, :missing(routes[step.leg].to)) => :found_elsewhere
    :depart if loaded.any(parcel => parcel.history.any(record => record.what.contains("found"))) =>
      :found_and_flown
    :depart if loaded.any(parcel => parcel.booking != loaded[0].booking) => :mixed_load
    :deliver if before.parcels[step.chosen[0]].booking == 1 => :delivery_after_connection
    :reweigh if before.is_on_closed_leg(step.chosen[0]) => :confirmed_after_closure
    :reweigh if before.kind(step.chosen[0]) == "assigned" => :reweighed_aboard
    else => none
  }
}

test "each kind of walk meets each of its hard cases at least three times" {
  kind = each(WalkKind.all)
  var met = List<HardCase>()
  for number in 0..kind.count {
    var model = Model.new()
    for step in walk(kind, number) {
      before = copy model
      found = if model.act(step) { feat(before, step, model) } else { near_miss(before, step) }
      if found is some(hard_case) { met.push(hard_case) }
    }
  }

  own = HardCase.all.filter(hard_case => hard_case.met_by == kind)
  missed = own.filter(hard_case => met.count(other => other == hard_case) < 3)
  expect missed == []
}

// ## The requests

fn set_up(team: Team, model: Model) {
  expect desk.add_category(team.supervisor, "FUEL").status() == 201
  for at, booking in bookings {
    own = model.parcels.filter(parcel => parcel.booking == at)
    weights = own.map(parcel => "{parcel.weight}")
    pieces = List.filled_by(own.size, i => (weights[i][..], own[i].goods[..]))
    _ = desk.accept(team, booking.number, pieces, booking.from, booking.to)
  }

  for route in routes {
    _ = desk.add_flight(team, route.number, "{capacity}", route.from, route.to)
  }
}

fn send(team: Team, model: Model, step: Step) -> Reply {
  (flight, ids, (first, second)) = (flight_id(step.leg), model.ids(step.chosen), pairs[step.pair])
  waybill = bookings[model.parcels[step.chosen[0]].booking].number
  match step.action {
    :assign => desk.assign(team.agent, flight, ids)
    :offload => desk.offload(team.agent, flight, ids)
    :pass => desk.check_piece(team.screener, ids[0], "passed")
    :pass_with_note => desk.pass_with_note(team.screener, ids[0])
    :reject => desk.check_piece(team.screener, ids[0], "failed")
    :forbid => desk.forbid(team.supervisor, second, first)
    :allow => team.supervisor.delete("/incompatibilities/{first}/{second}")
    :close => desk.close(team.supervisor, flight)
    :reopen => desk.reopen(team.supervisor, flight)
    :depart => desk.depart(team.supervisor, flight)
    :arrive => desk.arrive(team.supervisor, flight)
    :deliver => desk.deliver(team.agent, waybill, ids)
    :lose => desk.report_missing(team.agent, waybill, ids)
    :arrive_short => desk.arrive_short(team.supervisor, flight, ids)
    :find => desk.report_found(team.agent, waybill, ids, routes[step.leg].to)
    :reweigh => desk.reweigh(team.agent, ids[0], "{step.weight}")
  }
}

// ## The comparison

fn Model.blockers_json(self, leg: Int) -> Text {
  json.object()
    .put("unscreened", @ids(@screened_as(leg, "unscreened")))
    .put("failed_screening", @ids(@screened_as(leg, "failed")))
    .put("incompatible", @ids(@clashing(leg)))
    .put("pairs", @broken_bans(leg))
    .finish()
}

fn Model.place_json(self, at: Int) -> Text {
  place = json.object().put("type", @kind(at))
  match @parcels[at].spot {
    :warehouse(airport) | :missing(airport) => place.put("airport", airport).finish()
    :aboard(leg) => place.put("flight", flight_id(leg)).finish()
    :delivered => place.finish()
  }
}

// A scene starts just after 09:00.
fn start_of(step: Int) -> Moment {
  (time.parse("2027-03-01T09:00:00Z") else panic("that's a time")) + 10s * step
}

fn compare_stamp(reply: Reply, prefix: Str, stamp: Stamp) {
  expect reply.text_at("{prefix}by") == stamp.by
  expect time.parse(reply.text_at("{prefix}at")) is some(at)
    and start_of(stamp.step) <= at < start_of(stamp.step + 1)
}

fn compare_history(team: Team, path: Str, records: [Record]) {
  shown = team.agent.get("{path}/history")
  expect shown.int_at("items.size") == records.size
  for at, record in records {
    expect shown.json_at("items.{at}.event") == record.what
    compare_stamp(shown, "items.{at}.", record.stamp)
  }
}

fn compare_manifest(shown: Reply, issue: Issue) {
  lines = issue.listed.map(parcel => {
    Parcel { id, weight, goods, .. } = parcel
    "\{\"id\":\"{id}\",\"weight_kg\":{weight}.000,\"category\":\"{goods}\"}"
  })

  expect shown.json_at("pieces") == "[{lines.join(",")}]"
  expect shown.int_at("piece_count") == lines.size
  expect shown.json_at("weight_kg") == "{issue.listed.sum(parcel => parcel.weight)}.000"
  compare_stamp(shown, "", issue.stamp)
  if issue.withdrawn is some(record) {
    expect shown.json_at("withdrawn.cause") == record.what
    compare_stamp(shown, "withdrawn.", record.stamp)
  }
}

fn compare_waybill(team: Team, model: Model, booking: Int) {
  own = model.those(parcel => parcel.booking == booking)
  listed = team.agent.get("/waybills/{bookings[booking].number}/pieces")
  expect column(listed, "id") == model.ids(own)
  for row, at in own {
    parcel = model.parcels[at]
    expect listed.json_at("items.{row}.place") == model.place_json(at)
    expect listed.text_at("items.{row}.screening") == parcel.screening
    expect listed.json_at("items.{row}.weight_kg") == "{parcel.weight}.000"
    compare_history(team, "/pieces/{parcel.id}", parcel.history)
  }

  shown = team.agent.get("/waybills/{bookings[booking].number}")
  expect shown.json_at("weight_kg") == "{model.weight(own)}.000"
  for kind in ["warehouse", "assigned", "in_air", "delivered", "missing"] {
    expect shown.int_at("counts.{kind}") == own.count(at => model.kind(at) == kind)
  }

  left = own.count(at => model.kind(at) != "delivered")
  expect shown.text_at("delivery")
    == if left == 0 { "complete" } else if left == own.size { "not_started" } else { "partial" }
}

fn compare_flight(team: Team, model: Model, leg: Int) {
  (path, loaded) = ("/flights/{flight_id(leg)}", model.aboard(leg))
  Leg { status, manifests } = model.legs[leg]
  shown = team.agent.get(path)
  expect shown.text_at("status") == status
  expect shown.json_at("load_kg") == "{model.weight(loaded)}.000"
  expect shown.int_at("piece_count") == loaded.size
  expect shown.int_at("manifest_version") == manifests.size
  expect column(team.agent.get("{path}/pieces"), "id") == model.ids(loaded)
  expect team.agent.get("{path}/blockers").body == model.blockers_json(leg)
  for at, issue in manifests {
    issued = team.agent.get("{path}/manifests/{at + 1}")
    compare_manifest(issued, issue)
    is_current = at + 1 == manifests.size and status != "open"
    expect (issued.json_at("withdrawn") == "null") == is_current
  }
}

// An agent who could still get the weight on record is told how, and always hears of an overload.
fn compare_refused_weight(reply: Reply, model: Model, step: Step) {
  expect reply.status() == 409
  expect model.objection(step.chosen[0], step.weight) is some(code)
    and reply.text_at("error") == code
  if model.kind(step.chosen[0]) != "assigned" { return }

  (message, load) = (reply.text_at("message"), model.true_load(step.chosen[0], step.weight))
  expect message.contains("wasn't recorded")
    and message.contains("offload the piece and then reweigh")
  expect (message.contains("{load}.000 kg") and message.contains("limit is {capacity}.000 kg"))
    == (load > capacity)
}

fn compare_all(team: Team, model: Model) {
  for booking in 0..bookings.size { compare_waybill(team, model, booking) }
  for leg in 0..routes.size { compare_flight(team, model, leg) }
  compare_history(team, "/incompatibilities", model.ban_history)
  for airport in ["AMS", "JFK", "LAX"] {
    expect column(team.agent.get("/warehouses/{airport}/pieces"), "id")
      == model.ids(model.those(parcel => parcel.spot == :warehouse(airport)))
    expect column(team.agent.get("/missing/pieces?airport={airport}"), "id")
      == model.ids(model.those(parcel => parcel.spot == :missing(airport)))
  }

  expect column(team.agent.get("/missing/pieces"), "id")
    == model.ids(model.those(parcel => parcel.spot is :missing(_)))
}

test "the server agrees with a plain model" with scenarios {
  set_time_limit(5m)
  kind = each(WalkKind.all)
  steps = walk(kind, each(0..kind.count))
  with_desk(team => {
    var model = Model.new()
    set_up(team, model)
    relief = Team {
      agent: desk.hire("al", "agent"),
      screener: desk.hire("sid", "screener"),
      supervisor: desk.hire("sol", "supervisor"),
    }

    for done, step in steps {
      wait(start_of(done + 1) + 1s - Clock.now())
      reply = send(if step.shift == 0 { team } else { relief }, model, step)
      if model.act(step) {
        expect reply.status() is 200 | 201 | 204
      } else if step.action is :close and model.legs[step.leg].status == "open" {
        expect reply.status() == 409 and reply.json_at("details") == model.blockers_json(step.leg)
      } else if step.action is :pass | :pass_with_note | :reject {
        is_on_ground = model.kind(step.chosen[0]) is "warehouse" | "assigned"
        expect reply.status() == 409
        expect reply.text_at("error") == if is_on_ground { "note_required" } else { "out_of_reach" }
      } else if step.action is :reweigh {
        compare_refused_weight(reply, model, step)
      } else {
        expect reply.status() == if step.action is :allow { 404 } else { 409 }
      }

      if done % 25 == 24 {
        kill()
        start([])
      }

      compare_all(team, model)
    }
  })
}
