# Air waybill acceptance desk

This is an HTTP service for an air cargo desk. It knows where every piece of every shipment is, and it won't let a flight leave with a piece that hasn't passed screening, or with goods that mustn't fly together.

Each shipment arrives with an air waybill, which says who is sending what, and in how many pieces. An **agent** accepts it and assigns its pieces to flights. A **screener** records each piece's security check. A **supervisor** keeps the table of incompatible goods, and closes each flight's manifest, which is the final list of what is aboard. The desk follows each piece through splits, offloads and partial deliveries, and traces those that go missing.

## A first shipment
You need Stet, Python 3 and curl. Run these commands in one Bash shell, from the project's top. The first ones build the desk, start it in the background, and wait until it answers `ok`. It saves its data in the folder `data`, which shouldn't exist yet.

```sh
stet build
export ADMIN_TOKEN=$(python3 -c 'import secrets; print(secrets.token_hex())')
tmp/main 2> desk.log &
curl -s --retry 9 --retry-connrefused 127.0.0.1:8080/healthz; echo
```

The administrator hires one person for each role, and each gets a token. The supervisor says that acid can't fly with food, and schedules a flight.

```sh
post() { curl -s "127.0.0.1:8080$2" -H "Authorization: Bearer $1" --json "${3-}"; echo; }
hire() { post "$ADMIN_TOKEN" /staff "{\"name\":\"$1\",\"role\":\"$2\"}" | sed 's/.*"token":"//; s/".*//'; }
ann=$(hire ann agent) sam=$(hire sam screener) sue=$(hire sue supervisor)

post $sue /categories '{"code":"ACID","description":"Corrosives"}'
post $sue /categories '{"code":"FOOD","description":"Foodstuffs"}'
post $sue /incompatibilities '{"first":"ACID","second":"FOOD","reason":"A leak would taint it"}'
post $sue /flights '{"number":"KL641","date":"2027-03-02","origin":"AMS","destination":"JFK",
  "capacity_kg":5000}'
flight=/flights/KL641-2027-03-02-AMS
```

The agent accepts a shipment that has a piece of each, and assigns both to the flight. The screener passes just the food, and the supervisor tries to close the manifest.

```sh
post $ann /waybills '{"number":"074-12345675","shipper":"Acme","consignee":"Bolt",
  "description":"Samples","origin":"AMS","destination":"JFK","piece_count":2,
  "pieces":[{"weight_kg":12.5,"category":"FOOD"},{"weight_kg":30,"category":"ACID"}]}'
post $ann $flight/assign '{"pieces":["074-12345675-1","074-12345675-2"]}'
post $sam /pieces/074-12345675-1/checks '{"result":"passed","method":"x-ray"}'
post $sue $flight/close
```

The desk refuses, and its last reply names the pieces responsible.

```json
{"error":"manifest_blocked",
 "message":"the flight holds incompatible goods, or pieces that haven't passed screening",
 "details":{"unscreened":["074-12345675-2"],"failed_screening":[],
            "incompatible":["074-12345675-1","074-12345675-2"],"pairs":[["ACID","FOOD"]]}}
```

Once the acid is offloaded, the manifest closes.

```sh
post $ann $flight/offload '{"pieces":["074-12345675-2"],"reason":"It goes on the next flight"}'
post $sue $flight/close
```

The flight then departs and arrives, and the food is delivered.

```sh
post $sue $flight/depart
post $sue $flight/arrive
post $ann /waybills/074-12345675/deliver '{"pieces":["074-12345675-1"],"received_by":"Bolt"}'
```

The last reply is the waybill, which accounts for both pieces. One is delivered, and the other is still in the warehouse.

```json
{"number":"074-12345675","shipper":"Acme","consignee":"Bolt","description":"Samples",
 "origin":"AMS","destination":"JFK","piece_count":2,"weight_kg":42.500,
 "counts":{"warehouse":1,"assigned":0,"in_air":0,"delivered":1,"missing":0},
 "delivery":"partial"}
```

This stops the desk.

```sh
kill $!
```

## Routes
A piece is in a `warehouse`, `assigned` to a flight, `in_air`, `delivered` or `missing`. A flight is `open`, `closed`, `departed` or `arrived`.

| Who | Route | Body, or what it shows |
|-|-|-|
| Administrator | `POST /staff` | `name`, `role`. The reply has the token, just this once |
| | `GET /staff`, `DELETE /staff/:name` | Deleting revokes the token |
| Agent | `POST /waybills` | As in the example |
| | `POST /pieces/:id/reweigh` | `weight_kg`, `reason`. The piece has to be in a warehouse or assigned |
| | `POST /flights/:id/assign` | `pieces`. Name only some of a waybill's to split it |
| | `POST /flights/:id/offload` | `pieces`, `reason` |
| | `POST /waybills/:number/deliver` | `pieces`, `received_by` |
| | `POST /waybills/:number/missing` | `pieces`, `reason`. They have to be in a warehouse or assigned, and a closed flight that loses one reopens |
| | `POST /waybills/:number/found` | `pieces`, `airport`, which can be any airport |
| Screener | `POST /pieces/:id/checks` | `result` (`passed` or `failed`), `method`, and `note`, which is only needed to pass a piece that's `failed`. A piece that's in the air or missing can be failed, but not passed |
| Supervisor | `POST /categories`, `POST /incompatibilities`, `POST /flights` | As in the example |
| | `DELETE /incompatibilities/:first/:second` | No body |
| | `POST /flights/:id/close`, `/depart` | No body |
| | `POST /flights/:id/arrive` | No body, or `missing`, the pieces that didn't arrive, and `reason` |
| | `POST /flights/:id/reopen` | `reason` |
| All staff | `GET /categories`, `GET /incompatibilities` | |
| | `GET /incompatibilities/history` | Each pair that was `added` or `removed`, when and by whom, oldest first |
| | `GET /waybills`, `GET /waybills/:number` | One waybill has its `counts` by place, and its `delivery` |
| | `GET /waybills/:number/pieces`, `/flights/:id/pieces`, `/warehouses/:airport/pieces` | The pieces that it has now |
| | `GET /missing/pieces?airport=` | The pieces that are missing now, or just those that should have been at that airport |
| | `GET /pieces/:id`, `GET /pieces/:id/history` | What happened to it, when, and who did it |
| | `GET /flights?status=`, `GET /flights/:id` | |
| | `GET /flights/:id/blockers` | What would stop it closing |
| | `GET /flights/:id/manifests`, `GET /flights/:id/manifests/:version` | An earlier one says why it was `withdrawn` |
| Anyone | `GET /healthz` | `ok`, even while nothing can be saved |

NOTES.md has the finer rules.

### Requests and replies
A list is `{"items":[…],"next":…}`. Pass `next` as `?from=` for the following page, and `?limit=` for up to 500 items in place of 100. A `?from=` that no page gave gets the first page.

A refusal has an `error` code and a `message`. When a move is refused because of some of its pieces, `details.pieces` names them. A write that's repeated within a day under the same `Idempotency-Key` header is done only once.

Closing, departing and removing a pair take no body, an empty one or `{}`. Anything else gets 400 and changes nothing. So if a piece is left behind, offload it or report it missing before the flight departs. A body of over 1 MiB gets 413 on any route, even a revocation, which otherwise ignores its body.

### Correcting a mistake
**A piece's weight is the only mistake that can be corrected, for now.** Its category, the rest of an accepted waybill, a flight's schedule and weight limit, a departure, an arrival, a delivery, a report of a missing piece and a find can't be edited or undone. A piece loses its pass as it goes missing, so one that was reported by mistake has to be found, and passed again before it flies.

**If an assigned piece's new weight is refused, offload the piece and then reweigh it.** A weight that would take its flight over the limit gets 409 `overweight`, with the load and the limit, whether the flight is open or closed. A different weight that would fit a closed flight gets 409 `wrong_status`. Neither is recorded, and neither holds the flight, so until you offload the piece it can still leave with the old figure. An offload needs no supervisor, and a closed flight stays closed under a new manifest. To put the piece back, have the flight reopened if it's closed, and assign it again.

## Running it
The desk listens on `HOST` (127.0.0.1) and `PORT` (8080), and saves each change in the folder `DATA` (data) before it replies. `ADMIN_TOKEN` is the token of the administrator, who issues the staff's.

**Give each newcomer a name that nobody has had,** including people who have been deleted. The desk takes a name that's used again for the same person: histories can't tell the two apart, and they share a day's idempotency keys.

## Keeping the data
**Never move, replace or remove the data folder while the desk is running,** even to put a copy back. The desk may go on acknowledging changes, such as a failed check, that are gone after a restart. Nothing warns you in time.

**After the first start, always set `DATA_THERE=1`.** The desk then refuses to start, and exits with 2, if the folder is missing or has no data. Without it, a wrong path gives you an empty desk.

```sh
DATA_THERE=1 tmp/main
```

**To back the data up,** stop the desk with Ctrl-C or SIGTERM, and wait until it has exited. Run this, with `DATA` set as it was for the desk, and then start the desk again. Keep the file on another machine, and keep it private.

```sh
backup=desk-$(date -u +%Y%m%dT%H%M%SZ).tar.gz
(umask 077 && tar -czf "$backup" -C "${DATA:-data}" .)
```

**To restore it,** stop the desk if it's running, and unpack a backup into a new folder, here `restored`. `backup` is the file's name, and `ADMIN_TOKEN` has to be set as usual. Give the desk that `DATA` from then on.

```sh
mkdir -m 700 restored && tar -xzf "$backup" -C restored &&
  DATA=restored DATA_THERE=1 tmp/main
```

The staff's tokens still work. Whatever was saved after the backup is lost, so before any flight leaves, record the later failed checks and pairs again, and revoke the same tokens.

**To move it,** back it up and restore it in the new place, without starting the desk in between. Then remove the old folder, so that nobody starts the desk on it.

## Monitoring it
**`ok` from `/healthz` only means that the desk is running and answering.** It doesn't mean that anything can be saved: it's still `ok` when memory or the disk is full, or the data folder is gone. That keeps a desk that's short of room reachable for failed checks.

To learn that writes are failing, watch for replies with a 5xx status. 507 means that there's no room. A 503 for a write usually means that the disk is failing or the folder is gone, and then not even a failed check is saved. The desk also logs these on standard error, though it may leave out repeats. If you keep that in `desk.log`, alert on each line that this finds:

```sh
grep -E 'http: (5[0-9][0-9] |.* was stopped )|store: (WARNING|a (write|sync) failed)' desk.log
```

That includes a warning once half of memory is used. The rest only appear when a write is tried, so a quiet log from an idle desk proves nothing.

## When there's no room
Set `STET_MEMORY` to the memory that the server may use. From three quarters of that, or when the disk is full, writes get 507 and save nothing. The store keeps a reserve for a failed check, a reopening, a revocation and a new or removed pair. It takes only small changes, of about 1 KB, and a larger one gets 507. So keep their words short: 100 plain letters fit, even with the longest names and an `Idempotency-Key`. The reserve runs out too, after about 1,600 failed checks at 64M, so make room soon.

**With memory nearly full, a large read can get 503, while the paged lists still read.** At 64M, that happened to the waybill, the manifest and the blockers of 3,000 pieces. Read `/waybills/:number/pieces` or `/flights/:id/pieces` instead.

**A new pair may have to wait until its flights are reopened.** It reopens the closed flights that hold both goods in the same change, and the reserve takes only a few: about nine, five under an `Idempotency-Key`, and fewer with long names. With more, it gets 507, nothing changes, and `details.flights` names just those flights. They aren't held meanwhile, so reopen each one at once, and send the same request again. With a short reason, it then goes through while the reserve lasts.

If there are too many flights even to name, over about 8,000 at 64M, each refusal names 1,000 of them, so repeat those steps. A desk that has room refuses a pair in the same way if its flights can't be reopened in about a second, which was between 40,000 and 120,000 of them.

## Size
All data is kept in memory as well as on disk, and nothing is archived. On a four-core machine, each step of a 5,000-piece shipment took about 0.1 s or less, and reporting its pieces missing from 5,000 closed flights at once took 0.3 s. With 500,000 pieces accepted and assigned, the server used 250 MB and restarted in just over a second.

A new version of a manifest is usually saved as its differences from the last, so offloading a closed flight's 5,000 pieces one at a time added about 3 MB. Nobody has a quota. The reason for an offload or a report of missing pieces is saved with each piece, so the largest one takes about 10 MB, or twice that if it reopens a flight for each.

## What's proved, and what's only tested
In short, it's proved that no piece is lost or counted twice, that no flight is loaded past its limit, that none closes or departs with unscreened or incompatible goods, and that the record is never rewritten. The role behind a change is checked as it's made. Sign-in, the replies, and what happens when requests race or the machine fails are only tested. `stet prove` runs the proofs, and `stet test --scripts` runs the tests.

The proofs have these limits:
- They trust Stet's store, which saves changes one at a time and undoes one that fails.
- Most show that a new store starts out valid, and that every change keeps it so. Nothing examines the rows that are already saved when the server starts.
- They go by what's on record, so they know nothing of a weight that was refused.
- They don't promise room to save. Even a failed check or a new pair can get 507.

### Proved of every route
**Pieces**
- A waybill always has as many pieces as it declares, each in one place.
- No piece is removed, and its category never changes.
- A piece starts in its origin's warehouse, and is assigned only to an open flight from the airport where it is.
- It gets to another airport only when its flight arrives there, or when it's found there after going missing.
- It's delivered only from its destination's warehouse, and then never changes.

**Weights**
- The pieces on a flight weigh no more than its limit, which never changes. Its load is the sum of their weights.
- A weight changes only when the piece is reweighed, in a warehouse or assigned. Its history then shows both weights.
- A reweighing changes neither the piece's place nor its screening, and no other piece.

**Flights and manifests**
- A flight starts open, departs only when it's closed, and takes all of its pieces.
- After that it can only arrive, and no piece then stays on it.
- While a flight is closed, and as it departs, all of its pieces have passed screening and no two are incompatible. That holds whatever checks and pairs were recorded since it closed.
- From closure until arrival, its latest manifest lists each piece aboard once, with its weight and category, and no others.
- Its manifests are numbered from 1. All are marked as withdrawn, except for the latest one of a flight that isn't open.

**Failed and missing pieces**
- A failed piece doesn't take off. It stays failed until it's passed on the ground, with a note that's in its history.
- No piece is passed in the air, or while it's missing.
- A piece goes missing at the airport where it should have been, and loses any pass as it does.
- It stays missing until it's found in a warehouse, which doesn't change its screening.
- It never takes off again without a new pass on the ground, which is in its history.

**The record**
- No manifest, withdrawal or history entry is changed or removed.
- Each change to a piece adds to its history. Each entry has the right event, flight, airport, result, weights, user and time.
- Adding or removing a pair puts one entry at the end of the table's history, with the right pair, reason, user and time. Nothing else adds one.
- A pair's latest entry agrees with the table. A pair that was saved before the table had a history has no entry until it's removed.

### Proved of the functions behind the routes
**Moving cargo**
- Accepted pieces are stored with the weights and categories that were declared.
- Assigning, offloading, delivering, departing, arriving, reporting pieces missing and finding them each succeed exactly when their conditions are met. They move just the pieces concerned.
- An assignment is refused for weight or number only if those pieces would really take the flight over its limit, or over 5,000 pieces.
- On arrival, the pieces that were named go missing, and the rest land.
- Each of a waybill's five counts is the number of its own pieces in that kind of place, and they add up to what it declares.
- Its `delivery` is `not_started` exactly when no piece is delivered, and `complete` exactly when all are.

**Reweighing and screening**
- A piece in a warehouse can always be reweighed, and one that's in the air, missing or delivered never can.
- An assigned piece can always have its weight confirmed. It can be given a different one exactly when its flight is open and would stay within its limit.
- The piece gets the weight that was given and one entry, and no flight's status or manifest changes.
- A failure is recorded exactly when the piece exists and isn't delivered.
- A pass is recorded exactly when the piece is in a warehouse or assigned, and either it isn't `failed` or the pass has a note.
- A check gives its result to that piece alone. A failure reopens the piece's flight if that's closed, and no other flight changes.

**Closing and reopening**
- An open flight can be closed exactly when all of its pieces have passed and no two are incompatible. It then gets the next version of its manifest.
- The lists of what stops it closing have the pieces and pairs responsible, and no others.
- A version reads back with just the lines that it was issued with, each once, and issuing it changes no earlier one.
- A flight can be reopened exactly when it's closed, and its manifest is then withdrawn with the cause.
- An offload after closure withdraws the manifest and issues the next, so the flight stays closed.
- Reporting pieces missing on the ground reopens just the closed flights that had one, and withdraws their manifests with its reason.

**The table of goods**
- Adding or removing a pair changes just that row, in whichever order it's named. A new pair has the reason that was given.
- A new pair reopens just the closed flights that hold both goods.
- A removal succeeds exactly when the pair is there.

### Checked on every change, and not proved
Only the right role moves cargo, reweighs it, reports it missing or finds it, records a check, schedules or closes a flight, issues or withdraws a manifest, or edits the table of goods or the staff. A change that would break that is refused. Most of the proved rules are checked then too (src/rules.stet).

### Only tested
- **Callers.** The tests cover sign-in, and who may use the other routes.
- **Requests.** They check that a route passes on what was asked, and which shipments and pairs are accepted. They check that a piece can't be named twice, and that every write but a revocation refuses a body that it can't act on.
- **Replies.** They check each reply and its pages. That includes the pieces in a refusal, which refusal a reweighing gets, a waybill's total weight, the order of a manifest's lines and the tracing list.
- **The record.** They check the words that staff type into a piece's entry, that it gets no more than one entry for each event, and what a new pair's withdrawals say.
- **Storage.** They open data from earlier releases, convert an old manifest, and measure how much room manifests take.
- **Trouble.** They race requests, cut the power, and fill the disk and the memory. They check that a refused pair gets in once its flights are reopened.

The tests also compare the server with a plain model, take a 5,000-piece shipment through the built program, and run this page's commands.
