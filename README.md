# Air waybill acceptance desk

An HTTP service for an air cargo desk. Agents accept shipments and assign their pieces to flights, screeners record security checks, and supervisors close each flight's manifest. It tracks every piece through splits, offloads and partial deliveries, and won't close a manifest that has unscreened or incompatible goods. NOTES.md has the open questions and the finer rules.

## Running it

    stet build
    export ADMIN_TOKEN=$(python3 -c 'import secrets; print(secrets.token_hex())')
    tmp/main

It listens on `HOST` (127.0.0.1) and `PORT` (8080), and saves each change in the folder `DATA` (data) before it replies. `ADMIN_TOKEN` is the token of the administrator, who issues the staff's.

## A first shipment
Run this in another shell that has the same `ADMIN_TOKEN`.

```sh
post() { curl -s "127.0.0.1:8080$2" -H "Authorization: Bearer $1" --json "${3-}"; echo; }
hire() { post "$ADMIN_TOKEN" /staff "{\"name\":\"$1\",\"role\":\"$2\"}" | sed 's/.*"token":"//; s/".*//'; }
ann=$(hire ann agent) sam=$(hire sam screener) sue=$(hire sue supervisor)

post $sue /categories '{"code":"ACID","description":"Corrosives"}'
post $sue /categories '{"code":"FOOD","description":"Foodstuffs"}'
post $sue /incompatibilities '{"first":"ACID","second":"FOOD","reason":"A leak would taint it"}'
post $sue /flights '{"number":"KL641","date":"2027-03-02","origin":"AMS","destination":"JFK",
  "capacity_kg":5000}'
flight=/flights/KL641-2027-03-02-AMS

post $ann /waybills '{"number":"074-12345675","shipper":"Acme","consignee":"Bolt",
  "description":"Samples","origin":"AMS","destination":"JFK","piece_count":2,
  "pieces":[{"weight_kg":12.5,"category":"FOOD"},{"weight_kg":30,"category":"ACID"}]}'
post $ann $flight/assign '{"pieces":["074-12345675-1","074-12345675-2"]}'
post $sam /pieces/074-12345675-1/checks '{"result":"passed","method":"x-ray"}'
post $sue $flight/close   # refused, as below
post $ann $flight/offload '{"pieces":["074-12345675-2"],"reason":"It goes on the next flight"}'
post $sue $flight/close   # closed, with version 1 of its manifest
```

```json
{"error":"manifest_blocked",
 "message":"the flight holds incompatible goods, or pieces that haven't passed screening",
 "details":{"unscreened":["074-12345675-2"],"failed_screening":[],
            "incompatible":["074-12345675-1","074-12345675-2"],"pairs":[["ACID","FOOD"]]}}
```

## Routes
A piece is in a `warehouse`, `assigned` to a flight, `in_air` or `delivered`. A flight is `open`, `closed`, `departed` or `arrived`.

| Who | Route | Body, or what it shows |
|-|-|-|
| Administrator | `POST /staff` | `name`, `role`. The reply has the token, just this once |
| | `GET /staff`, `DELETE /staff/:name` | Deleting revokes the token |
| Agent | `POST /waybills` | As above |
| | `POST /flights/:id/assign` | `pieces`. Name only some of a waybill's to split it |
| | `POST /flights/:id/offload` | `pieces`, `reason` |
| | `POST /waybills/:number/deliver` | `pieces`, `received_by` |
| Screener | `POST /pieces/:id/checks` | `result` (`passed` or `failed`), `method`, and optionally `note` |
| Supervisor | `POST /categories`, `POST /incompatibilities`, `POST /flights` | As above |
| | `DELETE /incompatibilities/:first/:second` | |
| | `POST /flights/:id/close`, `/depart`, `/arrive` | No body |
| | `POST /flights/:id/reopen` | `reason` |
| All staff | `GET /categories`, `GET /incompatibilities` | |
| | `GET /waybills`, `GET /waybills/:number` | One waybill has its `counts` by place, and its `delivery` |
| | `GET /waybills/:number/pieces`, `/flights/:id/pieces`, `/warehouses/:airport/pieces` | The pieces that it has now |
| | `GET /pieces/:id`, `GET /pieces/:id/history` | What happened to it, when, and who did it |
| | `GET /flights?status=`, `GET /flights/:id` | |
| | `GET /flights/:id/blockers` | What would stop it closing |
| | `GET /flights/:id/manifests`, `GET /flights/:id/manifests/:version` | An earlier one says why it was `withdrawn` |
| Anyone | `GET /healthz` | |

A list is `{"items":[…],"next":…}`. Pass `next` as `?from=` for the following page, and `?limit=` for up to 500 items. A refusal has an `error` code and a `message`, and when a move is refused because of some of its pieces, `details.pieces` names them. A write that's repeated within a day under the same `Idempotency-Key` header is done only once.

## What's proved, checked and tested
The proofs trust Stet's store, which saves changes one at a time and undoes one that fails.

**Proved of every route:**
- A waybill always has as many pieces as it declares, each in one place. No piece is removed, and its weight and category never change.
- No piece joins a flight unless the flight's load is then within its limit, which never changes. That the load is the sum of the pieces' weights is only tested.
- A flight neither closes nor departs with a piece that hasn't passed screening, or with two that are in the table of incompatible goods.
- No manifest or history entry is changed or removed, and each change to a piece adds to its history. What the entry says is only tested.

**Proved of the functions behind the routes:**
- An open flight can be closed exactly when its cargo may fly, and the lists of pieces that stop it have those responsible and no others. Putting those lists in the reply is only tested.
- Only a piece in a warehouse can be assigned, and only one at its own waybill's destination can be delivered.
- The four counts of a list of pieces add up to its size. Finding a waybill's pieces to count is only tested.

**Checked on every change,** which is refused if it would break one:
- A closed flight's manifest lists exactly what is aboard, and the flight doesn't stay closed if a later check or a new incompatibility makes it unsafe.
- Only the right role moves cargo, changes a piece's screening, closes a flight, or edits the table of goods or the staff.

**Only tested:** sign-in, who may use the other routes, the replies, the order of a flight's stages, and what happens when requests race, the power fails or the disk is full. The tests also compare the server with a plain model, and take a 5,000-piece shipment through the built program.

## Size
All data is kept in memory as well as on disk, and nothing is archived. On a four-core machine, each step of a 5,000-piece shipment took under 0.1 s. With 500,000 pieces accepted and assigned, the server used 250 MB and restarted in just over a second.
