# Reviews

## 2027-01-07, at f8ff4e9
One bug, which needs nearly full memory. Everything below was seen on the built server.

### Bug: with memory nearly full, a short new pair is refused if ten closed flights hold it
**Input.** Start with `STET_MEMORY=64M`, agent ann, screener sam, supervisor sue, and the categories FOOD and ACID.
1. For each of ten flights, KL641 to KL650 from AMS on 2027-03-02, accept a waybill with one FOOD piece and one ACID piece. Pass both, assign them, and close the flight.
2. Fill the memory as test/full_memory.stet does: pass a spare piece with long words, and then short ones, until each gets 507.
3. sue sends `POST /incompatibilities` with `{"first":"FOOD","second":"ACID","reason":"Leak"}`.

**Right answer.** 201, with the pair in the table and all ten flights reopened. README.md says that "Short failed checks and new pairs still go through", and the owner accepted the limit on those terms. NOTES.md gives the reserve's size, about 1 KB, but asks only that the words be short. These are four letters.

**What it did.** 507 `memory`, and the same on a retry. The pair isn't in the table, the flights stay closed, and `/blockers` shows nothing. So the more flights a hazard affects, the less it can be recorded. The reserve wasn't used up: a failed check went through straight afterwards. With nine flights the pair gets 201, and with 11, 12, 20 or 50 it gets 507. A departure got 507 too, so no flight left while memory was full. The pair went in once sue had reopened five of the flights by hand, but the refusal doesn't suggest that, or name them.

### For the owner to decide
These do what NOTES.md says, but could hurt a user. The first two are its open questions.
1. **A flight can leave after the scale has shown that it's overweight.** An open 100 kg flight holds 10, 20 and 30 kg. Reweighing the last as 300 kg gets 409 `overweight`. `/blockers` is then empty, and the flight closes and departs as 60 kg. The piece's history has no trace of the 300 kg, so the supervisor can't know. Should that weight be recorded, and hold the flight?
2. **A closed flight can leave with a weight that's known to be wrong.** With the same load, 35 kg and 300 kg both get 409 `wrong_status`, "the flight has to be open, but is closed", so the agent isn't told that the second is over the limit. The flight departs, and its manifest says 30 kg. The ticket allows reweighing any assigned piece. Should it reopen the flight, as a failed check does?

The owner has settled these before, and they're unchanged:
- With memory nearly full, a failed check with a 1,500-byte note gets 507, as does a report of a missing piece. The flight stays closed with that piece on its manifest.
- A note that's just a zero-width space clears a failed check.
- A piece that failed in the air can be delivered, and the reply has no warning.
- A wrong category can't be corrected, though it's what the table of goods goes by.
- A name that's used again shares its last holder's history and idempotency keys.

### Tried, with nothing found
- **Input:** weights at their limits and in odd forms, odd text, ids, dates and queries, and arrival with bad bodies. Reweighing to a flight's limit, and a gram over.
- **Callers:** strangers, wrong roles, a revoked token, and repeats under one `Idempotency-Key`, also after a restart.
- **Rules that meet:** 60,000 random steps against a separately written model, comparing places, weights, loads, histories, paged lists and every version of every manifest, after `kill -9` and a restart.
- **Races:** twelve callers reweighing, assigning, offloading, closing and reopening, with the server killed five times. Each acknowledged reweighing was saved once, and the loads added up.
- **Size:** 5,000 pieces with the longest words, each reweighed, then 300 late offloads, and 250 categories with all 31,125 pairs. The largest requests took 0.3 s or less.
- **Storage:** data from three earlier releases, and a linked folder, open. A journal that's cut in half, damaged or gone is refused at the start, and so is a second server on the same folder. A full disk wasn't tried.

## 2027-01-07, a second review, at a000cd1
No new bug. The code is the same as above, and this looked where that review didn't. Everything below was seen on the built server.

### The bug above is still there, and is wider
Both of these use its input.
- **With an `Idempotency-Key`, six flights are enough.** Under a 36-character key, the pair gets 201 with five closed flights, and 507 with six to nine.
- **A full disk does the same as full memory.** With no key, the pair gets 201 with nine flights, and 507 with ten, though a short failed check then goes through. README.md promises nothing for a full disk.

### For the owner to decide
None of these breaks a stated rule, but each could hurt a user.
1. **A departure ignores its body.** Sending it `{"missing":["074-00000300-1"],"reason":"left"}`, as for an arrival, gets 200. The piece is then `in_air` and on the final manifest, and the report isn't saved. README.md says "No body", but an arrival refuses a field that it doesn't know. Should a departure, which can't be undone?
2. **`/healthz` says `ok` while nothing can be saved.** With the data folder removed under the server, every try at a failed check got 503, and the piece still read as `passed`. It also says `ok` when the disk or memory is full, so a monitor wouldn't notice.
3. **Moving the data folder under a running server can drop a failed check without warning.** After `mv data old; cp -a old data`, a failed check gets 201, but isn't saved in `data`. After a restart, the piece is `passed` again. With no copy, the restart makes an empty desk. README.md doesn't say how to move the data or back it up.
4. **With a small memory limit nearly full, large records can't be read.** At `STET_MEMORY=64M`, a 3,000-piece waybill, and its flight's manifest and blockers, get 503. With 5,000 pieces they still do after a restart. 2,000 pieces read, and so do 5,000 at 256M. README.md only says that writes are refused.
5. **A mistyped waybill number leaves cargo that doesn't exist.** Any check digit is accepted, as NOTES.md says, so the same shipment can be accepted under the wrong number and then the right one. The first can't be cancelled, and its pieces can still be assigned and flown.

### Tried, with nothing found
- **A full or failing disk,** by making the server's system calls fail: nothing that was acknowledged was lost, it restarts while full, and writes resume when there's room. A failed sync gets 503 `unsure`, and a retry under the same key is saved once. A journal that's overwritten while in use gets 503, and one that's cut short is refused at the next start.
- **Upgrades:** 36,000 random steps on builds of df8f1bf, ee9547e, 7921890 and this one, upgrading in turn and straight from the first, with kills during startup. Every piece, history, manifest, cursor and stored reply read the same afterwards. Older builds refuse the newer data, and leave it intact.
- **Size on the first release's data:** eight flights of 5,000 pieces with different weights and 250 categories, one of them from 5,000 waybills. Departing, arriving short, offloading and reporting them missing each took under 0.2 s.
- **Races,** 240 of each: a departure against a failed check, a new pair and a missing piece, a delivery against a missing piece, and two requests under one key. Each ended as if one had come first.
- **Memory filled by ordinary waybills,** from eight callers, and restarts under the same limit. Short failed checks still go through, also under a key, during large reads and after 2,500 offloads. The reserve ran out after about 1,660 of them at 64M.
- **Input:** an arrival's body sent in chunks, cut off, compressed or with a repeated field, 6,400 cursors that were damaged or from another list, odd staff names and category codes, and a repeated hiring.

Setting the clock back wasn't tried.
