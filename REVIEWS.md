# Reviews

## 2027-01-07, at f8ff4e9
One bug, which needs nearly full memory. Everything below was seen on the built server.

### Bug: with memory nearly full, a short new pair is refused if ten closed flights hold it
**Input.** Start with `STET_MEMORY=64M`, agent ann, screener sam, supervisor sue, and the categories FOOD and ACID.
1. For each of ten flights, KL641 to KL650 from AMS on 2027-03-02, accept a waybill with one FOOD piece and one ACID piece. Pass both, assign them, and close the flight.
2. Fill the memory as test/full_memory.stet does: pass a spare piece with long words, and then short ones, until each gets 507.
3. sue sends `POST /incompatibilities` with `{"first":"FOOD","second":"ACID","reason":"Leak"}`.

**Right answer.** 201, with the pair in the table and all ten flights reopened. README.md says that "Short failed checks and new pairs still go through", and the owner accepted the limit on those terms. NOTES.md gives the reserve's size, about 1 KB, but asks only that the words be short. These are four letters.

**What it did.** 507 `memory`, and the same on a retry. The pair isn't in the table, the flights stay closed, and `/blockers` shows nothing. So the more flights a hazard affects, the less it can be recorded. The reserve wasn't used up: a failed check went through straight afterwards. With nine flights the pair gets 201, and with 11, 12, 20 or 50 it gets 507. A departure got 507 too, so no flight left while memory was full. The pair went in once sue had reopened five of the flights by hand, but the refusal doesn't suggest that, or name them.

### For the owner to decide
These do what NOTES.md says, but could hurt a user. The first two are its open questions.
1. **A flight can leave after the scale has shown that it's overweight.** An open 100 kg flight holds 10, 20 and 30 kg. Reweighing the last as 300 kg gets 409 `overweight`. `/blockers` is then empty, and the flight closes and departs as 60 kg. The piece's history has no trace of the 300 kg, so the supervisor can't know. Should that weight be recorded, and hold the flight?
2. **A closed flight can leave with a weight that's known to be wrong.** With the same load, 35 kg and 300 kg both get 409 `wrong_status`, "the flight has to be open, but is closed", so the agent isn't told that the second is over the limit. The flight departs, and its manifest says 30 kg. The ticket allows reweighing any assigned piece. Should it reopen the flight, as a failed check does?

The owner has settled these before, and they're unchanged:
- With memory nearly full, a failed check with a 1,500-byte note gets 507, as does a report of a missing piece. The flight stays closed with that piece on its manifest.
- A note that's just a zero-width space clears a failed check.
- A piece that failed in the air can be delivered, and the reply has no warning.
- A wrong category can't be corrected, though it's what the table of goods goes by.
- A name that's used again shares its last holder's history and idempotency keys.

### Tried, with nothing found
- **Input:** weights at their limits and in odd forms, odd text, ids, dates and queries, and arrival with bad bodies. Reweighing to a flight's limit, and a gram over.
- **Callers:** strangers, wrong roles, a revoked token, and repeats under one `Idempotency-Key`, also after a restart.
- **Rules that meet:** 60,000 random steps against a separately written model, comparing places, weights, loads, histories, paged lists and every version of every manifest, after `kill -9` and a restart.
- **Races:** twelve callers reweighing, assigning, offloading, closing and reopening, with the server killed five times. Each acknowledged reweighing was saved once, and the loads added up.
- **Size:** 5,000 pieces with the longest words, each reweighed, then 300 late offloads, and 250 categories with all 31,125 pairs. The largest requests took 0.3 s or less.
- **Storage:** data from three earlier releases, and a linked folder, open. A journal that's cut in half, damaged or gone is refused at the start, and so is a second server on the same folder. A full disk wasn't tried.
