# Notes

## Open questions
- **Is it enough that only short failures and pairs go through when memory is nearly full?** That's assumed. A longer one gets 507, saves nothing, and has to be sent again in fewer words. A pair's reason is now saved twice, so the longest that fits fell from about 1,300 bytes to 750, or from 640 to 380 under an `Idempotency-Key`. Each flight that it reopens leaves less: with eight, about 120. The alternative is to refuse other writes sooner, and keep a reserve of our own.

## Rules that must always hold
1. No piece is lost or counted twice. Every accepted piece is in exactly one place, and the counts add up to its waybill, even when two agents move it at once.
2. No flight carries more than its weight limit, and its load is the sum of the weights of the pieces aboard.
3. No manifest closes, and no flight departs, with incompatible goods or a piece that hasn't passed screening, and no flight stays closed with them. The refusal names the pieces responsible, and no others.
4. A closed flight's manifest lists exactly what is aboard. Only its latest can be in force, and each earlier one is marked as withdrawn.
5. The record is never rewritten. Earlier manifests stay as they were, and all that happens to a piece is in its history, with who did it and when.
6. Only agents accept and move cargo, only screeners record checks, and only supervisors keep the table of goods and schedule, close, reopen and fly flights. A failed check or a late offload is the only other way to withdraw a manifest.
7. A piece changes airports only on a flight, and never stays on one that has arrived. A delivered piece never comes back, and a departed flight never opens again.
8. Every change to the table of goods is in its history, with who made it and when. No entry is made up, changed or removed.
9. A piece that has failed stays failed, wherever it goes, until a screener passes it on the ground and says why.

## Other rules
- Each person has one role, and no role includes another. The administrator can't read cargo records.
- Deleting someone frees their name, which is how to give them a new token or role. Histories keep the name.
- A name that's used again is the same person. Histories don't tell its holders apart, and its idempotency keys last out their day.
- A waybill number is three digits, a dash and eight digits, and is used only once. Any check digit is accepted.
- A shipment is accepted whole: it has to list as many pieces as it declares. They're numbered from 1, and start unscreened in the origin's warehouse.
- Each piece has one category, which a supervisor has to have added, so that a misspelling can't get past the table. Categories aren't removed.
- An incompatibility is between two different categories, and holds in both directions.
- The table's history lists each pair that was added or removed, oldest first, with its categories in the table's order. A removal has the reason that the pair had. A refused request adds no entry, and nor does a repeat under the same `Idempotency-Key`.
- A pair that was saved before the table had a history is in force, and has no entry until it's removed.
- Weights are in kilograms, exact to the gram, above 0 and up to 1,000,000. A load may equal its flight's limit.
- A flight is one leg, and its id is its number, date and origin. The date isn't compared with the clock.
- A piece can be assigned to any open flight from the airport where it is, wherever that goes, so connections work. To change its flight, offload it first.
- Unscreened and incompatible pieces may be assigned. It's closing that refuses them.
- The pieces in a request move together or not at all, and none may be named twice.
- A piece can be passed while it's in a warehouse or assigned, and failed there or in the air. Any other check gets 409 `out_of_reach`, with a note or without.
- A failure in the air leaves the flight departed, with its manifest in force. The piece lands as `failed`, and stops any onward flight that it's on from closing. It can still be delivered at its destination.
- While a piece is `failed`, a pass whose `note` is missing or null gets 409 `note_required`. Any screener may pass it with one, including the one who failed it. No other check needs a note, and passes that were saved before this rule stand.
- A pass stands after an offload or a transfer, until a screener records another check.
- An empty flight can close. A closed one can be reopened or offloaded until it departs, and takes no more cargo unless it's reopened.
- An agent may offload after closure, without a supervisor. The flight stays closed, under a new version of its manifest.
- A closed flight that stops being safe, because a piece aboard fails a check or a new incompatibility covers its goods, reopens by itself. It can't depart until a supervisor closes it again.
- Arrival puts a flight's pieces in the destination's warehouse. Its load is then 0, and its last manifest shows what it carried.
- A waybill's `delivery` is `not_started`, `partial` or `complete`.
- Mistakes can't be corrected, for now. An accepted waybill, a flight's schedule and weight limit, a departure, an arrival and a delivery can't be edited or undone, and a piece can't be reported missing.
- Only whitespace is blank, so a zero-width space passes as a reason, a note or a recipient.
- There's no quota, and no archiving.
- When memory is nearly full, writes get 507, but a failed check (on the ground or in the air), an added or removed pair with its entry, a reopening and a revocation still go through while the store's reserve lasts. It only takes small changes, of about 1 KB, so their words have to be short.
- There are at most 5,000 pieces on a waybill, on a flight or in a request, 250 categories, and 500 characters in a text.
