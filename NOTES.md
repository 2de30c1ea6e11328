# Notes

## Rules that must always hold
1. No piece is lost or counted twice. Every accepted piece is in exactly one place, and the five counts add up to its waybill, even when two agents report, find or move it at once.
2. No flight carries more than its weight limit, and its load is the sum of the weights of the pieces aboard.
3. No manifest closes, and no flight departs, with incompatible goods or a piece that hasn't passed screening, and no flight stays closed with them. The refusal names the pieces responsible, and no others.
4. A closed flight's manifest lists exactly what is aboard. Only its latest can be in force, and each earlier one is marked as withdrawn.
5. The record is never rewritten. Earlier manifests stay as they were, and all that happens to a piece is in its history, with who did it and when.
6. Only agents accept, reweigh and move cargo, report it missing on the ground and find it. Only screeners record checks, and nothing else changes a piece's screening, except that it loses its pass as it goes missing. Only supervisors keep the table of goods, schedule, close, reopen and fly flights, and report a piece missing on arrival. A failed check, a late offload or a piece that goes missing before departure is the only other way to withdraw a manifest.
7. A piece changes airports only on a flight, or by being found after it went missing. It never stays on a flight that has arrived. A delivered piece never comes back, and a departed flight never opens again.
8. Every change to the table of goods is in its history, with who made it and when. No entry is made up, changed or removed.
9. A piece that has failed stays failed, wherever it goes, until a screener passes it on the ground and says why.
10. A piece that has gone missing never flies again until it has been found, and a screener has passed it since.
11. A piece's weight changes only when an agent reweighs it, and its history then shows the old weight and the new one.
12. Reweighing a piece changes no other piece.
13. A flight never closes or departs on a request whose body the desk ignored.
14. However many closed flights hold two goods, a supervisor can get that pair into the table with a short reason while the reserve lasts.

## Other rules
- Each person has one role, and no role includes another. The administrator can't read cargo records.
- Deleting someone frees their name, which is how to give them a new token or role. Histories keep the name.
- A name that's used again is the same person. Histories don't tell its holders apart, and its idempotency keys last out their day.
- A waybill number is three digits, a dash and eight digits, and is used only once. Any check digit is accepted.
- A shipment is accepted whole: it has to list as many pieces as it declares. They're numbered from 1, and start unscreened in the origin's warehouse.
- Each piece has one category, which a supervisor has to have added, so that a misspelling can't get past the table. Categories aren't removed.
- An incompatibility is between two different categories, and holds in both directions.
- The table's history lists each pair that was added or removed, oldest first, with its categories in the table's order. A removal has the reason that the pair had. A refused request adds no entry, and nor does a repeat under the same `Idempotency-Key`.
- A pair that was saved before the table had a history is in force, and has no entry until it's removed.
- Weights are in kilograms, exact to the gram, above 0 and up to 1,000,000. A load may equal its flight's limit.
- A piece can be reweighed any number of times, while it's in a warehouse at any airport or assigned. One that's in the air, missing or delivered gets 409 `out_of_reach`. It keeps its place, its category and its screening, and the manifests that were issued earlier keep its old weight.
- Giving the weight that a piece already has is recorded too, even on a closed flight, whose manifest stays in force. Any other weight there gets `overweight` if it would take the flight over its limit, and otherwise `wrong_status`. An assignment to a closed flight gets `wrong_status`, whatever it weighs.
- A flight is one leg, and its id is its number, date and origin. The date isn't compared with the clock.
- A piece can be assigned to any open flight from the airport where it is, wherever that goes, so connections work. To change its flight, offload it first.
- Unscreened and incompatible pieces may be assigned. It's closing that refuses them.
- The pieces in a request move together or not at all, and none may be named twice.
- A piece can be passed while it's in a warehouse or assigned, and failed there, in the air or while it's missing. Any other check gets 409 `out_of_reach`, with a note or without.
- A failure in the air leaves the flight departed, with its manifest in force. The piece lands as `failed`, and stops any onward flight that it's on from closing. It can still be delivered at its destination.
- While a piece is `failed`, a pass whose `note` is missing or null gets 409 `note_required`. Any screener may pass it with one, including the one who failed it. No other check needs a note, and passes that were saved before this rule stand.
- A pass stands after an offload or a transfer, until a screener records another check or the piece goes missing.
- An empty flight can close. A closed one can be reopened or offloaded until it departs, and takes no more cargo unless it's reopened.
- An agent may offload after closure, without a supervisor. The flight stays closed, under a new version of its manifest.
- A closed flight that stops being safe, because a piece aboard fails a check or a new incompatibility covers its goods, reopens by itself. It can't depart until a supervisor closes it again.
- Arrival puts a flight's pieces in the destination's warehouse, except for those that it names as missing. Its load is then 0, and its last manifest stays in force and shows what departed.
- Closing, departing and removing a pair check their body after the role (403), and before the flight or the pair is looked up.
- An arrival's `reason` isn't saved if no piece is missing. Its body is checked first (400), then the flight's status, and then the pieces.
- A missing piece is at the airport where it should have been: its warehouse's, its flight's origin if it was assigned, or its flight's destination if it didn't arrive. It can't be assigned, offloaded, delivered or reported again until it's found.
- A closed flight reopens when a piece on it is reported missing, and its manifest is withdrawn once, however many are. Finding the piece doesn't put it back on the flight.
- A piece can be found at any airport, and goes to that warehouse with its screening unchanged. One that's found at its destination can be delivered without a check.
- The tracing list is in the order of the pieces' ids, whatever their airports. An empty `?airport=` filters nothing, like an empty `?status=` for flights.
- A waybill's `delivery` is `not_started`, `partial` or `complete`. It isn't `complete` while a piece is missing.
- A piece's weight is the only mistake that can be corrected, for now. Its category, the rest of an accepted waybill, a flight's schedule and weight limit, a departure, an arrival, a delivery, a report of a missing piece and a find can't be edited or undone. A piece that was reported by mistake has to be found, and passed again before it flies.
- Only whitespace is blank, so a zero-width space passes as a reason, a note or a recipient.
- There's no quota, and no archiving.
- When memory is nearly full or the disk is full, writes get 507, but a failed check (on the ground, in the air or of a missing piece), an added or removed pair with its entry, a reopening and a revocation still go through while the store's reserve lasts. It only takes small changes, of about 1 KB, so their words have to be short: a longer one gets 507 and saves nothing. A new pair's reopenings count toward that. Reweighing a piece, reporting it missing, on the ground or on arrival, and finding it are ordinary writes. The store may still let a small find, offload or arrival through by itself, but nothing promises that.
- A new pair's 507 names the closed flights that hold both goods whenever there are any, even if it's the reason that's too long. Its `error` is `memory`, `full` for the disk, or `over_cpu` if there are too many flights to reopen in a second or so.
- There are at most 5,000 pieces on a waybill, on a flight or in a request, 250 categories, and 500 characters in a text.
