# Notes

## Open questions
SPEC.md is silent on these. Each has the answer that the program gives today.

- **Does a piece need screening again after an offload, or at a transfer airport?** No. Its latest check stands until a screener records another.
- **May one screener pass a piece that failed?** Yes. The failure stays in the piece's history.
- **Who may offload after closure?** An agent, without a supervisor. The flight stays closed, under a new version of its manifest.
- **What if a closed manifest stops being safe,** because a piece aboard fails a new check or a new incompatibility covers its goods? The flight reopens by itself, and can't depart until a supervisor closes it again.
- **How is a mistake corrected?** An accepted waybill, a flight's schedule and weight limit, a departure, an arrival and a delivery can't be edited or undone. A flight arrives with all of its pieces, so there's no way to report one missing.
- **Should changes to the table of goods stay on record?** They don't. A supervisor can remove a pair, close and send off a flight that holds both goods, and add the pair again, and no cargo record shows it. The alternative is a history of the table.
- **Can a piece be failed while it's in the air?** No. It lands as `passed`, and can connect unless a screener fails it then. The alternative is to record the failure at once, so that it blocks the next flight.
- **Is a name that's used again the same person?** It's treated so. Histories can't tell the two apart, and the first one's idempotency keys last out their day, so a retry under a new token isn't done twice. But a newcomer who sends one of those keys gets 409 `already_done` or `key_reused`, and nothing is saved. The alternative is a route that replaces a token, and names that are never freed.
- **Should one person be limited in what they store?** They aren't, so an agent's script that loops can fill the memory for everyone. The alternatives are a daily quota, or archiving.
- **Is a text of invisible characters blank?** No, only whitespace is, so a zero-width space passes as a reason or a recipient. Refusing those would have to spare the texts that are already saved.

## Rules that must always hold
1. No piece is lost or counted twice. Every accepted piece is in exactly one place, and the counts add up to its waybill, even when two agents move it at once.
2. No flight carries more than its weight limit, and its load is the sum of the weights of the pieces aboard.
3. No manifest closes, and no flight departs, with incompatible goods or a piece that hasn't passed screening, and no flight stays closed with them. The refusal names the pieces responsible, and no others.
4. A closed flight's manifest lists exactly what is aboard. Only its latest can be in force, and each earlier one is marked as withdrawn.
5. The record is never rewritten. Earlier manifests stay as they were, and all that happens to a piece is in its history, with who did it and when.
6. Only agents accept and move cargo, only screeners record checks, and only supervisors keep the table of goods and schedule, close, reopen and fly flights. A failed check or a late offload is the only other way to withdraw a manifest.
7. A piece changes airports only on a flight, and never stays on one that has arrived. A delivered piece never comes back, and a departed flight never opens again.

## Other rules
- Each person has one role, and no role includes another. The administrator can't read cargo records.
- Deleting someone frees their name, which is how to give them a new token or role. Histories keep the name.
- A waybill number is three digits, a dash and eight digits, and is used only once. Any check digit is accepted.
- A shipment is accepted whole: it has to list as many pieces as it declares. They're numbered from 1, and start unscreened in the origin's warehouse.
- Each piece has one category, which a supervisor has to have added, so that a misspelling can't get past the table. Categories aren't removed.
- An incompatibility is between two different categories, and holds in both directions.
- Weights are in kilograms, exact to the gram, above 0 and up to 1,000,000. A load may equal its flight's limit.
- A flight is one leg, and its id is its number, date and origin. The date isn't compared with the clock.
- A piece can be assigned to any open flight from the airport where it is, wherever that goes, so connections work. To change its flight, offload it first.
- Unscreened and incompatible pieces may be assigned. It's closing that refuses them.
- The pieces in a request move together or not at all, and none may be named twice.
- A piece can be checked while it's in a warehouse or assigned, and not once it's in the air or delivered.
- An empty flight can close. A closed one can be reopened or offloaded until it departs, and takes no more cargo unless it's reopened.
- Arrival puts a flight's pieces in the destination's warehouse. Its load is then 0, and its last manifest shows what it carried.
- A waybill's `delivery` is `not_started`, `partial` or `complete`.
- When memory is nearly full, writes get 507, but a failed check, a new incompatibility, a reopening and a revocation still go through while the store's reserve lasts. It only takes small changes, of about 1 KB, so their words have to be short.
- There are at most 5,000 pieces on a waybill, on a flight or in a request, 250 categories, and 500 characters in a text.
