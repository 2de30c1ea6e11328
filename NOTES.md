# Notes

## Rules that must always hold
1. No piece is lost or counted twice. Every accepted piece is in exactly one place, and the five counts add up to its waybill, even when two agents report, find or move it at once.
2. No flight carries more than its weight limit, and its load is the sum of the weights of the pieces aboard.
3. No manifest closes, and no flight departs, with incompatible goods or a piece that hasn't passed screening, and no flight stays closed with them. The refusal names the pieces responsible, and no others.
4. A closed flight's manifest lists exactly what is aboard. Only its latest can be in force, and each earlier one is marked as withdrawn.
5. The record is never rewritten, and no entry is made up. Earlier manifests stay as they were. All that happens to a piece or to the table of goods is in its history, with who did it and when.
6. Only agents accept, reweigh and move cargo, report it missing on the ground and find it. Only screeners record checks, and nothing else changes a piece's screening, except that it loses its pass as it goes missing. Only supervisors keep the table of goods, schedule, close, reopen and fly flights, and report a piece missing on arrival. A failed check, a late offload or a piece that goes missing before departure is the only other way to withdraw a manifest.
7. A piece changes airports only on a flight, or by being found after it went missing. It never stays on a flight that has arrived. A delivered piece never comes back, and a departed flight never opens again.
8. A piece that has failed stays failed, wherever it goes, until a screener passes it on the ground and says why.
9. A piece that has gone missing never flies again until it has been found, and a screener has passed it since.
10. A piece's weight changes only when it's reweighed, which changes no other piece. Its history then shows the old weight and the new one.
11. A flight never closes or departs on a request whose body the desk ignored.
12. However many closed flights hold two goods, a supervisor can get that pair into the table with a short reason while the reserve lasts.

## Other rules
These are the ones that neither SPEC.md nor README.md gives.

### Staff and requests
- Each person has one role, and no role includes another. The administrator can't read cargo records.
- Deleting someone frees their name, which is how to give them a new token or role. Histories keep the name.
- A key that's used again for a different request gets 409 `key_reused`. A repeated hiring gets 409 `already_done`, with no token.
- The pieces in a request move together or not at all.
- Closing, departing, arriving and removing a pair check their body (400) after the role (403), and before the flight or the pair is looked up. An arrival then checks the flight's status, and then the pieces.
- An empty `?airport=` or `?status=` filters nothing. The tracing list is in the order of the pieces' ids, whatever their airports.
- There are at most 5,000 pieces on a waybill, on a flight or in a request, 250 categories, and 500 characters in a text.
- Only whitespace is blank, so a zero-width space passes as a reason, a note or a recipient.

### Shipments and goods
- A waybill number is three digits, a dash and eight digits, and is used only once. Any check digit is accepted.
- A shipment is accepted whole: it has to list as many pieces as it declares. They're numbered from 1, and start unscreened.
- Weights are in kilograms, exact to the gram, above 0 and up to 1,000,000.
- Each piece has one category, which a supervisor has to have added, so that a misspelling can't get past the table. Categories aren't removed.
- An incompatibility is between two different categories, and holds in both directions. The table's history has its categories in the table's order, and a removal has the reason that the pair had.

### Flights
- A flight is one leg, and its id is its number, date and origin. The date isn't compared with the clock.
- A piece can be assigned to a flight wherever that goes, so connections work. To change its flight, offload it first.
- Unscreened and incompatible pieces may be assigned, since it's closing that refuses them. An empty flight can close.
- An assignment to a closed flight gets 409 `wrong_status`, whatever it weighs.
- Arrival puts a flight's pieces in the destination's warehouse, and its last manifest stays in force. Its `reason` isn't saved if no piece is missing.

### Checks and missing pieces
- A check or a reweighing that the piece's place rules out gets 409 `out_of_reach`, with a note or without.
- While a piece is `failed`, a pass whose `note` is missing or null gets 409 `note_required`. Any screener may pass it with one, including the one who failed it. A pass that an earlier release saved without a note stands.
- A pass stands after an offload or a transfer.
- A failure in the air leaves the flight departed, with its manifest in force.
- Delivery needs no pass, so a piece that failed in the air, or was found at its destination, can be delivered there.
- A missing piece should have been at its warehouse's airport, at its flight's origin if it was assigned, or at its flight's destination if it didn't arrive.
- A closed flight's manifest is withdrawn once, however many of its pieces go missing. Finding one doesn't put it back on the flight.

### When there's no room
- Reweighing a piece, reporting it missing, on the ground or on arrival, and finding it don't use the reserve. The store may still let a small find, offload or arrival through by itself, but nothing promises that.
- A new pair's 507 names the closed flights that hold both goods whenever there are any, even if it's the reason that's too long. Its `error` is then `memory`, `full` for the disk, or `over_cpu` if there are too many flights to reopen in time.
