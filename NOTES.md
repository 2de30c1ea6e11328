# Notes

## Open questions
SPEC.md is silent on these. Each has the answer that the program gives today.

- **Does a piece need screening again after an offload, or at a transfer airport?** No. Its latest check stands until a screener records another.
- **May one screener pass a piece that failed?** Yes. The failure stays in the piece's history.
- **Who may offload after closure?** An agent, without a supervisor. The flight stays closed, under a new version of its manifest.
- **What if a closed manifest stops being safe,** because a piece aboard fails a new check or a new incompatibility covers its goods? The flight reopens by itself, and can't depart until a supervisor closes it again.

## Rules that must always hold
1. No piece is lost or counted twice. Every accepted piece is in exactly one place, and the counts add up to its waybill, even when two agents move it at once.
2. No flight carries more than its weight limit.
3. No manifest closes, and no flight departs, with incompatible goods or a piece that hasn't passed screening. The refusal names the pieces responsible, and no others.
4. A closed flight's manifest lists exactly what is aboard.
5. The record is never rewritten. Earlier manifests stay as they were, and all that happens to a piece is in its history.
6. Only agents accept and move cargo, only screeners record checks, and only supervisors keep the table of goods and close manifests.
