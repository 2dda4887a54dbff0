# Notes

## Open questions about the spec
None.

## Rules that must always hold
1. After any change, the agenda holds exactly the unfired matches that a search from scratch would
   find.
2. A match fires at most once while it holds, and counts as new if it lapses and returns.
3. Higher priorities fire first, and the same calls always give the same firings.
4. A run never fires more than its limit, and stopping and resuming changes nothing.
5. Every conclusion can be traced back to the rules, facts and absences that led to it.
6. Retracting a fact leaves earlier conclusions standing, along with their explanations.
7. Clearing the blockers of an absence with no checks takes time in step with the blockers plus the
   matches that they held back. Adding or retracting one while another remains takes no longer as
   more are held back. That goes for any order, and whether the caller or an action does it.

## Other rules
- A fact that's retracted and added again counts as the newest, for ties and in `facts()`.
- A fact's origin is whatever first added it. A later firing that adds it again is recorded, but
  isn't part of that fact's explanation.
- Retracting a fact that isn't held changes nothing, even in an action.
- A pattern doesn't match a fact for which `field` returns none on a field that it names.
- A rule with no patterns has one match, with no facts, while its checks and absences hold.
- Asking for a firing by a number that hasn't been reached is the caller's bug, and panics.
