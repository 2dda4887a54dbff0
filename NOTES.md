# Notes

## Open questions about the spec
- **Can the same fact be held twice?** We assume not. The spec speaks of a set of facts, so adding
  one that's already held changes nothing. That's why facts have to be usable as a Map's keys.
- **Are an action's changes one step or several?** We assume several, made in the order returned.
  So an action that retracts a fact and adds it back makes its matches lapse and return.
- **Can rules change while an engine is in use?** We assume not. The spec only has facts changing.

## Rules that must always hold
1. After any change, the agenda holds exactly the unfired matches that a search from scratch would
   find.
2. A match fires at most once while it holds, and counts as new if it lapses and returns.
3. Higher priorities fire first, and the same calls always give the same firings.
4. A run never fires more than its limit, and stopping and resuming changes nothing.
5. Every conclusion can be traced back to the rules, facts and absences that led to it.
6. Retracting a fact leaves earlier conclusions standing, along with their explanations.

## Other rules
- A fact that's retracted and added again counts as the newest, for ties and in `facts()`.
- A fact's origin is whatever first added it. A later firing that adds it again is recorded, but
  isn't part of that fact's explanation.
- An explanation follows supporting facts. It lists what had to be absent, but not the firing that
  retracted a blocker.
- Retracting a fact that isn't held changes nothing, even in an action.
- A pattern doesn't match a fact for which `field` returns none on a field that it names.
- A rule with no patterns has one match, with no facts, while its checks and absences hold.
- Asking for a firing by a number that hasn't been reached is the caller's bug, and panics.
