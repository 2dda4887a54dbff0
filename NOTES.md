# Notes

## Open questions about the spec
- **Can the same fact be held twice?** We assume not. The spec speaks of a set of facts, so adding
  one that's already held changes nothing. That's why facts have to be usable as a Map's keys,
  which rules out floats.
- **Are an action's changes one step or several?** We assume several, made in the order returned.
  So an action that retracts a fact and adds it back makes its matches lapse and return,
  and those that had fired then fire again. As one step, they wouldn't.
- **Can rules change while an engine is in use?** We assume not. The spec only has facts changing.
- **May `passes` answer differently from one call to the next?** We assume not, and nothing checks.
  If it reads today's date, a claim that wasn't overdue when it was added is never flagged, and
  there's no warning. For now, make the date a fact. `Engine.new` could keep the function, which
  would rule this out, but the spec has it passed to each call.
- **May a check rely on the rest of its rule having matched?** We assume not. A check that divides
  by a claim's days panics on a claim with 0, even if a later pattern only admits validated claims.
  Trying checks last would allow that, at the cost of more partial matches.
- **Should an explanation include the firing that retracted a blocker?** We assume not. If one rule
  waives a hold and another then pays, the payment's explanation says that there was no hold, and
  leaves out the waiver. To include it, the engine would have to remember what blocked each match.
- **Are the costs that README.md lists under "Time and memory" acceptable?** We assume so, since the
  spec sets no limits and leaves indexing to the builder. Three grow with the product of two counts,
  and reach tens of seconds at 10,000 to 30,000 of each. Avoiding them would take absences that are
  tried last, checks that are kept for each fact, and blockers that are counted for each bucket.

## Rules that must always hold
1. After any change, the agenda holds exactly the unfired matches that a search from scratch would
   find.
2. A match fires at most once while it holds, and counts as new if it lapses and returns.
3. Higher priorities fire first, and the same calls always give the same firings.
4. A run never fires more than its limit, and stopping and resuming changes nothing.
5. Every conclusion can be traced back to the rules, facts and absences that led to it.
6. Retracting a fact leaves earlier conclusions standing, along with their explanations.

## Other rules
- A fact that's retracted and added again counts as the newest, for ties and in `facts()`.
- A fact's origin is whatever first added it. A later firing that adds it again is recorded, but
  isn't part of that fact's explanation.
- Retracting a fact that isn't held changes nothing, even in an action.
- A pattern doesn't match a fact for which `field` returns none on a field that it names.
- A rule with no patterns has one match, with no facts, while its checks and absences hold.
- Asking for a firing by a number that hasn't been reached is the caller's bug, and panics.
