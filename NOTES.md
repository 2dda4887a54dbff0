# Notes

## Open questions about the spec
None.

## Rules that must always hold
1. After any change, the agenda holds exactly the unfired matches that a search from scratch would
   find.
2. A match fires at most once while it holds, and counts as new if it lapses and returns.
3. Higher priorities fire first, and the same calls always give the same firings.
4. A run never fires more than its limit, and stopping and resuming changes nothing.
5. Every conclusion can be traced back to the rules, facts and absences that led to it.
6. Retracting a fact leaves earlier conclusions standing, along with their explanations.
7. Clearing the blockers of an absence with no checks takes time in step with the blockers plus the
   matches that they held back. Adding or retracting one while another remains takes no longer as
   more are held back. That goes for any order, and whether the caller or an action does it.
8. After any change, every total is what counting from scratch would give. A sum may panic on
   overflow, but never wraps, and a missing conversion is refused and never gives a silent 0.
9. Adding or retracting one fact is one change, so no match lapses partway through it. A total that
   changes without failing a check doesn't make its match new.
10. A conclusion that rests on a total can be traced to every fact in it, even after they've gone.
11. Updating a total with no checks of its own, for one fact, takes no longer as it counts more
    facts.
12. Forgetting changes no fact, no waiting match, and nothing that fires afterwards. It never cuts
    an explanation short.
13. A firing's number is never changed or used again.
14. A program with no claims can import the package, use any of its calls, and be released, without
    proving the package's claims again.
15. A firing that stays doesn't make each call to forget slower, however many facts it added, and in
    whatever order they go.

## Other rules
- A fact that's retracted and added again counts as the newest, for ties and in `facts()`.
- A fact's origin is whatever first added it. A later firing that adds it again is recorded, but
  isn't part of that fact's explanation.
- Retracting a fact that isn't held changes nothing, even in an action.
- A pattern doesn't match a fact for which `field` returns none on a field that it names.
- A rule with no patterns has one match, with no facts, while its checks and absences hold.
- Reading or tracing a firing that's forgotten, or not yet reached, is the caller's bug, and panics.
- Forgetting before a negative number forgets nothing, and no such number is on record.
- A fact that a sum leaves out isn't in a firing's record of that sum. One whose amount is 0 is.
- A rule with several problems is refused for a clash with a total's name before any other.
- A total with checks of its own may cost in step with the facts that those checks are tried on.
