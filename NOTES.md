# Notes

## Open questions about the spec
None.

## Rules that must always hold
1. After any change, the agenda holds exactly the unfired matches that a search from scratch would
   find, and every total is what counting from scratch would give.
2. A match fires at most once while it holds, and is new only if it lapses and returns. Adding or
   retracting one fact is one change, so no match lapses partway through it, and nor does one whose
   total changes without failing a check.
3. Higher priorities fire first, and the same calls always give the same firings.
4. A run never fires more than its limit, and stopping and resuming changes nothing.
5. Every conclusion can be traced back to the rules, facts and absences that led to it, and to every
   fact in a total that it rests on. Retracting those facts leaves the conclusion standing, and
   neither that nor forgetting cuts its explanation short.
6. Forgetting changes no fact, no waiting match, and nothing that fires afterwards. A firing's
   number is never changed or used again.
7. A sum may panic on overflow, but never wraps. A missing conversion is refused, and never gives a
   silent 0.
8. Clearing the blockers of an absence with no checks takes time in step with the blockers plus the
   matches that they held back. Adding or retracting one while another remains takes no longer as
   more are held back. That goes for any order, and whether the caller or an action does it.
9. Updating a total with no checks of its own, for one fact, takes no longer as it counts more
   facts.
10. A firing that stays doesn't make each call to forget slower, however many facts it added, and in
    whatever order they go.
11. A program with no claims can import the package, use any of its calls, and be released, without
    proving the package's claims again.

## Other rules
- A fact that's retracted and added again counts as the newest, for ties and in `facts()`.
- A fact's origin is whatever first added it. A later firing that adds it again isn't part of that
  fact's explanation.
- Retracting a fact that isn't held changes nothing, even in an action.
- A firing's record has every change that its action returned, even one that made no difference. It
  has its absences in the order that the rule lists them.
- A pattern doesn't match a fact for which `field` returns none on a field that it names.
- A rule with no patterns has one match, with no facts, while its checks and absences hold.
- Forgetting before a negative number forgets nothing, and no such number is on record.
- A fact that a sum leaves out isn't in a firing's record of that sum. One whose amount is 0 is.
- A sum is refused for lacking a conversion if `value_to_int` doesn't undo `value_from_int` on 1.
- A rule with several problems is refused first for a repeated rule name, then for a clash with a
  total's name, and only then for any other.
