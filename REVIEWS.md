# Reviews

## 2027-01-07, after "Let me forget old firings" (b96d43f)
I found one bug, and no wrong match, total or explanation. I tried:
- 28,000 random games of 300 steps, beside the plain model and an engine that never forgets. They
  compared the agenda, what's on record, the counts forgotten, and each trace and explanation.
- Sums that pass through overflow and come back, and a forgotten rule that has no patterns.
- The ticket's two loads, which take 13 MB each, and a dozen more, forgetting at different rates.
- The same callers against the package before the ticket (8152e86) and now. Their speed and memory
  are the same if they never forget.

### Bug: a program that never forgets can need an edit before it can be released
**Input.** Take README.md's first program, make its types and `Event is Fact` `pub`, and end its
`main` with `report.print_all(engine)`. This is src/report.stet:
```stet
must only panic explicitly

import local/rete { Engine }
import ./main { Action, Event, Test }

pub fn print_all(engine: Engine<Event, Test, Action>) {
  for number in 0..engine.firing_count() { Console.print(engine.firing(number).rule) }
}
```
**The right answer.** `stet release` passes, as it does in 2.5 s with the package at 8152e86. The
ticket says that programs that never forget "need no edit". This is the plain way to list the
firings, and Stet's guide recommends that `must` line wherever a crash would be costly.

**What it did.** `stet release` fails and builds nothing: "This call may not satisfy a `require`
clause of `engine.firing`: `@has_firing(number)`". The first `stet prove` also takes 145 s, where it
took 0.1 s. `stet run` still prints the right answer, and the release passes once the caller is
edited to ask `has_firing` first. README.md doesn't mention any of this.

### For the owner to decide
README.md or NOTES.md allows each of these, but they could hurt a user.
1. **Some ordinary games can forget nothing at all,** which is NOTES.md's open question. Both of
   these forget before the count after every thousandth visit, and each call returns 0.
   - A rule turns visit(n) and score(s) into score(s + 1). Three million visits leave one fact and
     take 705 MB, against 602 MB without forgetting.
   - A rule turns visit(n) into ticket(n) while the count of tickets is below 200, and the caller
     retracts each ticket 100 visits later. 300,000 visits leave 100 facts and take 822 MB. No fact
     lasts long here, and README.md's example of a score doesn't suggest that a total makes a chain.
   - README.md's way to cut a chain does free the memory, but a prize rule that had already fired for
     that score is then waiting to fire again.
2. **Forgetting takes quadratic time if one firing added many facts, and they go oldest first.** One
   firing adds N monsters, and a rule retracts one for each kill(n). For a million, forgetting after
   every thousandth kill takes 68 s, against 2.3 s without. For 100,000, forgetting after each takes
   80 s, against 0.2 s. For 30,000 it takes 7 s, but 0.06 s if they go newest first.
3. **So does forgetting with a lower number than before.** Spare 100,000 firings, retract their
   facts, and then forget before 1, 2, 3 and so on. Each call forgets one, and they take 54 s in all.
4. **The firing that retracted a blocker isn't in an explanation, and now it's forgotten too.** If
   one rule waives a hold and another then pays, forgetting keeps the payment's firing and drops the
   waiver's, so nothing says why the hold went.
5. **A different `passes` in one call loses a match for good, with no warning.**
6. **Two older costs are as README.md gives them.** Clearing 30,000 blockers of an absence that has
   checks took 37 s. 10,000 payments that each count the earlier ones took 1.25 GB, and forgetting
   frees none of it while the payments are held.
