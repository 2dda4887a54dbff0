# Reviews

## 2027-01-07, after "Let me forget old firings" (b96d43f)
I found one bug, and no wrong match, total or explanation. I tried:
- 28,000 random games of 300 steps, beside the plain model and an engine that never forgets. They
  compared the agenda, what's on record, the counts forgotten, and each trace and explanation.
- Sums that pass through overflow and come back, and a forgotten rule that has no patterns.
- The ticket's two loads, which take 13 MB each, and a dozen more, forgetting at different rates.
- The same callers against the package before the ticket (8152e86) and now. Their speed and memory
  are the same if they never forget.

### Bug: a program that never forgets can need an edit before it can be released
**Input.** Take README.md's first program, make its types and `Event is Fact` `pub`, and end its
`main` with `report.print_all(engine)`. This is src/report.stet:
```stet
must only panic explicitly

import local/rete { Engine }
import ./main { Action, Event, Test }

pub fn print_all(engine: Engine<Event, Test, Action>) {
  for number in 0..engine.firing_count() { Console.print(engine.firing(number).rule) }
}
```
**The right answer.** `stet release` passes, as it does in 2.5 s with the package at 8152e86. The
ticket says that programs that never forget "need no edit". This is the plain way to list the
firings, and Stet's guide recommends that `must` line wherever a crash would be costly.

**What it did.** `stet release` fails and builds nothing: "This call may not satisfy a `require`
clause of `engine.firing`: `@has_firing(number)`". The first `stet prove` also takes 145 s, where it
took 0.1 s. `stet run` still prints the right answer, and the release passes once the caller is
edited to ask `has_firing` first. README.md doesn't mention any of this.

### For the owner to decide
README.md or NOTES.md allows each of these, but they could hurt a user.
1. **Some ordinary games can forget nothing at all,** which is NOTES.md's open question. Both of
   these forget before the count after every thousandth visit, and each call returns 0.
   - A rule turns visit(n) and score(s) into score(s + 1). Three million visits leave one fact and
     take 705 MB, against 602 MB without forgetting.
   - A rule turns visit(n) into ticket(n) while the count of tickets is below 200, and the caller
     retracts each ticket 100 visits later. 300,000 visits leave 100 facts and take 822 MB. No fact
     lasts long here, and README.md's example of a score doesn't suggest that a total makes a chain.
   - README.md's way to cut a chain does free the memory, but a prize rule that had already fired for
     that score is then waiting to fire again.
2. **Forgetting takes quadratic time if one firing added many facts, and they go oldest first.** One
   firing adds N monsters, and a rule retracts one for each kill(n). For a million, forgetting after
   every thousandth kill takes 68 s, against 2.3 s without. For 100,000, forgetting after each takes
   80 s, against 0.2 s. For 30,000 it takes 7 s, but 0.06 s if they go newest first.
3. **So does forgetting with a lower number than before.** Spare 100,000 firings, retract their
   facts, and then forget before 1, 2, 3 and so on. Each call forgets one, and they take 54 s in all.
4. **The firing that retracted a blocker isn't in an explanation, and now it's forgotten too.** If
   one rule waives a hold and another then pays, forgetting keeps the payment's firing and drops the
   waiver's, so nothing says why the hold went.
5. **A different `passes` in one call loses a match for good, with no warning.**
6. **Two older costs are as README.md gives them.** Clearing 30,000 blockers of an absence that has
   checks took 37 s. 10,000 payments that each count the earlier ones took 1.25 GB, and forgetting
   frees none of it while the payments are held.

## 2027-01-07, a second look at the same code (91ac5ea)
I found four bugs, in releasing, speed and the demo, and no wrong match, total or explanation. Every
caller was a project of its own, which got the package by `stet add`. I tried:
- 5,600 random games of 100 calls, beside a new model that I wrote in Python. Kinds, fields and
  values were texts, some empty, and there were up to eight rules with four totals each, failing
  actions, copies and forgetting. Another 200 invalid lists of rules were all refused.
- Releasing README.md's samples and the demo. Decimal values, a `Frozen` document in a fact, an
  action's tag with a float in it, and two types of fact in one program.
- 100,000 rules, a rule of 300 patterns, a million keys that only differ in their high bits, and an
  explanation of three million steps.

### Bug 1: a program that calls `forget_before` can't be released
**Input.** Run `stet new game tool`, empty its src/ and test/, and add the package as README.md says.
Make README.md's first program src/main.stet, with README.md's line for forgetting after the run:
```stet
engine.forget_before(engine.firing_count() - 100)
```
Then run `stet release`. There's no `must` line or claim in the program.

**The right answer.** It's released, as it is without that line. The ticket asks for this call for a
game that runs for weeks, and `stet release` is how a program is shipped.

**What it did.** After 106 s it built nothing, and said "release: FAILED: the claim at
deps/local.rete/engine/history.stet:101 isn't proved", for `History.forget_before<Event>`. So did a
second try, and `stet prove` fails there with or without `--thorough`. All three callers that forget
failed alike: this one, with an empty cache too, README.md's sample of a total, and one whose facts
are texts. `stet build` works, and that program prints the right answer. This was with stet
20270105-b000e3838.

### Bug 2: a firing that stays can be paid for again by every call of `forget_before`
**Input.** **setup** matches start(), and adds monster(0) to monster(999,999) and then level().
**greet** matches visit(n) and level(), and retracts the visit. Add start(), run, and retract all of
the monsters, before anything is forgotten. Then for each n up to 3,000,000, add visit(n) and run.
After every thousandth, forget before the count of firings.

**The right answer.** About 2.6 s, which it takes if greet matches start() in place of level(), or
2.3 s with no forgetting. README.md says that the firings that stay "cost it nothing, unless one
that was spared has since lost a fact that it added". Setup's firing loses none after it's spared.

**What it did.** It took 107 s, with just two facts held, though the counts forgotten were right.
Unlike the last review's second item, the cost goes on for as long as there are visits. It also
happens if no fact of setup's is ever retracted. Give 100,000 monsters first, so that setup's adding
them changes nothing, and forget after each of 30,000 visits. That takes 62 s, against 0.03 s.

### Bug 3: importing the package does prove claims again, which takes minutes
**Input.** Release README.md's first program, just as it's written, with an empty cache.

**The right answer.** About 7 s, as with the package before the ticket (8152e86). README.md says of
the proofs that "Importing the package doesn't prove them again" for the caller's types.

**What it did.** It passed after 91 s on four cores, having proved 28 of the package's claims. The
demo, with bug 4's line changed, took 193 s. Neither forgets, or has a `must` line.

### Bug 4: the demo doesn't compile in a user's project
**Input.** Copy demo/main.stet to a new project's src/, and change `import rete` to
`import local/rete`.

**The right answer.** It runs, since README.md offers it as the longer example. It's also the only
one that shows how to print an explanation.

**What it did.** `stet check` refuses `"{field} {term}"` at line 149, as `not-printable`. It does so
with the package at 8152e86 too. A caller can't interpolate a `Match` or a `Firing` either.

### For the owner to decide
The tickets or README.md allow each of these, or can be read to, but they could hurt a user.
1. **Money with cents is left out of a sum, with no warning.** README.md suggests a Decimal in place
   of a float, and says that `value_to_int` returns none for what isn't whole. Done that way, three
   payments of 2,999.99 add up to 0.00, which any cover would allow. If the conversions count in
   cents, the sum is right, but a count of those three facts is 0.03.
2. **The order of two absences with no checks can make a batch 1,000 times slower.** One rule turns
   pending(id, batch) into running(id, batch), and a higher one retracts that. Pay matches
   claim(id, batch), and needs no running fact and no pending fact of that batch. 30,000 claims take
   138 s with the absences in that order, and 0.11 s in the other, though nothing can be paid until
   the end. You've settled that "another remains" means a blocker of the same absence, but README.md
   only warns of an absence that shares no variable, and doesn't say that their order matters.
3. **So can waiting for a count to be 0, in place of an absence.** With only the pending stage, that
   batch takes 35 s. README.md's cost for the partial matches that a change touches covers it.
4. **An engine stays as large as it has ever been.** Add a million visits, greet them and forget
   them all. It has no facts, matches or firings, but copying it to try one more visit takes 50 ms.
   A thousand such tries take 50 s, against under 1 ms for a new engine.
5. **A variable that's repeated in one pattern isn't hashed on.** A rule that matches claim(id) and
   transfer(x, x) takes 11 s for 30,000 of each, though it has no checks and no transfer fits.
   README.md only gives that cost for checks, and for combinations that do match.
