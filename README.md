# rete
This package is a rule engine for Stet programs. You give it rules and a changing set of your own
facts. It fires the rules that match, in order of priority, and can say how it reached each
conclusion. An insurer could screen claims with it, and a game could drive quests. It keeps partial
matches in a Rete network, so a change doesn't start the search again.

Its matching is proved for rules that have no counts or sums, and is only tested once a rule has
one. [What's proved, and what's tested](#whats-proved-and-whats-tested) gives the full account.

## Your first program
In an empty folder, make a project and add this package to it. Write the path of the folder that has
this page in place of `PATH/TO/RETE`.

```sh
stet new . tool empty
stet add PATH/TO/RETE local/rete
```

Then replace src/main.stet with this program. It rewards a hero who has slain at least ten wolves
and isn't cursed.

```stet
import local/rete { Absence, Change, Check, Engine, Fact, Match, Pattern, Rule }

// Your facts, and how to read them.
type Kind = slain | cursed | rewarded
type Field = hero | wolves
data Event { kind: Kind, hero: Int, wolves: Int = 0 }

Event is Fact {
  fn kind(self) -> Kind { @kind }
  fn field(self, name: Field) -> Int? {
    if name == :hero { @hero } else { @wolves }
  }
}

// Your tags, and what they mean.
type Test = at_least(Int)
type Action = reward

fn passes(test: Test, values: [Int]) -> Bool {
  match test {
    :at_least(count) => values[0] >= count
  }
}

fn act(action: Action, found: Match<Event>) -> List<Change<Event>> {
  match action {
    :reward => [:add(Event { kind: :rewarded, hero: found.variables["who"] })]
  }
}

fn main() {
  quest = Rule<Event, Test, Action> {
    name: "wolf hunt",
    patterns: [
      Pattern { kind: :slain, fields: [(:hero, :variable("who")), (:wolves, :variable("n"))] },
    ],
    checks: [Check { test: :at_least(10), arguments: ["n"] }],
    absences: [Absence { pattern: Pattern { kind: :cursed, fields: [(:hero, :variable("who"))] } }],
    action: :reward,
  }

  var engine = Engine.new([quest], passes)
  engine.add(Event { kind: :slain, hero: 1, wolves: 12 }, passes)
  if engine.run(100, passes, act) is :limit_reached { Log.line("more rules are waiting to fire") }

  if engine.explain(Event { kind: :rewarded, hero: 1 }) is some(steps) {
    for step in steps { Console.print("{step.rule}: {step.variables["n"]} wolves") }
  }
}
```
Run it from the project's folder:

```sh
stet run
```
This prints `wolf hunt: 12 wolves`.

The engine calls your `passes` to try a rule's checks, and your `act` when a rule fires. The matches
that are waiting to fire are its *agenda*, and `run` works through them. demo/main.stet is a longer
program, which screens insurance claims with joins and priorities, and keeps the payments on a
policy within its cover.

## Facts and rules
Facts are a set, so adding one that's already held changes nothing. A fact, its kind, its fields'
names and values, and a test's tag can be any types that can be a Map's keys. That rules out floats,
so use an Int or a Decimal. **Sums are of whole numbers, and leave out anything else,** so money is
summed as whole cents, as in [Money](#money). If your fields have different types, have `field`
return a variant.

A rule has these fields:
- `name` is what explanations call it. No two rules can have the same one.
- `patterns` has one pattern for each fact in a match. It says that a field must hold
  `:equals(value)`, `:variable(name)` or `:anything`, and a variable has the same value throughout.
  One fact may fill several patterns.
- `checks` lists your tests, each with the variables to pass it. One may be tried before the rest of
  its rule has matched, so it has to cope with any values that its own patterns allow.
- `absences` lists patterns that no fact may match, each with its own optional checks. A variable
  that isn't in `patterns` belongs to that absence alone. A fact that does match is a *blocker*.
- `totals` lists counts and sums of facts, which the rule's checks and action can use.
- `priority` decides which match fires first. Higher goes first, and the default is 0. A tie goes to
  the rule listed first, and then to the match with the oldest first fact, oldest second fact, and
  so on.
- `action` is your tag. `act` turns it and the match into facts to add or retract, which is done in
  order.

A match fires at most once while it holds. If one of its facts is retracted or an absence stops
holding, it lapses, and it's new if it returns. An action's changes are made one at a time, so
retracting a fact and adding it back makes its matches new. Retracting a fact doesn't take back what
was concluded from it.

## Totals
A total is the `:count` of the held facts that fit its pattern and pass its own optional checks, or
the `:sum(field)` of them. Its variables work as an absence's do. Its name is a variable for the
rule's checks and action, but not for a check inside an absence or a total. This program adds up all
of a hero's hunts, and runs as src/main.stet just as the first one does.

```stet
import local/rete { Change, Check, Engine, Fact, Match, Pattern, Rule, Total }

type Kind = enlisted | slain | rewarded
type Field = hero | wolves
data Event { kind: Kind, hero: Int, hunt: Int = 0, wolves: Int = 0 }

Event is Fact {
  fn kind(self) -> Kind { @kind }
  fn field(self, name: Field) -> Int? {
    if name == :hero { @hero } else { @wolves }
  }

  fn value_from_int(number: Int) -> Int? { number }
  fn value_to_int(value: Int) -> Int? { value }  // Return none if it isn't a whole number.
}

type Test = at_least(Int)
type Action = reward

fn passes(test: Test, values: [Int]) -> Bool {
  match test {
    :at_least(count) => values[0] >= count
  }
}

fn act(action: Action, found: Match<Event>) -> List<Change<Event>> {
  match action {
    :reward => [:add(Event { kind: :rewarded, hero: found.variables["who"] })]
  }
}

fn main() {
  quest = Rule<Event, Test, Action> {
    name: "ten wolves in all",
    patterns: [Pattern { kind: :enlisted, fields: [(:hero, :variable("who"))] }],
    totals: [
      Total {
        name: "kills",
        measure: :sum(:wolves),
        pattern: Pattern { kind: :slain, fields: [(:hero, :variable("who"))] },
      },
    ],
    checks: [Check { test: :at_least(10), arguments: ["kills"] }],
    action: :reward,
  }

  var engine = Engine.new([quest], passes)
  engine.add(Event { kind: :enlisted, hero: 1 }, passes)
  for hunt in 1..=3 { engine.add(Event { kind: :slain, hero: 1, hunt, wolves: 4 }, passes) }
  if engine.run(100, passes, act) is :limit_reached { Log.line("more rules are waiting to fire") }

  if engine.explain(Event { kind: :rewarded, hero: 1 }) is some([step]) {
    kills = step.totals[0]
    Console.print("{step.rule}: {kills.value} wolves in {kills.supports.size} hunts")
  }
}
```
This prints `ten wolves in all: 12 wolves in 3 hunts`.

- A fact type needs the two conversions for totals, even if its values are Ints. A count needs
  `value_from_int`, and a sum needs `value_to_int` too. `Engine.new` tries them on 1, and refuses a
  total whose conversion is missing.
- With no facts, a total is 0. Facts are a set, so two hunts only both count if they differ. Give
  each an id.
- **Sums are of whole numbers.** A sum leaves out a fact whose field is missing or isn't a whole
  number, with no warning. So money is summed as whole cents, as below.
- A total never wraps. It panics when it's used, if it doesn't fit an Int or `value_from_int`
  returns none for it.
- A waiting match shows its totals as they are now, and an action gets them as they are at the
  firing.
- A total that changes without failing a check doesn't make its match new, so an eleventh wolf earns
  no second reward. If a check fails and later passes, the match is new. Adding or retracting one
  fact is one change, and nothing lapses partway through it.
- A firing's `totals` has each one's name, value and pattern, and the facts that went into it,
  oldest first. `explain` and `trace` follow those back as they do supporting facts.

### Money
Keep the Decimal in your fact, and have `field` return it in whole cents. If it returned 2,999.99,
a sum would leave that payment out. Don't count in cents in the two conversions instead, since a
count goes through them too, and three payments would count as 0.03.

```stet
import local/rete { Check, Engine, Fact, Pattern, Rule, Total }

type Usd = Decimal(2)
type Kind = payment
type Field = amount
data Payment { id: Int, amount: Usd }

Payment is Fact {
  fn kind(self) -> Kind { :payment }
  fn field(self, _name: Field) -> Int? { @amount.units }  // In cents.
  fn value_from_int(number: Int) -> Int? { number }
  fn value_to_int(value: Int) -> Int? { value }
}

type Test = within(Usd)
type Action = report

fn passes(test: Test, values: [Int]) -> Bool {
  match test {
    :within(cover) => values[0] <= cover.units  // Both are in cents.
  }
}

fn main() {
  payments = Pattern<Payment> { kind: :payment }
  covered = Rule<Payment, Test, Action> {
    name: "within the cover",
    totals: [
      Total { name: "cents", measure: :sum(:amount), pattern: payments },
      Total { name: "count", measure: :count, pattern: payments },
    ],
    checks: [Check { test: :within(10_000.00), arguments: ["cents"] }],
    action: :report,
  }

  var engine = Engine.new([covered], passes)
  for id in 1..=3 { engine.add(Payment { id, amount: 2_999.99 }, passes) }
  for found in engine.agenda() {
    sum = Usd.units(found.variables["cents"])
    Console.print("{found.variables["count"]} payments add up to {sum}")
  }
}
```
This prints `3 payments add up to 8999.97`.

## Forgetting old firings
The record of firings grows until you forget them. In a program that runs for long, do this every
thousand firings or so, here keeping the latest 100:
```stet
engine.forget_before(engine.firing_count() - 100)
```
- It changes no fact, no waiting match, and nothing that fires afterwards. Numbers never change, and
  `firing_count` still includes the forgotten firings.
- **No explanation is cut short.** An earlier firing stays on record while it led to a fact that's
  held, or to a firing from that number on, and isn't counted as forgotten. Once that's no longer
  so, the next call with a number above its own forgets it.
- **So a chain of firings stays for as long as its last fact does.** If a rule keeps replacing a
  score with one that's made from it, none of its firings can go. To cut the chain, retract the
  score and add it again yourself. It's then a given fact, and its matches are new.
- **A rule that counts its own conclusions makes a lasting chain too,** even if each fact soon goes.
  If it issues a ticket while few are held, each firing rests on those whose tickets it counted. The
  chain only breaks at a firing that counts none of them.
- `has_firing` says whether a firing is on record. Reading or tracing one that isn't panics.

## Calls
- `Engine.new(rules, passes)` makes an engine with no facts, whose rules are then fixed. It fails
  with `InvalidRule` for a repeated name, a check on an unknown variable, or a variable that only
  appears once, in an absence or a total. It also fails if a total has the name of a variable or
  another total, is used by a check inside an absence or a total, or lacks a conversion.
- `add(fact, passes)` and `retract(fact, passes)` change the facts and the agenda, and say whether
  anything changed. They fire nothing.
- `run(limit, passes, act)` fires up to `limit` matches, and returns `:finished` or
  `:limit_reached`. Call it again to resume. If `act` fails, so does `run`, and that match is still
  waiting.
- `has(fact)` says whether a fact is held, and `facts()` lists them all, oldest first.
- `agenda()` lists the matches that are waiting, next first, and `agenda_size()` counts them.
- `origin(fact)` says whether a fact was `:given`, or `:concluded(number)` by a firing.
- `explain(fact)` returns the firings that led to a fact that's held, earliest first.
- `firing_count()` counts the firings so far, which are numbered from 0.
- `firing(number)` reads any firing that's on record, even if its facts have gone. It has its rule,
  supporting facts, variables, required absences, totals and changes. `trace(number)` returns it and
  all that led to it.
- `forget_before(number)` forgets the firings before that number, apart from those that still
  explain something, and returns how many it has just forgotten. A number beyond the count means the
  same as the count.
- `has_firing(number)` says whether a firing is on record. It isn't if it's forgotten, or not yet
  reached.

**`passes` must always answer alike,** so give one engine the same function in every call. The
engine remembers the answers, and if they change, matches are missed silently. Make anything that
varies, such as today's date, a fact.

An explanation gives each absence, and leaves out the firing that retracted a blocker. If one rule
waives a hold and another then pays, the payment's explanation only says that there was no hold.

An engine is a plain value, so you can copy one to try something out. A copy keeps its own record.

## Time and memory
Patterns are joined in the order you list them, by hashing on their constants and shared variables.
So put the most selective first, and have each share a variable with an earlier one. Patterns that
share none make a partial match for every combination of facts, and nothing limits that. A million
waiting matches take about 140 MB and a second to make. The record of firings also grows, by
120 bytes or more for each, until you forget them. test/large.stet times loads of that size.

An engine stays as large as it has ever been. After a million facts have gone, a copy of it still
takes about 50 ms.

Forgetting frees a firing's memory, including the facts recorded for its totals. Ten million visits,
forgotten after every thousandth, take under 15 MB and about as long as without forgetting.
- **A call costs in step with the firings that are new since the last call, and those that it
  forgets,** along with their facts. Forgetting ten million at once takes about a second, or 5 s and
  half as much memory again if each led to the next.
- **The other firings that stay cost it nothing,** however many facts they added, and in whatever
  order those go. A firing's changes are looked through once, by the first call whose number is
  above its own.
- **Now and then a call also repacks the firings that are left,** to free the empty slots. It waits
  until those outnumber the firings, so that adds a constant time for each one forgotten.
- **Once an engine has forgotten,** it keeps a count for each firing that another relies on, and one
  for each that it spared for its held facts. Each retraction makes a few more lookups.

An absence with no checks can wait for a batch of any size. Adding or retracting one of its blockers
while another remains takes no longer as more matches are held back. Clearing them, in any order,
takes time in step with the blockers plus those matches, which is under 0.1 s for 30,000 of each.

Updating a total with no checks of its own, for one added or retracted fact, takes no longer as it
counts more facts. Counting 100,000 and retracting them takes about 0.1 s. These do cost more:
- **A change costs in step with the partial matches whose totals it touches.** Totals, and the
  checks that use them, come last. So that's each match of the rule's patterns, absences and other
  checks, even if it has fired or a check on a total fails.
- **So waiting for a count to be 0 is far slower on a large batch than an absence is.** If 30,000
  claims wait for 30,000 pending facts to go, a count takes 35 s or more, and an absence 0.1 s.
- **A firing costs time and memory in step with the facts that it counts,** since its record keeps
  them. 10,000 payments that each sum all the earlier ones take 6 s and 2.3 GB.
- **A total with checks of its own tries them on each fact that shares its values,** for each new
  partial match and each firing, even if few pass. 10,000 partial matches and facts take 4 s. With
  no checks, a new partial match starts from a running total.

Some work is done even when no match comes of it:
- **An absence is tried as soon as its variables are known.** One that shares none, such as "the
  game isn't paused", comes before all of the patterns. Each time that it stops holding and holds
  again, the rule's partial matches are all made again, which takes 2 ms for 10,000.
- **The order of two absences can matter,** so list first the one that stays blocked the longest.
  Say that a batch's pending facts each become a running one and then finish, one at a time, and its
  claims are paid once none is running or pending. 10,000 claims take 12 s with "running" first, and
  0.05 s with "pending" first.
- **A variable that's repeated within one pattern isn't hashed on.** A rule that matches claim(id)
  and transfer(x, x) takes 11 s for 30,000 of each, even if no transfer fits.
- **A check is tried for each partial match and fact that share values,** even if it only reads that
  fact. 30,000 of each take 20 s. If few facts pass a check, list its pattern first.
- **Clearing an absence that has checks can cost its blockers times its partial matches.** When a
  blocker is retracted, everything that it blocked looks for the next oldest. Retracting 30,000
  blockers of the same 30,000 partial matches, oldest first, takes about a minute.
- **A partial match waits once for each different pattern that may follow it,** at up to about 180
  bytes each. 200 rules that begin alike and then differ take 700 MB for 20,000 facts.
- **Each firing keeps its own copy of its facts.** If a fact holds something large, such as a
  document, put that in a `Frozen`, which the copies share.

## What's proved, and what's tested
For any rules, it's proved that invalid ones are refused, that a run keeps to its limit, that an
explanation follows the records of the firings, and that forgetting never cuts one short.

If no rule has a total, it's also proved that the agenda holds exactly the unfired matches, that the
right one fires next, and that its firing is truly recorded. **Once any rule has a total, matching,
firing and recording are only tested,** for all of that engine's rules, and so are the totals.

Nothing is proved about speed, memory or panics. Tests limit the times of some large loads, and the
other figures on this page were measured by hand.

### What's proved for any rules
The claims are in rete.stet. claims.stet defines most of their terms, and engine/search.stet says
what a match is, with no reference to the network. These hold for any facts and sequence of calls:
- **`Engine.new` refuses exactly the invalid lists of rules.** It names the first invalid rule, and
  a problem which that rule has.
- **Facts are a set.** `add` and `retract` touch no other fact, so conclusions and their origins
  stand. `has`, `facts` and `origin` report what's held, whether it was given or concluded.
- **A run keeps to its limit.** It says `:finished` exactly when the agenda is empty, and otherwise
  has fired the whole limit.
- **A firing's number and record never change.** Each new firing takes the next number. Only
  forgetting removes a record, and a forgotten one never comes back.
- **`explain` and `trace` give just the firings that led to a fact or a firing,** once each and
  earliest first. They go by the records: one firing led to another if it added a fact that the
  other is recorded as matching or counting.
- **Forgetting only removes firings before its number.** The facts, the waiting matches, the count
  of firings and the other records stay as they were.
- **Forgetting spares just the earlier firings that explain something.** Those are the ones that
  concluded a held fact, or led to a firing that's still on record.

### What's proved if no rule has a total
- **The agenda holds exactly the unfired matches.** A new engine has every match waiting. After each
  change, whether you or an action made it, a match is waiting just if it holds, and either was
  waiting or didn't hold before. Firing takes that one match off the agenda. So a match fires at
  most once while it holds, and is new if it lapses and returns.
- **The match that fires holds at that moment, and is the first** by priority, then by the order of
  the rules, and then by the ages of its facts. `agenda` lists the waiting matches once each in that
  order, and `agenda_size` counts them.
- **A run does nothing but fire the next match.** If `act` fails, so does the run. That match is
  then still waiting, and the earlier firings stand.
- **Each firing is recorded** with its match's rule and facts, those facts' origins, and the changes
  that `act` returned for it. Just those changes are made, in order, and each new fact is the
  newest. `firing` reports that record, with the match's variables and its rule's absences.

In an engine that has a total, explanations are still proved to follow the records. It's only
tested that those records have the right facts and origins, and that each total has the right value
and facts.

### Where the proofs stop
- The proofs are about calls that return. It's only tested that no call panics or runs forever.
- The proofs about matches suppose that an engine gets the same `passes` in every call. Nothing
  checks that. They also suppose that your `kind` and `field` return.
- The proofs are checked for a stand-in type of which nothing is known but its traits, and for the
  types in demo/ and test/. Importing the package doesn't prove them again for yours.
- No proof can show that engine/search.stet says what the spec means. The tests compare the engine
  with a second reading of the spec, in tests/model.tests.

Two rules are checked as the program runs. Every firing is checked to rely only on earlier ones, so
no explanation is circular. Whenever a firing is read, its record is checked to have as many totals
as its rule.

### What's only tested
- Stopping and resuming gives the same firings as one run, and a copy of an engine is independent.
- `has_firing` says yes for every firing on record, and `forget_before` returns the right count.
- Rules share nodes, and facts that have gone leave nothing in the network but the room they took.
- A program with no claims can use every call and be released, with none of the package's claims
  proved again, even in a module that `must only panic explicitly`. test/importing.sh tries that in
  a project of its own. It also follows this page's steps, and releases its programs and the demo.
- Clearing an absence with no checks, updating a total and forgetting stay fast. test/large.stet
  fails if one of its loads for those is slow. It only prints the times of its other loads, and
  doesn't limit memory.

The random tests run the engine beside a plain one that searches from scratch. They have rules of up
to six patterns, counts and sums, values of several types, tags that carry values, actions that
fail, copies and forgetting.

## Working on this package
rete.stet has the calls, and engine/ has the code behind them. A new test goes in one of these:
- A test of one module goes beside it, in the .tests file of the same name. `stet test` runs those.
- A test of a feature across several calls goes in tests/, which `stet test` runs too. Write its
  facts and rules with tests/world.tests, or with test/insurer.stet for a batch of claims.
- A test that needs a built program, such as one of speed or of importing, goes in test/. That's
  where `stet test --scripts` looks for scripts, each of which should take under a minute. A timed
  load goes in a part of test/large.stet.
- A script that takes longer goes in slow/, and is only run by hand. slow/hordes.sh times forgetting
  after one firing has added a million facts.

`stet prove` checks the proofs three times, once for each set of types, which takes a quarter of an
hour or more from scratch. While you work on one, run `stet prove rete.stet NAME`, which uses the
stand-in. The demo's actions can't fail, so with its types the claims about failure are reported as
empty.
