// Runs large loads through an engine, checks their answers, and prints how long each took.
part blockers, monsters, tallies, visits

import random
import rete { Absence, Change, Check, Engine, Fact, Match, Measure, Pattern, Rule, Term, Total }

type Kind =
  // A shop, a graph and a counter.
  | order
  | customer
  | hold
  | edge
  | path
  | counter
  // An insurer.
  | pending
  | claim
  | paid
  // A game.
  | hero
  | slain
  | start
  | monster
  | level
  | kill
  | reward
  | visit
  // An audit.
  | request
  | entry

// Every load has this one type of fact, since the package is proved again for each type. A load
// gives its own names to the fields that it uses.
data Row { kind: Kind, first: Int, second: Int = 0, third: Int? = none }

type Field = first | second | third

Row is Fact {
  fn kind(self) -> Kind { @kind }

  fn field(self, name: Field) -> Int? {
    match name {
      :first => @first
      :second => @second
      :third => @third
    }
  }

  fn value_from_int(number: Int) -> Int? { number }

  // A negative value stands for one that isn't a whole number.
  fn value_to_int(value: Int) -> Int? {
    if value >= 0 { value } else { none }
  }
}

type Test = less | at_least(Int)

type Action =
  | nothing
  | add_path
  | count_up
  | retract_first
  | retract_all
  // Adds a fact of this kind, for the match's variable "id".
  | conclude(Kind)
  | make(List<Change<Row>>)

fn passes(test: Test, values: [Int]) -> Bool {
  match test {
    :less => values[0] < values[1]
    :at_least(least) => values[0] >= least
  }
}

fn act(action: Action, found: Match<Row>) -> List<Change<Row>> {
  match action {
    :nothing => []
    :add_path => [
      :add(Row { kind: :path, first: found.variables["from"], second: found.variables["to"] }),
    ]
    :count_up => [:retract(found.facts[0]), :add(counter(found.facts[0].first + 1))]
    :retract_first => [:retract(found.facts[0])]
    :retract_all => found.facts.map(fact => Change.retract(fact))
    :conclude(kind) => [:add(Row { kind, first: found.variables["id"] })]
    :make(changes) => changes
  }
}

fn pattern(kind: Kind, variables: [Str]) -> Pattern<Row> {
  Pattern {
    kind,
    fields: List.filled_by(variables.size, i => (Field.all[i], :variable(variables[i]))),
  }
}

fn engine_for(take rules: List<Rule<Row, Test, Action>>) -> Engine<Row, Test, Action> {
  Engine.new(rules, passes) catch e { panic("{e}") }
}

data WrongCount { expected: Int, found: Int }

fn confirm(found: Int, expected: Int) {
  if found != expected { fail WrongCount { expected, found } }
}

fn run_to_end(edit engine: Engine<Row, Test, Action>) {
  if engine.run(10_000_000, passes, act) is :limit_reached { panic("these rules don't loop") }
}

fn keyed_join() {
  var engine = engine_for([
    Rule {
      name: "ship",
      patterns: [pattern(:order, ["order", "who"]), pattern(:customer, ["who"])],
      absences: [Absence { pattern: pattern(:hold, ["order"]) }],
      action: :nothing,
    },
  ])

  for n in 0..100_000 { engine.add(Row { kind: :customer, first: n }, passes) }
  for n in 0..800_000 {
    engine.add(Row { kind: :order, first: n, second: n % 100_000 }, passes)
  }

  for n in 0..100_000 { engine.add(Row { kind: :hold, first: n * 8 }, passes) }
  run_to_end(edit engine)
  confirm(engine.firing_count(), 700_000)
  for fact in engine.facts() { engine.retract(fact, passes) }
  confirm(engine.agenda_size(), 0)
}

fn broad_join() {
  patterns = [pattern(:order, ["order"]), pattern(:customer, ["who"])].list()
  var engine = engine_for([Rule { name: "every pair", patterns, action: :nothing }])
  for n in 0..1_000 {
    engine.add(Row { kind: :order, first: n }, passes)
    engine.add(Row { kind: :customer, first: n }, passes)
  }

  confirm(engine.agenda_size(), 1_000_000)
  for n in 0..1_000 { engine.retract(Row { kind: :customer, first: n }, passes) }
  confirm(engine.agenda_size(), 0)
}

fn many_rules() {
  var engine = engine_for(List.filled_by(100_000, n => Rule<Row, Test, Action> {
    name: "rule {n}",
    patterns: [Pattern { kind: :order, fields: [(:second, :equals(n))] }],
    action: :nothing,
  }))

  for n in 0..500_000 {
    engine.add(Row { kind: :order, first: n, second: n % 200_000 }, passes)
  }

  confirm(engine.agenda_size(), 300_000)
}

fn all_paths() {
  var engine = engine_for([
    Rule { name: "start", patterns: [pattern(:edge, ["from", "to"])], action: :add_path },
    Rule {
      name: "extend",
      patterns: [pattern(:path, ["from", "via"]), pattern(:edge, ["via", "to"])],
      action: :add_path,
    },
  ])

  for n in 0..1_000 {
    engine.add(Row { kind: :edge, first: n, second: n + 1 }, passes)
  }

  run_to_end(edit engine)
  confirm(engine.firing_count(), 500_500)
  confirm(engine.explain(Row { kind: :path, first: 0, second: 1_000 })?.size else 0, 1_000)
}

fn counter(n: Int) -> Row { Row { kind: :counter, first: n } }

// Its one rule keeps replacing the counter with the next.
fn engine_that_counts() -> Engine<Row, Test, Action> {
  var engine =
    engine_for([Rule { name: "count", patterns: [pattern(:counter, [])], action: :count_up }])
  engine.add(counter(0), passes)
  engine
}

fn long_loop() {
  var engine = engine_that_counts()
  for _ in 0..1_000 { _ = engine.run(1_000, passes, act) }
  confirm(engine.explain(counter(1_000_000))?.size else 0, 1_000_000)
}

// Each retraction takes away the blocker of every fact that's left, which is an absence's worst
// case.
fn largest_first() {
  larger = Absence<Row, Test> {
    pattern: pattern(:order, ["other"]),
    checks: [Check { test: :less, arguments: ["size", "other"] }],
  }

  var engine = engine_for([
    Rule {
      name: "largest",
      patterns: [pattern(:order, ["size"])],
      absences: [larger],
      action: :nothing,
    },
  ])

  for n in reverse 0..3_000 { engine.add(Row { kind: :order, first: n }, passes) }
  for n in reverse 0..3_000 {
    confirm(engine.agenda_size(), 1)
    confirm(engine.agenda()[0].facts[0].first, n)
    engine.retract(Row { kind: :order, first: n }, passes)
  }
}

fn time_of<E>(load: fn() fails E) -> Duration fails E {
  start = Clock.monotonic()
  load()
  Clock.monotonic() - start
}

fn timed<E>(title: Str, load: fn() fails E) fails E {
  Console.print("{time_of(load).ms()} ms: {title}")
}

fn main() {
  if Env.args() is [only] and only == "hordes" { return time_hordes() }

  timed("add a million facts, fire 700,000 joins with an absence, and retract them", keyed_join)
  timed("make and lose a million matches of a join with no shared variable", broad_join)
  timed("match 500,000 facts against 100,000 rules", many_rules)
  timed("conclude the 500,500 paths along 1,000 edges", all_paths)
  timed("fire a looping rule a million times, and trace all of it", long_loop)
  timed("retract the largest of 3,000 facts until none is left", largest_first)
  time_batches()
  time_every_clearing()
  time_totals()
  time_forgetting()
  time_large_firings()
}
