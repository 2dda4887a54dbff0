// Runs large loads through an engine, checks their answers, and prints how long each took.
//
// The loads in this file are only timed. Those in blockers, monsters, tallies and visits have
// limits, which timing.stet applies. rows.stet has the facts and the tags for all of them.
part timing, blockers, monsters, tallies, visits

import random
import rete { Absence, Change, Check, Measure, Pattern, Rule, Term, Total }
import ./insurer {
  assessor_field, batch_field, claimed, id_field, none_in_batch, paid, pay, pay_unless, pending,
  screen,
}
import ./rows {
  Field, Row, RowEngine, RowRule, Test, act, add_and_run, engine_for, forget_all, passes, pattern,
  run_to_end,
}

fn keyed_join() {
  var engine = engine_for([
    Rule {
      name: "ship",
      patterns: [pattern(:order, ["order", "who"]), pattern(:customer, ["who"])],
      absences: [Absence { pattern: pattern(:hold, ["order"]) }],
      action: :nothing,
    },
  ])

  for n in 0..100_000 { engine.add(Row { kind: :customer, first: n }, passes) }
  for n in 0..800_000 {
    engine.add(Row { kind: :order, first: n, second: n % 100_000 }, passes)
  }

  for n in 0..100_000 { engine.add(Row { kind: :hold, first: n * 8 }, passes) }
  run_to_end(edit engine)
  confirm(engine.firing_count(), 700_000)
  for fact in engine.facts() { engine.retract(fact, passes) }
  confirm(engine.agenda_size(), 0)
}

fn broad_join() {
  patterns = [pattern(:order, ["order"]), pattern(:customer, ["who"])].list()
  var engine = engine_for([Rule { name: "every pair", patterns, action: :nothing }])
  for n in 0..1_000 {
    engine.add(Row { kind: :order, first: n }, passes)
    engine.add(Row { kind: :customer, first: n }, passes)
  }

  confirm(engine.agenda_size(), 1_000_000)
  for n in 0..1_000 { engine.retract(Row { kind: :customer, first: n }, passes) }
  confirm(engine.agenda_size(), 0)
}

fn many_rules() {
  var engine = engine_for(List.filled_by(100_000, n => RowRule {
    name: "rule {n}",
    patterns: [Pattern { kind: :order, fields: [(:second, :equals(n))] }],
    action: :nothing,
  }))

  for n in 0..500_000 {
    engine.add(Row { kind: :order, first: n, second: n % 200_000 }, passes)
  }

  confirm(engine.agenda_size(), 300_000)
}

fn all_paths() {
  var engine = engine_for([
    Rule { name: "start", patterns: [pattern(:edge, ["from", "to"])], action: :add_path },
    Rule {
      name: "extend",
      patterns: [pattern(:path, ["from", "via"]), pattern(:edge, ["via", "to"])],
      action: :add_path,
    },
  ])

  for n in 0..1_000 {
    engine.add(Row { kind: :edge, first: n, second: n + 1 }, passes)
  }

  run_to_end(edit engine)
  confirm(engine.firing_count(), 500_500)
  confirm(engine.explain(Row { kind: :path, first: 0, second: 1_000 })?.size else 0, 1_000)
}

fn counter(n: Int) -> Row { Row { kind: :counter, first: n } }

// Its one rule keeps replacing the counter with the next.
fn engine_that_counts() -> RowEngine {
  var engine =
    engine_for([Rule { name: "count", patterns: [pattern(:counter, [])], action: :count_up }])
  engine.add(counter(0), passes)
  engine
}

fn long_loop() {
  var engine = engine_that_counts()
  for _ in 0..1_000 { _ = engine.run(1_000, passes, act) }
  confirm(engine.explain(counter(1_000_000))?.size else 0, 1_000_000)
}

// Each retraction takes away the blocker of every fact that's left, which is an absence's worst
// case.
fn largest_first() {
  larger = Absence<Row, Test> {
    pattern: pattern(:order, ["other"]),
    checks: [Check { test: :less, arguments: ["size", "other"] }],
  }

  var engine = engine_for([
    Rule {
      name: "largest",
      patterns: [pattern(:order, ["size"])],
      absences: [larger],
      action: :nothing,
    },
  ])

  for n in reverse 0..3_000 { engine.add(Row { kind: :order, first: n }, passes) }
  for n in reverse 0..3_000 {
    confirm(engine.agenda_size(), 1)
    confirm(engine.agenda()[0].facts[0].first, n)
    engine.retract(Row { kind: :order, first: n }, passes)
  }
}

fn main() {
  if Env.args() is [only] and only == "hordes" { return time_hordes() }

  timed("add a million facts, fire 700,000 joins with an absence, and retract them", keyed_join)
  timed("make and lose a million matches of a join with no shared variable", broad_join)
  timed("match 500,000 facts against 100,000 rules", many_rules)
  timed("conclude the 500,500 paths along 1,000 edges", all_paths)
  timed("fire a looping rule a million times, and trace all of it", long_loop)
  timed("retract the largest of 3,000 facts until none is left", largest_first)
  time_batches()
  time_every_clearing()
  time_totals()
  time_forgetting()
  time_large_firings()
}
