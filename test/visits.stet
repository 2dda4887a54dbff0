// Loads that forget old firings as they go. These fail if they're slow.
part of large

fn visit(n: Int) -> Row { Row { kind: :visit, first: n } }

fn greet() -> RowRule {
  Rule { name: "greet", patterns: [pattern(:visit, ["id"])], action: :retract_first }
}

fn greet_visits() {
  var engine = engine_for([greet()])
  title = "greet ten million visits, and forget after every thousandth"
  forgotten = race_a_keeper(title, edit engine, 10_000, visit, limit_percent: 150)
  for count in forgotten { confirm(count, 1_000) }
  confirm(engine.firing_count(), 10_000_000)
}

fn audit_requests() {
  var engine = engine_for([
    Rule {
      name: "audit",
      patterns: [pattern(:request, ["n"])],
      totals: [Total { name: "entries", measure: :count, pattern: pattern(:entry, []) }],
      action: :retract_first,
    },
  ])

  for n in 1..=1_000 { engine.add(Row { kind: :entry, first: n }, passes) }
  for n in 1..=100_000 {
    add_and_run(edit engine, Row { kind: :request, first: n })
    if n % 100 == 0 {
      confirm(engine.forget_before(engine.firing_count() - 1), if n == 100 { 99 } else { 100 })
    }
  }

  for number in 0..=100_000 {
    confirm(Int(engine.has_firing(number)), Int(number == 99_999))
  }

  entries = engine.firing(99_999).totals[0].supports
  confirm(entries.size, 1_000)
  for at, support in entries { confirm(support.fact.first, at + 1) }
}

// A call shouldn't pay for the later firings that it leaves.
fn keep_the_latest() {
  var engine = engine_for([greet()])
  for n in 1..=500_000 {
    add_and_run(edit engine, visit(n))
    confirm(engine.forget_before(n - 100_000), Int(n > 100_000))
  }
}

// Nor should it pay again for those that it has spared, whether they're in one chain or not.
fn spare_a_chain() {
  var engine = engine_that_counts()
  for _ in 1..=300_000 {
    _ = engine.run(1, passes, act)
    confirm(forget_all(edit engine), 0)
  }

  engine.retract(counter(300_000), passes)
  confirm(forget_all(edit engine), 300_000)
}

fn spare_payments() {
  var engine = engine_for([pay()])
  for n in 1..=200_000 {
    add_and_run(edit engine, claimed(n))
    confirm(forget_all(edit engine), 0)
  }

  for n in 1..=200_000 {
    engine.retract(paid(n), passes)
    confirm(forget_all(edit engine), 1)
  }
}

// Nor for those that are no longer needed, and only stay because its number is lower than theirs.
fn forget_payments_one_by_one() {
  var engine = engine_for([pay()])
  for n in 1..=100_000 { add_and_run(edit engine, claimed(n)) }
  confirm(forget_all(edit engine), 0)

  for n in 1..=100_000 { engine.retract(paid(n), passes) }
  for n in 1..=100_000 { confirm(engine.forget_before(n), 1) }
}

fn time_forgetting() {
  greet_visits()
  timed("count 1,000 entries for each of 100,000 requests, and forget them", audit_requests)
  confirm_time("forget all but the last 100,000 firings, 500,000 times", 3s, keep_the_latest)
  confirm_time("spare each of a chain of 300,000 firings, and then forget it", 3s, spare_a_chain)
  confirm_time("spare 200,000 payments, and forget each as it's retracted", 3s, spare_payments)
  confirm_time(
    "forget 100,000 retracted payments, one in each call",
    3s,
    forget_payments_one_by_one,
  )
}
