// Loads in which many blockers hold back many matches. These fail if they're slow.
part of large

const batch_size = 30_000

fn pending(id: Int) -> Pair { Pair { kind: :pending, first: id, second: 1 } }

fn claimed(id: Int) -> Pair { Pair { kind: :claim, first: id, second: 1 } }

fn screen() -> Rule<Pair, Test, Action> {
  Rule {
    name: "screen",
    priority: 10,
    patterns: [pattern(:pending, ["id", "batch"])],
    action: :screen,
  }
}

fn pay() -> Rule<Pair, Test, Action> {
  Rule {
    name: "pay",
    patterns: [pattern(:claim, ["id", "batch"])],
    absences: [
      Absence { pattern: Pattern { kind: :pending, fields: [(:second, :variable("batch"))] } },
    ],
    action: :pay,
  }
}

type Order = oldest_first | newest_first | from_both_ends | shuffled

// Lists the ids from 1 to `count`.
fn Order.ids(self, count: Size) -> List<Int> {
  var ids = List.filled_by(count, n => match self {
    :oldest_first | :shuffled => n + 1
    :newest_first => count - n
    :from_both_ends => if n % 2 == 0 { n / 2 + 1 } else { count - n / 2 }
  })

  var rng = random.new(1)
  if self == :shuffled { rng.shuffle(edit ids) }
  ids
}

fn engine_with_batch(take rules: List<Rule<Pair, Test, Action>>) -> Engine<Pair, Test, Action> {
  var engine = engine_for(rules)
  for id in 1..=batch_size {
    engine.add(pending(id), passes)
    engine.add(claimed(id), passes)
  }

  engine
}

data WrongFiring { number: Int }

fn screen_and_pay() {
  var engine = engine_with_batch([screen(), pay()])
  if engine.run(100_000, passes, act) is :limit_reached { panic("these rules don't loop") }
  confirm(engine.firing_count(), 2 * batch_size)
  for number in 0..2 * batch_size {
    firing = engine.firing(number)
    id = number % batch_size + 1
    (rule, fact) = if number < batch_size { ("screen", pending(id)) } else { ("pay", claimed(id)) }
    if firing.rule != rule or firing.supports[0].fact != fact { fail WrongFiring { number } }
  }
}

fn clear_by_hand(order: Order) {
  var engine = engine_with_batch([pay()])
  for id in order.ids(batch_size) {
    confirm(engine.agenda_size(), 0)
    engine.retract(pending(id), passes)
  }

  confirm(engine.agenda_size(), batch_size)
}

fn steady_stream() {
  var engine = engine_for([pay()])
  engine.add(pending(0), passes)
  for id in 1..=batch_size { engine.add(claimed(id), passes) }
  for id in 1..=batch_size {
    engine.add(pending(id), passes)
    engine.retract(pending(id - 1), passes)
    confirm(engine.agenda_size(), 0)
  }

  engine.retract(pending(batch_size), passes)
  confirm(engine.agenda_size(), batch_size)
}

data TooSlow { title: Text, took: Duration, limit: Duration }

// A busy machine can hold up any one run, so a load gets three tries.
fn confirm_time<E>(title: Str, limit: Duration, load: fn() fails E) {
  for tries in 1..=3 {
    took = time_of(load)
    Console.print("{took.ms()} ms: {title}")
    if took < limit { return }
    if tries == 3 { fail TooSlow { title, took, limit } }
  }
}

fn time_batches() {
  confirm_time("screen and pay a batch of 30,000 claims", 1s, screen_and_pay)
  for order in Order.all {
    confirm_time("retract its blockers by hand, {order.name}", 1s, () => clear_by_hand(order))
  }

  confirm_time("replace its one blocker 30,000 times", 1s, steady_stream)
}
