// Loads in which many blockers hold back many matches. These fail if they're slow.
part of large

const batch_size = 30_000

fn engine_with_batch(take rules: List<RowRule>) -> RowEngine {
  var engine = engine_for(rules)
  for id in 1..=batch_size {
    engine.add(pending(id), passes)
    engine.add(claimed(id), passes)
  }

  engine
}

data WrongFiring { number: Int }

fn screen_and_pay() {
  var engine = engine_with_batch([screen(), pay()])
  if engine.run(100_000, passes, act) is :limit_reached { panic("these rules don't loop") }
  confirm(engine.firing_count(), 2 * batch_size)
  for number in 0..2 * batch_size {
    firing = engine.firing(number)
    id = number % batch_size + 1
    (rule, fact) = if number < batch_size { ("screen", pending(id)) } else { ("pay", claimed(id)) }
    if firing.rule != rule or firing.supports[0].fact != fact { fail WrongFiring { number } }
  }
}

fn clear_by_hand(order: Order) {
  var engine = engine_with_batch([pay()])
  for id in order.ids(batch_size) {
    confirm(engine.agenda_size(), 0)
    engine.retract(pending(id), passes)
  }

  confirm(engine.agenda_size(), batch_size)
}

fn steady_stream() {
  var engine = engine_for([pay()])
  engine.add(pending(0), passes)
  for id in 1..=batch_size { engine.add(claimed(id), passes) }
  for id in 1..=batch_size {
    engine.add(pending(id), passes)
    engine.retract(pending(id - 1), passes)
    confirm(engine.agenda_size(), 0)
  }

  engine.retract(pending(batch_size), passes)
  confirm(engine.agenda_size(), batch_size)
}

fn time_batches() {
  confirm_time("screen and pay a batch of 30,000 claims", 1s, screen_and_pay)
  for order in Order.all {
    confirm_time("retract its blockers by hand, {order.name}", 1s, () => clear_by_hand(order))
  }

  confirm_time("replace its one blocker 30,000 times", 1s, steady_stream)
}

// Each kind of thing that an absence with no checks can ask of a pending fact.
type Demand = nothing | same_batch | batch_one | has_assessor | own_assessor

fn Demand.absence(self) -> Absence<Row, Test> {
  match self {
    :nothing => Absence { pattern: pattern(:pending, []) }
    :same_batch => none_in_batch(:pending)
    :batch_one => Absence {
      pattern: Pattern { kind: :pending, fields: [(batch_field, :equals(1))] },
    }
    :has_assessor => none_in_batch(:pending, [(assessor_field, :anything)])
    :own_assessor =>
      none_in_batch(:pending, [(id_field, :variable("own")), (assessor_field, :variable("own"))])
  }
}

// It meets every demand.
fn blocker(id: Int) -> Row { pending(id, assessor: id) }

// A pending fact of the same batch that doesn't block, if there can be one.
fn Demand.bystander(self, id: Int) -> Row? {
  match self {
    :has_assessor => pending(id)
    :own_assessor => pending(id, assessor: id + 1)
    else => none
  }
}

type Maker = caller | action
data Clearing { demand: Demand, order: Order, maker: Maker }

// Half of the claims come before their blockers, and half after. Each blocker is replaced by a new
// one, and then those are all retracted.
fn Clearing.run(self, blockers: Size, claims: Size) {
  ids = @order.ids(blockers)
  var changes = List<Change<Row>>()
  for done, id in ids {
    changes += [:add(blocker(blockers + done + 1)), :retract(blocker(id))]
  }

  for id in ids { changes.push(:retract(blocker(blockers + id))) }

  var engine = engine_for([
    Rule { name: "clear", priority: 1, action: :make(changes) },
    pay_unless("pay", [@demand.absence()]),
  ])

  for fact in ids.filter_map(id => @demand.bystander(id)) { engine.add(fact, passes) }
  for id in 0..claims / 2 { engine.add(claimed(id), passes) }
  for id in 1..=blockers { engine.add(blocker(id), passes) }
  for id in claims / 2..claims { engine.add(claimed(id), passes) }
  confirm(engine.agenda_size(), 1)
  if @maker == :caller {
    for change in changes {
      match change {
        :add(fact) => engine.add(fact, passes)
        :retract(fact) => engine.retract(fact, passes)
      }
    }
  } else {
    _ = engine.run(1, passes, act)
  }

  // Every claim is waiting, and so is "clear" unless it has fired.
  confirm(engine.agenda_size(), claims + if @maker == :caller { 1 } else { 0 })
}

// No blocker should pay for the matches that it holds back while another remains.
fn time_every_clearing() {
  for demand in Demand.all {
    for order in Order.all {
      for maker in Maker.all {
        clearing = Clearing { demand, order, maker }
        confirm_costs_add("{clearing}", (blockers, claims) => clearing.run(blockers, claims))
      }
    }
  }
}
