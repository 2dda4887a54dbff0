// Loads that forget while a large firing stays on record. These fail if they're slow.
part of large

const horde_size = 1_000_000
const start_fact = Row { kind: :start, first: 0 }
const level = Row { kind: :level, first: 0 }

fn monster(id: Int) -> Row { Row { kind: :monster, first: id } }

fn add_monsters(count: Size) -> List<Change<Row>> {
  List.filled_by(count, n => Change.add(monster(n + 1)))
}

fn setup(take changes: List<Change<Row>>) -> RowRule {
  Rule { name: "setup", patterns: [pattern(:start, [])], action: :make(changes) }
}

fn greet_on_level() -> RowRule {
  Rule { ..greet(), patterns: greet().patterns + [pattern(:level, [])] }
}

fn greet_once_the_monsters_have_gone() {
  var engine = engine_for([setup(add_monsters(horde_size) + [:add(level)]), greet_on_level()])
  add_and_run(edit engine, start_fact)
  for id in 1..=horde_size { engine.retract(monster(id), passes) }

  title = "greet three million visits once a million monsters have gone"
  forgotten = race_a_keeper(title, edit engine, 3_000, visit, limit_percent: 200)
  for count in forgotten { confirm(count, 1_000) }
  confirm(Int(engine.has_firing(0)), 1)

  engine.retract(level, passes)
  confirm(forget_all(edit engine), 1)
}

fn greet_among_given_monsters() {
  var engine = engine_for([setup(add_monsters(100_000) + [:add(level)]), greet_on_level()])
  for id in 1..=100_000 { engine.add(monster(id), passes) }
  add_and_run(edit engine, start_fact)
  for n in 1..=30_000 {
    add_and_run(edit engine, visit(n))
    confirm(forget_all(edit engine), 1)
  }
}

fn slay_the_monsters(order: Order) {
  patterns = [pattern(:kill, ["id"]), pattern(:monster, ["id"])].list()
  slay = RowRule { name: "slay", patterns, action: :retract_all }
  var engine = engine_for([setup(add_monsters(horde_size)), slay])
  add_and_run(edit engine, start_fact)

  kills = order.ids(horde_size).map(id => Row { kind: :kill, first: id })
  title = "slay a million monsters, {order.name}"
  forgotten =
    race_a_keeper(title, edit engine, horde_size / 1_000, at => kills[at], limit_percent: 200)
  for at, count in forgotten {
    confirm(count, if at == forgotten.size - 1 { 1_001 } else { 1_000 })
  }
}

// Each thing that can become of the monsters that a firing adds. "In turn" is one for each visit.
type Fate =
  | kept
  | given_first
  | taken_back
  | retracted_at_once
  | retracted_in_turn
  | renewed_in_turn

// Why the firing stays, whatever becomes of them: its level is held, each visit matches that too,
// or the level has gone after leading to a reward.
type Anchor = held_level | matched_level | rewarded_level

data Stay { fate: Fate, order: Order, anchor: Anchor }

fn Stay.run(self, monsters: Size, visits: Size) {
  ids = @order.ids(monsters)
  var changes = add_monsters(monsters) + [:add(level)]
  if @fate == :taken_back { changes += ids.map(id => Change.retract(monster(id))) }

  var engine = engine_for(match @anchor {
    :held_level => [setup(changes), greet()]
    :matched_level => [setup(changes), greet_on_level()]
    :rewarded_level => [
      setup(changes),
      greet(),
      Rule { name: "reward", patterns: [pattern(:level, ["id"])], action: :conclude(:reward) },
    ]
  })

  if @fate == :given_first {
    for id in ids { engine.add(monster(id), passes) }
  }

  add_and_run(edit engine, start_fact)
  if @anchor == :rewarded_level { engine.retract(level, passes) }
  if @fate == :retracted_at_once {
    for id in ids { engine.retract(monster(id), passes) }
  }

  for n in 0..visits {
    if @fate is :retracted_in_turn | :renewed_in_turn and ids.get(n) is some(id) {
      engine.retract(monster(id), passes)
      if @fate == :renewed_in_turn { engine.add(monster(id), passes) }
    }

    add_and_run(edit engine, visit(n))
    confirm(forget_all(edit engine), 1)
  }
}

// No call to forget should pay for a large firing that stays.
fn time_every_stay() {
  for fate in Fate.all {
    for order in Order.all {
      for anchor in Anchor.all {
        stay = Stay { fate, order, anchor }
        confirm_costs_add("{stay}", (monsters, visits) => stay.run(monsters, visits))
      }
    }
  }
}

fn time_large_firings() {
  time_every_stay()
  confirm_time("greet visits among 100,000 given monsters", 1s, greet_among_given_monsters)
}

// These would take the script well over a minute, so slow/hordes.sh runs them.
fn time_hordes() {
  greet_once_the_monsters_have_gone()
  for order in Order.all { slay_the_monsters(order) }
}
