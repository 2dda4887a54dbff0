// Loads in which totals have many facts. These fail if they're slow.
part of large

const pack_size = 100_000
const hero_count = 30_000

// A slain fact has a wolf, the hero who slew it and perhaps a bounty.
const wolf_field = Field.first
const hero_field = Field.second
const bounty_field = Field.third

fn hero(id: Int) -> Row { Row { kind: :hero, first: id } }

fn slain(wolf: Int, bounty: Int? = none, slayer: Int = 1) -> Row {
  Row { kind: :slain, first: wolf, second: slayer, third: bounty }
}

fn quest(measure: Measure<Field>, least: Int) -> RowRule {
  wolves = Pattern<Row> {
    kind: :slain,
    fields: [(wolf_field, :anything), (hero_field, :variable("h"))],
  }

  Rule {
    name: "quest",
    patterns: [pattern(:hero, ["h"])],
    totals: [Total { name: "kills", measure, pattern: wolves }],
    checks: [Check { test: :at_least(least), arguments: ["kills"] }],
    action: :nothing,
  }
}

// Each wolf has a bounty of 1, so a sum of those is the same as a count.
fn hunt(measure: Measure<Field>) {
  var engine = engine_for([quest(measure, pack_size)])
  engine.add(hero(1), passes)
  for wolf in 1..=pack_size {
    confirm(engine.firing_count(), 0)
    add_and_run(edit engine, slain(wolf, 1))
  }

  for wolf in Order.shuffled.ids(pack_size) {
    engine.retract(slain(wolf, 1), passes)
    confirm(engine.agenda_size(), 0)
  }

  confirm(engine.firing_count(), 1)
  kills = engine.firing(0).totals[0]
  confirm(kills.value, pack_size)
  confirm(kills.supports.size, pack_size)
  for at, support in kills.supports { confirm(support.fact.first, at + 1) }
}

// The match lapses and returns each time, and its total is read, but it never fires.
fn hover_at_the_limit() {
  var engine = engine_for([quest(:count, pack_size)])
  engine.add(hero(1), passes)
  for wolf in 1..=pack_size { engine.add(slain(wolf), passes) }
  for wolf in 1..=pack_size {
    engine.retract(slain(wolf), passes)
    confirm(engine.agenda_size(), 0)
    engine.add(slain(wolf), passes)
    confirm(engine.agenda()[0].variables["kills"], pack_size)
  }
}

// Neither a new match nor a firing should pay for the facts that its sum leaves out.
fn fire_beside_other_facts() {
  var engine = engine_for([quest(:sum(bounty_field), 5)])
  for wolf in 1..=pack_size {
    engine.add(slain(wolf, if wolf % 2 == 0 { -1 } else { none }), passes)
  }

  engine.add(slain(0, 5), passes)
  for _ in 0..hero_count {
    add_and_run(edit engine, hero(1))
    engine.retract(hero(1), passes)
  }

  confirm(engine.firing_count(), hero_count)
}

// A fact should only cost as much as the matches whose totals it's in.
fn many_heroes() {
  var engine = engine_for([quest(:count, 2)])
  for id in 0..hero_count { engine.add(hero(id), passes) }
  for wolf in 0..2 * hero_count { engine.add(slain(wolf, slayer: wolf % hero_count), passes) }

  confirm(engine.agenda_size(), hero_count)
}

// Clearing an absence takes no longer because each match that it lets through has a large total.
fn clear_with_a_total() {
  claims = Total<Row, Test> { name: "claims", measure: :count, pattern: pattern(:claim, []) }
  var engine = engine_with_batch([RowRule { ..pay(), totals: [claims] }])
  for id in 1..=batch_size { engine.retract(pending(id), passes) }
  confirm(engine.agenda().count(found => found.variables["claims"] == batch_size), batch_size)
}

fn time_totals() {
  confirm_time("count 100,000 wolves, and retract them", 1s, () => hunt(:count))
  confirm_time("sum their bounties, and retract them", 1s, () => hunt(:sum(bounty_field)))
  confirm_time("replace each of them, at a check's limit", 1s, hover_at_the_limit)
  confirm_time("fire 30,000 times on a sum that leaves them out", 1s, fire_beside_other_facts)
  confirm_time("count for each of 30,000 heroes", 1s, many_heroes)
  confirm_time("clear a batch of 30,000 claims that are all counted", 1s, clear_with_a_total)
}
