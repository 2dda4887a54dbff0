// Games and insurers that count facts and add them up. test/tallies.stet has large loads.
import sim
import tasks
import ../rete { Change, Engine, Fact, Firing, InvalidRule, Measure, Pattern, Rule, Total }
import ./world {
  Action, Item, ItemRule, Test, Value, act, check, count, item, no, numbers_of, passes, pattern,
  rule, sum,
}

type ItemEngine = Engine<Item, Test, Action>

fn number_in(value: Value) -> Int { Item.value_to_int(value) else panic("it's a number") }

fn add(edit engine: ItemEngine, facts: Str) {
  for text in facts.split(',') { engine.add(item(text), passes) }
}

fn retract(edit engine: ItemEngine, facts: Str) {
  for text in facts.split(',') { expect engine.retract(item(text), passes) }
}

// Returns the rules that fired.
fn run(edit engine: ItemEngine) -> List<Text> {
  before = engine.firing_count()
  expect engine.run(99, passes, act) == :finished
  List.filled_by(engine.firing_count() - before, at => engine.firing(before + at).rule)
}

// Gives these variables for each match on the agenda.
fn waiting(engine: ItemEngine, names: [Str]) -> List<List<Int>> {
  engine.agenda().map(found => names.map(name => number_in(found.variables[name])))
}

// Gives the first field of each fact in each total.
fn ids_in_totals(firing: Firing<Item, Test>) -> List<List<Int>> {
  firing.totals.map(total => total.supports.map(support => number_in(support.fact.x)))
}

fn quest() -> ItemRule {
  Rule {
    name: "quest",
    patterns: [pattern("hero h")],
    totals: [count("kills", "slain * h")],
    checks: [check(:at_least(3), "kills")],
    action: :fill([:add("rewarded h kills")]),
  }
}

test "a quest is rewarded once for as long as its count is high enough" {
  var engine = Engine.new([quest()], passes)
  add(edit engine, "hero 1, slain 1 1, slain 2 1, slain 2 1, slain 9 2")
  expect engine.agenda_size() == 0
  add(edit engine, "slain 3 1")
  expect waiting(engine, ["kills"]) == [[3]]
  add(edit engine, "slain 4 1")
  expect waiting(engine, ["kills"]) == [[4]]
  expect run(edit engine) == ["quest"] and engine.has(item("rewarded 1 4"))

  add(edit engine, "slain 5 1")
  expect engine.agenda_size() == 0
  retract(edit engine, "slain 1 1, slain 2 1")
  expect engine.agenda_size() == 0
  retract(edit engine, "slain 3 1")
  add(edit engine, "slain 1 1")
  expect run(edit engine) == ["quest"] and engine.has(item("rewarded 1 3"))
  expect ids_in_totals(engine.firing(1)) == [[4, 5, 1]]

  first = engine.firing(0)
  expect first.totals[0].value == 4 and ids_in_totals(first) == [[1, 2, 3, 4]]
  expect first.totals[0].name == "kills" and first.totals[0].pattern == pattern("slain * 1")
}

test "payments stay within the cover" {
  pay = ItemRule {
    name: "pay",
    patterns: [pattern("claim id p amount"), pattern("policy p cover")],
    absences: [no("paid id")],
    totals: [sum("spent", "paid * p", field: :z)],
    checks: [check(:within_cover, "spent amount cover")],
    action: :fill([:add("paid id p amount")]),
  }

  var engine = Engine.new([pay], passes)
  add(edit engine, "policy 70 5000, claim 1 70 3000, claim 2 70 3000, claim 3 70 2000")
  expect waiting(engine, ["id", "spent"]) == [[1, 0], [2, 0], [3, 0]]
  expect engine.run(1, passes, act) == :limit_reached and engine.has(item("paid 1 70 3000"))
  expect waiting(engine, ["id", "spent"]) == [[3, 3000]]
  expect run(edit engine) == ["pay"]
  expect numbers_of(try engine.explain(item("paid 3 70 2000"))) == [0, 1]

  retract(edit engine, "claim 1 70 3000, paid 1 70 3000")
  expect run(edit engine) == ["pay"] and engine.firing(2).variables["spent"] == :number(2000)
  expect numbers_of(try engine.explain(item("paid 2 70 3000"))) == [0, 1, 2]
}

test "a total's own check can compare each fact with the match" {
  often = ItemRule {
    name: "often",
    patterns: [pattern("claim id p day")],
    totals: [count("recent", "claim * p other", [check(:within_a_month, "other day")])],
    checks: [check(:at_least(3), "recent")],
    action: :nothing,
  }

  var engine = Engine.new([often], passes)
  add(edit engine, "claim 1 70 10, claim 2 70 45, claim 3 70 40")
  expect engine.agenda_size() == 0
  add(edit engine, "claim 4 70 20")
  expect waiting(engine, ["id", "recent"]) == [[2, 3], [3, 3]]
  retract(edit engine, "claim 1 70 10")
  expect waiting(engine, ["id", "recent"]) == [[2, 3]]
}

fn books() -> ItemRule {
  Rule {
    name: "books",
    totals: [count("entries", "entry"), sum("balance", "entry")],
    action: :nothing,
  }
}

test "a sum leaves out a fact that has no whole number, which a count includes" {
  var engine = Engine.new([books()], passes)
  expect waiting(engine, ["entries", "balance"]) == [[0, 0]]
  add(edit engine, "entry 1 50, entry 2 50, entry 3 -120, entry 4, entry 5 unknown")
  expect run(edit engine) == ["books"]
  expect engine.firing(0).totals.map(total => total.value) == [5, -20]
  expect ids_in_totals(engine.firing(0)) == [[1, 2, 3, 4, 5], [1, 2, 3]]
  add(edit engine, "entry 6 1")
  expect engine.agenda_size() == 0
}

test "a sum that overflows panics, and doesn't wrap" {
  sim.allow_panics(1)
  amount = each(Int.max_value(), Int.min_value())
  expect tasks.isolated(f: () => {
    var engine = Engine.new([books()], passes)
    add(edit engine, "entry 1 {amount}, entry 2 {amount}")
    waiting(engine, ["balance"])
  }) fails tasks.StopReport { .. }
}

test "a match doesn't lapse partway through a change to two of its totals" {
  balanced = ItemRule {
    name: "balanced",
    totals: [sum("out", "move 1", field: :z), sum("in", "move * 1", field: :z)],
    checks: [check(:equal, "out in")],
    action: :nothing,
  }

  var engine = Engine.new([balanced], passes)
  expect run(edit engine) == ["balanced"]
  for move in ["move 1 1 40", "move 1 2 25"] {
    add(edit engine, move)
    expect engine.agenda_size() == 0
  }

  add(edit engine, "move 3 1 25")
  expect waiting(engine, ["out", "in"]) == [[65, 65]]
  expect run(edit engine) == ["balanced"]
  retract(edit engine, "move 1 1 40")
  expect engine.agenda_size() == 0
}

// Each of these changes takes the balance to 0, which the check would divide by.
test "a check isn't tried on the new totals of a match that the same change ends" {
  large = ItemRule {
    name: "large",
    patterns: [pattern("entry id amount")],
    absences: [no("entry * -50")],
    totals: [sum("balance", "entry")],
    checks: [check(:half_of, "amount balance")],
    action: :nothing,
  }

  var engine = Engine.new([large], passes)
  add(edit engine, "entry 1 50")
  expect waiting(engine, ["id", "balance"]) == [[1, 50]]
  if each(false, true) {
    retract(edit engine, "entry 1 50")
  } else {
    add(edit engine, "entry 2 -50")
  }

  expect engine.agenda_size() == 0
}

test "a match can lapse between an action's changes" {
  recount =
    rule("recount", ["audit w h"], action: :fill([:retract("slain w h"), :add("slain w h")]))
  var engine = Engine.new([ItemRule { ..quest(), action: :nothing }, recount], passes)
  add(edit engine, "hero 1, slain 1 1, slain 2 1, slain 3 1")
  expect run(edit engine) == ["quest"]
  add(edit engine, "audit 1 1")
  expect run(edit engine) == ["recount", "quest"]
  expect ids_in_totals(engine.firing(2)) == [[2, 3, 1]] and numbers_of(engine.trace(2)) == [1, 2]
  add(edit engine, "slain 4 1, audit 2 1")
  expect run(edit engine) == ["recount"]
}

fn refusal(misused: ItemRule) -> InvalidRule? {
  _ = Engine.new([misused], passes) catch e { return e }
  none
}

test "a quest that misuses its total is refused" {
  below = [check(:rising, "n kills")].list()
  rules = [
    ItemRule { ..quest(), totals: [count("h", "slain * h")] },
    ItemRule { ..quest(), totals: quest().totals + [count("kills", "audit * h")] },
    ItemRule { ..quest(), absences: [no("rewarded h kills")] },
    ItemRule { ..quest(), absences: [no("rewarded h n", below)] },
    ItemRule { ..quest(), totals: [count("kills", "slain * hh")] },
  ].list()

  refusals = rules.filter_map(refusal)
  expect refusals.all(each => each.rule == "quest")
    and refusals.map(each => each.problem) == [
      :total_name_in_use("h"),
      :total_name_in_use("kills"),
      :total_name_in_use("kills"),
      :nested_total("kills"),
      :lone_variable_in_total("hh"),
    ]
}

test "a repeated name is reported before a clash with a total's name, and that before the rest" {
  first = rule("quest", ["hero h"])
  second = rule("quest", ["hero h"], [check(:even_sum, "z")], totals: [count("h", "slain")])
  expect Engine.new([first, second], passes) fails InvalidRule {
    rule: "quest",
    problem: :duplicate_name,
  }

  expect Engine.new([first, ItemRule { ..second, name: "hunt" }], passes) fails InvalidRule {
    rule: "hunt",
    problem: :total_name_in_use("h"),
  }
}

test "a firing records an amount of 0, and changes that make no difference" {
  changes: List<Change<Item>> = [:retract(item("note 9")), :add(item("note 1"))]
  noting = rule("books", [], action: :make(changes), totals: [sum("balance", "entry")])
  var engine = Engine.new([noting], passes)
  add(edit engine, "entry 1 0, entry 2 5, entry 3, note 1")
  expect run(edit engine) == ["books"]
  firing = engine.firing(0)
  expect firing.totals[0].value == 5 and ids_in_totals(firing) == [[1, 2]]
  expect firing.changes == changes and engine.origin(item("note 1")) == :given
  expect engine.forget_before(1) == 1
}

// The first one's conversions disagree, and the second has no value for a total above 2.
data Scaled { amount: Int }
data Small { amount: Int }

Scaled is Fact {
  fn kind(self) -> Bool { true }
  fn field(self, _name: Bool) -> Int? { @amount }
  fn value_from_int(number: Int) -> Int? { number }
  fn value_to_int(value: Int) -> Int? { value * 100 }
}

Small is Fact {
  fn kind(self) -> Bool { true }
  fn field(self, _name: Bool) -> Int? { @amount }
  fn value_from_int(number: Int) -> Int? {
    if number <= 2 { number } else { none }
  }
}

fn always(_test: Int, _values: [Int]) -> Bool { true }

fn total_only<F: Fact>(measure: Measure<F.Field>, kind: F.Kind) -> Rule<F, Int, Int> {
  Rule { name: "r", totals: [Total { name: "n", measure, pattern: Pattern { kind } }], action: 0 }
}

test "conversions that disagree will do for a count, but not for a sum" {
  expect Engine.new([total_only<Scaled>(:count, true)], always).agenda_size() == 1
  expect Engine.new([total_only<Scaled>(:sum(true), true)], always) fails InvalidRule {
    rule: "r",
    problem: :no_conversion("n"),
  }
}

test "a total that has no value only panics when it's read" {
  sim.allow_panics(1)
  var engine = Engine.new([total_only<Small>(:count, true)], always)
  for amount in 1..=3 { engine.add(Small { amount }, always) }
  expect engine.agenda_size() == 1
  expect tasks.isolated(f: () => engine.agenda().size) fails tasks.StopReport { .. }

  engine.retract(Small { amount: 1 }, always)
  expect engine.agenda().map(found => found.variables["n"]) == [2]
}
