// Games and insurers that count facts and add them up. test/tallies.stet has large loads.
import sim
import tasks
import ../rete {
  Absence, Change, Check, Engine, Fact, Firing, InvalidRule, Match, Pattern, Rule, Term, Total,
}

type Kind = hero | slain | rewarded | audit | policy | claim | paid | entry | move
type Value = number(Int) | text(Text)

// A field is named by its position.
data Row { kind: Kind, values: List<Value> }

Row is Fact {
  fn kind(self) -> Kind { @kind }
  fn field(self, name: Int) -> Value? { @values.get(name) }
  fn value_from_int(number: Int) -> Value? { :number(number) }
  fn value_to_int(value: Value) -> Int? {
    if value is :number(number) { number } else { none }
  }
}

fn number_in(value: Value) -> Int { Row.value_to_int(value) else panic("it's a number") }

type Test = at_least(Int) | less | equal | within_cover | within_a_month | half_of
type Action = nothing | reward | pay | recount
type RowRule = Rule<Row, Test, Action>
type RowEngine = Engine<Row, Test, Action>

fn passes(test: Test, values: [Value]) -> Bool {
  numbers = values.map(number_in)
  match test {
    :at_least(least) => numbers[0] >= least
    :less => numbers[0] < numbers[1]
    :equal => numbers[0] == numbers[1]
    :within_cover => numbers[0] + numbers[1] <= numbers[2]
    :within_a_month => numbers[0] <= numbers[1] <= numbers[0] + 30
    :half_of => 100 * numbers[0] / numbers[1] >= 50
  }
}

fn act(action: Action, found: Match<Row>) -> List<Change<Row>> {
  match action {
    :nothing => []
    :reward => [:add(filled(:rewarded, ["h", "kills"], found))]
    :pay => [:add(filled(:paid, ["id", "p", "amount"], found))]
    :recount => [
      :retract(filled(:slain, ["w", "h"], found)),
      :add(filled(:slain, ["w", "h"], found)),
    ]
  }
}

fn filled(kind: Kind, names: [Str], found: Match<Row>) -> Row {
  Row { kind, values: names.map(name => found.variables[name]) }
}

// Reads a fact such as "slain 1 2".
fn row(text: Str) -> Row {
  words = text.words().list()
  Row { kind: kind_named(words[0]), values: words[1..].map(value) }
}

fn kind_named(word: Str) -> Kind { Kind.from_name(word) else panic("the kind comes first") }

fn value(word: Str) -> Value {
  if word.to_int() is some(number) { :number(number) } else { :text(word) }
}

// Reads a pattern such as "move 1 * amount", in which "*" is anything.
fn pattern(text: Str) -> Pattern<Row> {
  words = text.words().list()
  Pattern {
    kind: kind_named(words[0]),
    fields: List.filled_by(words.size - 1, at => (Int(at), term(words[at + 1]))),
  }
}

fn term(word: Str) -> Term<Value> {
  if word.to_int() is some(number) { return :equals(:number(number)) }
  if word == "*" { :anything } else { :variable(word) }
}

fn count(name: Str, text: Str, checks: List<Check<Test>> = []) -> Total<Row, Test> {
  Total { name, measure: :count, pattern: pattern(text), checks }
}

fn sum(name: Str, text: Str, field: Int) -> Total<Row, Test> {
  Total { name, measure: :sum(field), pattern: pattern(text) }
}

fn add(edit engine: RowEngine, facts: Str) {
  for text in facts.split(',') { engine.add(row(text), passes) }
}

fn retract(edit engine: RowEngine, facts: Str) {
  for text in facts.split(',') { expect engine.retract(row(text), passes) }
}

// Returns the rules that fired.
fn run(edit engine: RowEngine) -> List<Text> {
  before = engine.firing_count()
  expect engine.run(99, passes, act) == :finished
  List.filled_by(engine.firing_count() - before, at => engine.firing(before + at).rule)
}

// Gives these variables for each match on the agenda.
fn waiting(engine: RowEngine, names: [Str]) -> List<List<Int>> {
  engine.agenda().map(found => names.map(name => number_in(found.variables[name])))
}

// Gives the first field of each fact in each total.
fn counted(firing: Firing<Row, Test>) -> List<List<Int>> {
  firing.totals.map(total => total.supports.map(support => number_in(support.fact.values[0])))
}

fn numbers_of(steps: [Firing<Row, Test>]) -> List<Size> { steps.map(step => step.number) }

fn quest() -> RowRule {
  Rule {
    name: "quest",
    patterns: [pattern("hero h")],
    totals: [count("kills", "slain * h")],
    checks: [Check { test: :at_least(3), arguments: ["kills"] }],
    action: :reward,
  }
}

test "a quest is rewarded once for as long as its count is high enough" {
  var engine = Engine.new([quest()], passes)
  add(edit engine, "hero 1, slain 1 1, slain 2 1, slain 2 1, slain 9 2")
  expect engine.agenda_size() == 0
  add(edit engine, "slain 3 1")
  expect waiting(engine, ["kills"]) == [[3]]
  add(edit engine, "slain 4 1")
  expect waiting(engine, ["kills"]) == [[4]]
  expect run(edit engine) == ["quest"] and engine.has(row("rewarded 1 4"))

  add(edit engine, "slain 5 1")
  expect engine.agenda_size() == 0
  retract(edit engine, "slain 1 1, slain 2 1")
  expect engine.agenda_size() == 0
  retract(edit engine, "slain 3 1")
  add(edit engine, "slain 1 1")
  expect run(edit engine) == ["quest"] and engine.has(row("rewarded 1 3"))
  expect counted(engine.firing(1)) == [[4, 5, 1]]

  first = engine.firing(0)
  expect first.totals[0].value == 4 and counted(first) == [[1, 2, 3, 4]]
  expect first.totals[0].name == "kills" and first.totals[0].pattern == pattern("slain * 1")
}

test "payments stay within the cover" {
  pay = RowRule {
    name: "pay",
    patterns: [pattern("claim id p amount"), pattern("policy p cover")],
    absences: [Absence { pattern: pattern("paid id") }],
    totals: [sum("spent", "paid * p", 2)],
    checks: [Check { test: :within_cover, arguments: ["spent", "amount", "cover"] }],
    action: :pay,
  }

  var engine = Engine.new([pay], passes)
  add(edit engine, "policy 70 5000, claim 1 70 3000, claim 2 70 3000, claim 3 70 2000")
  expect waiting(engine, ["id", "spent"]) == [[1, 0], [2, 0], [3, 0]]
  expect engine.run(1, passes, act) == :limit_reached and engine.has(row("paid 1 70 3000"))
  expect waiting(engine, ["id", "spent"]) == [[3, 3000]]
  expect run(edit engine) == ["pay"]
  expect numbers_of(try engine.explain(row("paid 3 70 2000"))) == [0, 1]

  retract(edit engine, "claim 1 70 3000, paid 1 70 3000")
  expect run(edit engine) == ["pay"] and engine.firing(2).variables["spent"] == :number(2000)
  expect numbers_of(try engine.explain(row("paid 2 70 3000"))) == [0, 1, 2]
}

test "a total's own check can compare each fact with the match" {
  often = RowRule {
    name: "often",
    patterns: [pattern("claim id p day")],
    totals: [
      count("recent", "claim * p other", [
        Check { test: :within_a_month, arguments: ["other", "day"] },
      ]),
    ],
    checks: [Check { test: :at_least(3), arguments: ["recent"] }],
    action: :nothing,
  }

  var engine = Engine.new([often], passes)
  add(edit engine, "claim 1 70 10, claim 2 70 45, claim 3 70 40")
  expect engine.agenda_size() == 0
  add(edit engine, "claim 4 70 20")
  expect waiting(engine, ["id", "recent"]) == [[2, 3], [3, 3]]
  retract(edit engine, "claim 1 70 10")
  expect waiting(engine, ["id", "recent"]) == [[2, 3]]
}

fn books() -> RowRule {
  Rule {
    name: "books",
    totals: [count("entries", "entry"), sum("balance", "entry", 1)],
    action: :nothing,
  }
}

test "a sum leaves out a fact that has no whole number, which a count includes" {
  var engine = Engine.new([books()], passes)
  expect waiting(engine, ["entries", "balance"]) == [[0, 0]]
  add(edit engine, "entry 1 50, entry 2 50, entry 3 -120, entry 4, entry 5 unknown")
  expect run(edit engine) == ["books"]
  expect engine.firing(0).totals.map(total => total.value) == [5, -20]
  expect counted(engine.firing(0)) == [[1, 2, 3, 4, 5], [1, 2, 3]]
  add(edit engine, "entry 6 1")
  expect engine.agenda_size() == 0
}

test "a sum that overflows panics, and doesn't wrap" {
  sim.allow_panics(1)
  amount = each(Int.max_value(), Int.min_value())
  expect tasks.isolated(f: () => {
    var engine = Engine.new([books()], passes)
    add(edit engine, "entry 1 {amount}, entry 2 {amount}")
    waiting(engine, ["balance"])
  }) fails tasks.StopReport { .. }
}

test "a match doesn't lapse partway through a change to two of its totals" {
  balanced = RowRule {
    name: "balanced",
    totals: [sum("out", "move 1", 2), sum("in", "move * 1", 2)],
    checks: [Check { test: :equal, arguments: ["out", "in"] }],
    action: :nothing,
  }

  var engine = Engine.new([balanced], passes)
  expect run(edit engine) == ["balanced"]
  for move in ["move 1 1 40", "move 1 2 25"] {
    add(edit engine, move)
    expect engine.agenda_size() == 0
  }

  add(edit engine, "move 3 1 25")
  expect waiting(engine, ["out", "in"]) == [[65, 65]]
  expect run(edit engine) == ["balanced"]
  retract(edit engine, "move 1 1 40")
  expect engine.agenda_size() == 0
}

// Each of these changes takes the balance to 0, which the check would divide by.
test "a check isn't tried on the new totals of a match that the same change ends" {
  large = RowRule {
    name: "large",
    patterns: [pattern("entry id amount")],
    absences: [Absence { pattern: pattern("entry * -50") }],
    totals: [sum("balance", "entry", 1)],
    checks: [Check { test: :half_of, arguments: ["amount", "balance"] }],
    action: :nothing,
  }

  var engine = Engine.new([large], passes)
  add(edit engine, "entry 1 50")
  expect waiting(engine, ["id", "balance"]) == [[1, 50]]
  if each(false, true) {
    retract(edit engine, "entry 1 50")
  } else {
    add(edit engine, "entry 2 -50")
  }

  expect engine.agenda_size() == 0
}

test "a match can lapse between an action's changes" {
  recount = RowRule { name: "recount", patterns: [pattern("audit w h")], action: :recount }
  var engine = Engine.new([RowRule { ..quest(), action: :nothing }, recount], passes)
  add(edit engine, "hero 1, slain 1 1, slain 2 1, slain 3 1")
  expect run(edit engine) == ["quest"]
  add(edit engine, "audit 1 1")
  expect run(edit engine) == ["recount", "quest"]
  expect counted(engine.firing(2)) == [[2, 3, 1]] and numbers_of(engine.trace(2)) == [1, 2]
  add(edit engine, "slain 4 1, audit 2 1")
  expect run(edit engine) == ["recount"]
}

fn refusal(rule: RowRule) -> InvalidRule? {
  _ = Engine.new([rule], passes) catch e { return e }
  none
}

test "a quest that misuses its total is refused" {
  below = [Check<Test> { test: :less, arguments: ["n", "kills"] }].list()
  rules = [
    RowRule { ..quest(), totals: [count("h", "slain * h")] },
    RowRule { ..quest(), totals: quest().totals + [count("kills", "audit * h")] },
    RowRule { ..quest(), absences: [Absence { pattern: pattern("rewarded h kills") }] },
    RowRule { ..quest(), absences: [Absence { pattern: pattern("rewarded h n"), checks: below }] },
    RowRule { ..quest(), totals: [count("kills", "slain * hh")] },
  ].list()

  refusals = rules.filter_map(refusal)
  expect refusals.all(each => each.rule == "quest")
    and refusals.map(each => each.problem) == [
      :total_name_in_use("h"),
      :total_name_in_use("kills"),
      :total_name_in_use("kills"),
      :nested_total("kills"),
      :lone_variable_in_total("hh"),
    ]
}
