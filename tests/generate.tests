// Random facts and valid rules. There are few kinds, values and names, so that they often collide.
import random { Rng }
import ../rete { Absence, Change, Check, Pattern, Rule, Term, Total }
import ./world { Action, Field, Item, ItemRule, Kind, Test, Value }

// Its facts and rules only have these three values.
pub type Generator { pub rng: Rng, values: List<Value> }

const used_fields: List<Field> = [:x, :y]

// Many of these would be confused by code that compared how values print, or only a part of each.
const odd_values: List<Value> = [
  :number(1),
  :number(1 + (1 << 32)),
  :word(""),
  :word("1"),
  :word("a text that's too long to be kept inline"),
  :word("a text that's too long to be kept inline!"),
  :price(1),
  :price(0.01),
  :list([]),
  :list([1, 2]),
  :list([2, 1]),
]

pub fn Generator.new(seed: u64) -> Generator {
  var rng = random.new(seed), values = copy odd_values
  rng.shuffle(edit values)
  values.truncate(3)

  // Small numbers are what actions conclude, so they make the longest chains of firings.
  if rng.below(2) == 0 { values = [:number(0), :number(1), :number(2)] }
  Generator { rng, values }
}

fn Generator.pick<T: Copy + Owned>(edit self, choices: [T]) -> T {
  choices[@rng.below(choices.size)]
}

fn Generator.kind(edit self) -> Kind { @pick([Kind.a, :a, :a, :b, :b, :c]) }

fn Generator.value(edit self) -> Value { @values[@rng.below(@values.size)] }

pub fn Generator.item(edit self) -> Item {
  y = if @rng.below(5) == 0 { none } else { some(@value()) }
  Item { kind: @kind(), x: @value(), y }
}

// A field may be named twice, or not at all.
fn Generator.pattern(edit self, names: [Text]) -> Pattern<Item> {
  var fields = List<(Field, Term<Value>)>()
  for _ in 0..@pick([0, 1, 1, 1, 2, 2, 2, 3]) {
    term: Term<Value> = match @rng.below(8) {
      0 => :equals(@value())
      1 => :anything
      else => :variable(@pick(names))
    }

    fields.push((@pick(used_fields), term))
  }

  Pattern { kind: @kind(), fields }
}

fn names_in(pattern: Pattern<Item>) -> List<Text> {
  pattern.fields.filter_map(((_, term)) => if term is :variable(name) { name } else { none })
}

fn Generator.tag(edit self) -> Test {
  if @rng.below(2) == 0 { :other_than(@value()) } else { @pick([Test.rising, :even_sum, :odd_sum]) }
}

fn Generator.checks(edit self, names: [Text]) -> List<Check<Test>> {
  List.filled_by(@pick([0, 0, 0, 1, 1, 2]), _ => {
    count = if names.is_empty() { 0 } else { @pick([0, 1, 1, 2, 2, 2, 3]) }
    Check { test: @tag(), arguments: List.filled_by(count, _ => @pick(names)) }
  })
}

fn Generator.absence(edit self, bound: List<Text>) -> Absence<Item, Test> {
  pattern = @pattern(bound + ["own"])
  var checks = @checks(bound + names_in(pattern))

  // A variable that's only mentioned once would be refused.
  if names_in(pattern).count(name => name == "own") == 1 {
    checks.push(Check { test: @tag(), arguments: [@pick(bound + ["own"]), "own"] })
  }

  Absence { pattern, checks }
}

fn Generator.action(edit self) -> Action {
  item = @item()
  match @rng.below(8) {
    0 => :count_up(item.kind)
    1 => :consume
    2 => :renew
    3 => :make([:add(item), :retract(item)])
    4 => :make([:add(item), :retract(@item())])
    5 => :make([:add(item)])
    else => :nothing
  }
}

// Half are close together, so that they tie.
fn Generator.priority(edit self) -> Int {
  if @rng.below(2) == 0 { return @rng.below(3) - 1 }
  @pick([Int.min_value(), -300, -10, -5, 5, 10, 300, 1 << 40, Int.max_value()])
}

// How many patterns a rule may have.
pub const short: List<Int> = [0, 1, 1, 2, 2, 2, 3, 3]
pub const long: List<Int> = [1, 4, 4, 5, 5, 6]

pub fn Generator.rules(edit self, sizes: [Int]) -> List<ItemRule> {
  var rules = List<ItemRule>()
  for number in 0..1 + @rng.below(5) {
    // Many rules begin as an earlier one does, so that they share nodes.
    var patterns = List<Pattern<Item>>()
    if not rules.is_empty() and @rng.below(2) == 0 {
      earlier = @pick(rules).patterns
      patterns.extend(earlier.first_items(1 + @rng.below(earlier.size + 1)))
    }

    size = @pick(sizes)
    while patterns.size < size { patterns.push(@pattern(["p", "q", "r"])) }
    bound = patterns.flat_map(names_in)
    rules.push(Rule {
      name: "rule {number}",
      priority: @priority(),
      patterns,
      checks: @checks(bound),
      absences: List.filled_by(@pick([0, 0, 1, 1, 2, 3]), _ => @absence(bound)),
      action: @action(),
    })
  }

  // A rule that only differs from another in its tests' tags mustn't share the nodes that try them.
  if @rng.below(2) == 0 {
    var twin = ItemRule { ..@pick(rules), name: "twin" }
    for edit check in twin.checks { check.test = @tag() }
    for edit absence in twin.absences {
      for edit check in absence.checks { check.test = @tag() }
    }

    rules.push(twin)
  }

  rules
}

// Most of these rules have totals, and checks that use them.
pub fn Generator.rules_with_totals(edit self) -> List<ItemRule> {
  // Sums of these can cancel out, and leave some facts out.
  if @rng.below(2) == 0 { @values = [:number(-1), :number(1), :word("1")] }
  var rules = @rules([0, 0, 1, 1, 1, 2, 3])
  for edit rule in rules {
    bound = rule.patterns.flat_map(names_in)
    names = List.filled_by(@pick([0, 1, 1, 2, 2, 3]), number => "total {number}")
    for name in names {
      Absence { pattern, checks } = @absence(bound)

      // A rule that summed the x of its own conclusions would overflow in `act`.
      field = if rule.action is :count_up(_) { Field.y } else { @pick(used_fields) }
      rule.totals.push(Total {
        name,
        measure: if @rng.below(2) == 0 { :count } else { :sum(field) },
        pattern,
        checks,
      })
    }

    if names.is_empty() { continue }

    // Twins always change together, so their sum is only odd partway through a change.
    if @rng.below(4) == 0 {
      rule.totals.push(Total { ..rule.totals[0], name: "twin" })
      rule.checks.push(Check { test: :even_sum, arguments: [names[0], "twin"] })
    }

    for _ in 0..@rng.below(3) {
      var arguments = List.filled_by(@rng.below(3), _ => @pick(bound + names))
      arguments.insert(@rng.below(arguments.size + 1), @pick(names))
      rule.checks.push(Check { test: @tag(), arguments })
    }
  }

  rules
}

// Adds and retracts a few facts in any order, so that it often repeats or undoes its own changes.
fn Generator.muddle(edit self) -> Action {
  items = List.filled_by(3, _ => @item())
  :make(List.filled_by(1 + @rng.below(8), _ => {
    if @rng.below(3) == 0 { Change.retract(@pick(items)) } else { Change.add(@pick(items)) }
  }))
}

// Most of these rules conclude something, so that their firings rely on each other.
pub fn Generator.chaining_rules(edit self, has_totals: Bool) -> List<ItemRule> {
  var rules = if has_totals { @rules_with_totals() } else { @rules(short) }
  for edit rule in rules {
    if rule.action is :nothing and not rule.patterns.is_empty() {
      rule.action = :turn_into(@kind())
    }

    if @rng.below(4) == 0 { rule.action = @muddle() }
  }

  rules
}
