// Random facts and valid rules. There are few kinds, values and names, so that they often collide.
import random { Rng }
import ../rete { Absence, Check, Pattern, Rule, Term }
import ./world { Action, Field, Item, ItemRule, Kind, Test }

fn pick<T: Copy + Owned>(edit rng: Rng, choices: [T]) -> T { choices[rng.below(choices.size)] }

fn random_kind(edit rng: Rng) -> Kind { pick(edit rng, [Kind.a, :a, :a, :b, :b, :c]) }

pub fn random_item(edit rng: Rng) -> Item {
  y = if rng.below(5) == 0 { none } else { some(Int(rng.below(3))) }
  Item { kind: random_kind(edit rng), x: rng.below(3), y }
}

// A field may be named twice, or not at all.
fn random_pattern(edit rng: Rng, names: [Text]) -> Pattern<Item> {
  var fields = List<(Field, Term<Int>)>()
  for _ in 0..pick(edit rng, [0, 1, 1, 1, 2, 2, 2, 3]) {
    term: Term<Int> = match rng.below(8) {
      0 => :equals(rng.below(3))
      1 => :anything
      else => :variable(pick(edit rng, names))
    }

    fields.push((pick(edit rng, Field.all), term))
  }

  Pattern { kind: random_kind(edit rng), fields }
}

fn names_in(pattern: Pattern<Item>) -> List<Text> {
  pattern.fields.filter_map(((_, term)) => if term is :variable(name) { name } else { none })
}

fn random_checks(edit rng: Rng, names: [Text]) -> List<Check<Test>> {
  List.filled_by(pick(edit rng, [0, 0, 0, 1, 1, 2]), _ => {
    count = if names.is_empty() { 0 } else { pick(edit rng, [0, 1, 1, 2, 2, 2]) }
    Check {
      test: pick(edit rng, Test.all),
      arguments: List.filled_by(count, _ => pick(edit rng, names)),
    }
  })
}

fn random_absence(edit rng: Rng, bound: List<Text>) -> Absence<Item, Test> {
  pattern = random_pattern(edit rng, bound + ["own"])
  var checks = random_checks(edit rng, bound + names_in(pattern))

  // A variable that's only mentioned once would be refused.
  if names_in(pattern).count(name => name == "own") == 1 {
    checks.push(Check {
      test: pick(edit rng, Test.all),
      arguments: [pick(edit rng, bound + ["own"]), "own"],
    })
  }

  Absence { pattern, checks }
}

fn random_action(edit rng: Rng) -> Action {
  item = random_item(edit rng)
  match rng.below(8) {
    0 => :count_up(item.kind)
    1 => :consume
    2 => :renew
    3 => :make([:add(item), :retract(item)])
    4 => :make([:add(item), :retract(random_item(edit rng))])
    5 => :make([:add(item)])
    else => :nothing
  }
}

// Half are close together, so that they tie.
fn random_priority(edit rng: Rng) -> Int {
  if rng.below(2) == 0 { return rng.below(3) - 1 }
  pick(edit rng, [Int.min_value(), -300, -10, -5, 5, 10, 300, 1 << 40, Int.max_value()])
}

// How many patterns a rule may have.
pub const short: List<Int> = [0, 1, 1, 2, 2, 2, 3, 3]
pub const long: List<Int> = [1, 4, 4, 5, 5, 6]

pub fn random_rules(edit rng: Rng, sizes: [Int]) -> List<ItemRule> {
  var rules = List<ItemRule>()
  for number in 0..1 + rng.below(5) {
    // Many rules begin as an earlier one does, so that they share nodes.
    var patterns = List<Pattern<Item>>()
    if not rules.is_empty() and rng.below(2) == 0 {
      earlier = pick(edit rng, rules).patterns
      patterns.extend(earlier.first_items(1 + rng.below(earlier.size + 1)))
    }

    size = pick(edit rng, sizes)
    while patterns.size < size { patterns.push(random_pattern(edit rng, ["p", "q", "r"])) }
    bound = patterns.flat_map(names_in)
    rules.push(Rule {
      name: "rule {number}",
      priority: random_priority(edit rng),
      patterns,
      checks: random_checks(edit rng, bound),
      absences: List.filled_by(
        pick(edit rng, [0, 0, 1, 1, 2, 3]),
        _ => random_absence(edit rng, bound),
      ),
      action: random_action(edit rng),
    })
  }

  rules
}
