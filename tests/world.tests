// A small world for the tests, in which a fact is a kind with up to three values.
import ../rete { Absence, Change, Check, Fact, Firing, Match, Pattern, Rule, Term, Total }

// The letters are for the random tests, and any others that tell no story.
pub type Kind =
  | a
  | b
  | c
  | hero
  | slain
  | rewarded
  | audit
  | policy
  | claim
  | paid
  | entry
  | move
  | note
  | visit
  | score

pub type Field = x | y | z
pub type Price = Decimal(2)
pub type Value = number(Int) | word(Text) | price(Price) | list(List<Int>)
pub data Item { kind: Kind, x: Value, y: Value? = none, z: Value? = none }

pub Item is Fact {
  fn kind(self) -> Kind { @kind }

  fn field(self, name: Field) -> Value? {
    match name {
      :x => @x
      :y => @y
      :z => @z
    }
  }

  fn value_from_int(number: Int) -> Value? { :number(number) }
  fn value_to_int(value: Value) -> Int? {
    if value is :number(number) { number } else { none }
  }
}

pub fn a(x: Int, y: Int? = none) -> Item { numbered(:a, x, y) }
pub fn b(x: Int, y: Int? = none) -> Item { numbered(:b, x, y) }
pub fn c(x: Int, y: Int? = none) -> Item { numbered(:c, x, y) }

fn numbered(kind: Kind, x: Int, y: Int?) -> Item {
  Item { kind, x: :number(x), y: y.map(number => Value.number(number)) }
}

// Reads a fact such as "slain 1 2". After the kind come its values, which are numbers or words.
pub fn item(text: Str) -> Item {
  words = text.words().list()
  item_of(
    words[0],
    words[1..].map(word => word.to_int().map(n => Value.number(n)) else :word(word)),
  )
}

fn item_of(kind: Str, values: [Value]) -> Item {
  Item { kind: kind_named(kind), x: values[0], y: values.get(1), z: values.get(2) }
}

fn kind_named(word: Str) -> Kind { Kind.from_name(word) else panic("the kind comes first") }

// What a value counts as, when tests and actions compare and add them.
fn amount(value: Value) -> Int {
  match value {
    :number(number) => number
    :word(word) => word.size
    :price(price) => price.units
    :list(numbers) => numbers.first() else 0
  }
}

pub type Test =
  | rising
  | even_sum
  | odd_sum
  | other_than(Value)
  | at_least(Int)
  | equal
  | within_cover
  | within_a_month
  | half_of

pub fn passes(test: Test, values: [Value]) -> Bool {
  amounts = values.map(amount)
  match test {
    :rising => amounts.is_sorted() and Set.of(amounts).size == amounts.size
    :even_sum => amounts.sum() % 2 == 0
    :odd_sum => amounts.sum() % 2 != 0
    :other_than(unwanted) => not values.has(unwanted)
    :at_least(least) => amounts[0] >= least
    :equal => amounts[0] == amounts[1]
    :within_cover => amounts[0] + amounts[1] <= amounts[2]
    :within_a_month => amounts[0] <= amounts[1] <= amounts[0] + 30
    :half_of => 100 * amounts[0] / amounts[1] >= 50
  }
}

pub type Action =
  | nothing
  // Adds a fact of this kind, whose x is one more than the sum of the match's variables.
  | count_up(Kind)
  // Retracts the matched facts.
  | consume
  // Retracts them, and then counts up.
  | raise(Kind)
  // Retracts the first matched fact, and adds one of this kind that has its values.
  | turn_into(Kind)
  // Retracts each matched fact, and adds it again.
  | renew
  | make(List<Change<Item>>)
  // Makes changes such as `:add("paid id p")`, with the match's values in place of its variables.
  | fill(List<Change<Text>>)

pub fn act(action: Action, found: Match<Item>) -> List<Change<Item>> {
  match action {
    :nothing => []
    :count_up(kind) => [:add(numbered(kind, found.variables.values().sum(amount) + 1, none))]
    :consume => found.facts.map(fact => Change.retract(fact))
    :raise(kind) => act(:consume, found) + act(:count_up(kind), found)
    :turn_into(kind) => [:retract(found.facts[0]), :add(Item { ..found.facts[0], kind })]
    :renew => found.facts.flat_map(fact => [Change.retract(fact), :add(fact)].list())
    :make(changes) => changes
    :fill(changes) => changes.map(change => match change {
      :add(text) => Change.add(filled(text, found))
      :retract(text) => :retract(filled(text, found))
    })
  }
}

fn filled(text: Str, found: Match<Item>) -> Item {
  words = text.words().list()
  item_of(words[0], words[1..].map(name => found.variables[name]))
}

// What an action fails with, in the tests that have one fail.
pub data Refused { found: Match<Item> }

pub type ItemRule = Rule<Item, Test, Action>

// Reads a pattern such as "a p 3". After the kind come the terms for x, y and z, each of which is
// a number, a variable's name or "*" for anything.
pub fn pattern(text: Str) -> Pattern<Item> {
  words = text.words().list()
  kind = kind_named(words[0])
  Pattern { kind, fields: List.filled_by(words.size - 1, i => (Field.all[i], term(words[i + 1]))) }
}

fn term(word: Str) -> Term<Value> {
  if word.to_int() is some(number) { return :equals(:number(number)) }
  if word == "*" { :anything } else { :variable(word) }
}

pub fn check(test: Test, arguments: Str) -> Check<Test> {
  Check { test, arguments: arguments.words().map(word => Text(word)) }
}

pub fn no(text: Str, checks: List<Check<Test>> = []) -> Absence<Item, Test> {
  Absence { pattern: pattern(text), checks }
}

pub fn count(name: Str, text: Str, checks: List<Check<Test>> = []) -> Total<Item, Test> {
  Total { name, measure: :count, pattern: pattern(text), checks }
}

pub fn sum(
  name: Str,
  text: Str,
  checks: List<Check<Test>> = [],
  field: Field = :y,
) -> Total<Item, Test> {
  Total { name, measure: :sum(field), pattern: pattern(text), checks }
}

pub fn rule(
  name: Str,
  patterns: [Str],
  checks: List<Check<Test>> = [],
  absences: List<Absence<Item, Test>> = [],
  priority: Int = 0,
  action: Action = :nothing,
  totals: List<Total<Item, Test>> = [],
) -> ItemRule {
  Rule { name, priority, patterns: patterns.map(pattern), checks, absences, totals, action }
}

pub fn numbers_of(steps: [Firing<Item, Test>]) -> List<Size> { steps.map(step => step.number) }
