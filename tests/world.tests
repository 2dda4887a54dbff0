// A small world for the tests, in which a fact is a letter with one or two numbers.
import ../rete { Absence, Change, Check, Fact, Match, Pattern, Rule, Term }

pub type Kind = a | b | c
pub type Field = x | y
pub data Item { kind: Kind, x: Int, y: Int? = none }

pub Item is Fact {
  fn kind(self) -> Kind { @kind }

  fn field(self, name: Field) -> Int? {
    match name {
      :x => @x
      :y => @y
    }
  }
}

pub fn a(x: Int, y: Int? = none) -> Item { Item { kind: :a, x, y } }
pub fn b(x: Int, y: Int? = none) -> Item { Item { kind: :b, x, y } }
pub fn c(x: Int, y: Int? = none) -> Item { Item { kind: :c, x, y } }

pub type Test = rising | even_sum | odd_sum

pub fn passes(test: Test, values: [Int]) -> Bool {
  match test {
    :rising => values.is_sorted() and Set.of(values).size == values.size
    :even_sum => values.sum() % 2 == 0
    :odd_sum => values.sum() % 2 != 0
  }
}

pub type Action =
  | nothing
  // Adds a fact of this kind, whose x is one more than the sum of the match's variables.
  | count_up(Kind)
  // Retracts the matched facts.
  | consume
  // Retracts each matched fact, and adds it again.
  | renew
  | make(List<Change<Item>>)

pub fn act(action: Action, found: Match<Item>) -> List<Change<Item>> {
  match action {
    :nothing => []
    :count_up(kind) => [:add(Item { kind, x: found.variables.values().sum() + 1 })]
    :consume => found.facts.map(item => Change.retract(item))
    :renew => found.facts.flat_map(item => [Change.retract(item), :add(item)].list())
    :make(changes) => changes
  }
}

// What an action fails with, in the tests that have one fail.
pub data Refused { found: Match<Item> }

pub type ItemRule = Rule<Item, Test, Action>

// Reads a pattern such as "a p 3". After the kind come the terms for x and y, each of which is a
// number, a variable's name or "*" for anything.
pub fn pattern(text: Str) -> Pattern<Item> {
  words = text.words().list()
  kind = Kind.from_name(words[0]) else panic("a pattern starts with its kind")
  Pattern { kind, fields: List.filled_by(words.size - 1, i => (Field.all[i], term(words[i + 1]))) }
}

fn term(word: Str) -> Term<Int> {
  if word.to_int() is some(number) { return :equals(number) }
  if word == "*" { :anything } else { :variable(word) }
}

pub fn check(test: Test, arguments: Str) -> Check<Test> {
  Check { test, arguments: arguments.words().map(word => Text(word)) }
}

pub fn no(text: Str, checks: List<Check<Test>> = []) -> Absence<Item, Test> {
  Absence { pattern: pattern(text), checks }
}

pub fn rule(
  name: Str,
  patterns: [Str],
  checks: List<Check<Test>> = [],
  absences: List<Absence<Item, Test>> = [],
  priority: Int = 0,
  action: Action = :nothing,
) -> ItemRule {
  Rule { name, priority, patterns: patterns.map(pattern), checks, absences, action }
}
