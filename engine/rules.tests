import ../tests/world { ItemRule, check, count, no, rule, sum }

fn problem_of<F: Fact, Test: Copy + Owned, Action: Copy + Owned>(
  rule: Rule<F, Test, Action>,
) -> Problem? {
  validate([rule]) catch e { return e.problem }
  none
}

test "two rules can't have the same name" {
  expect validate([rule("r", ["a p"]), rule("s", ["a p"]), rule("r", ["b p"])]) fails InvalidRule {
    rule: "r",
    problem: :duplicate_name,
  }
}

test "a check can only use the variables of the rule's patterns" {
  expect problem_of(rule("r", ["a p", "b q"], [check(:rising, "p q")])) is none
  expect problem_of(rule("r", ["a p"], [check(:rising, "p q")])) == :unbound_variable("q")
  expect problem_of(rule("r", ["a p"], [check(:rising, "q")], [no("b q q")]))
    == :unbound_variable("q")
}

test "an absence's checks can use its own variables, but not another absence's" {
  larger = no("a q", [check(:rising, "p q")])
  expect problem_of(rule("r", ["a p"], absences: [larger])) is none
  expect problem_of(rule("r", ["a p"], absences: [larger, no("b p", [check(:even_sum, "q")])]))
    == :unbound_variable("q")
}

test "a misspelled variable in an absence is refused" {
  expect problem_of(rule("r", ["a claim"], absences: [no("b clam")])) == :lone_variable("clam")
  expect problem_of(rule("r", ["a claim"], absences: [no("b claim *"), no("b q q")])) is none
}

test "a problem is found in any of a rule's absences, and in any rule" {
  var absences = List.filled(3, no("b p")), rules = List.filled_by(3, n => rule("{n}", ["a p"]))
  absences[each(0..3)] = no("b q")
  rules[each(0..3)] = rule("wrong", ["a p"], absences: absences)
  expect validate(rules) fails InvalidRule { rule: "wrong", problem: :lone_variable("q") }
}

test "a refusal says which rule to mend, and why" {
  expect "{InvalidRule { rule: "r", problem: :duplicate_name }}"
    == `rule "r": another rule has the same name`
  expect "{InvalidRule { rule: "r", problem: :unbound_variable("q") }}"
    == `rule "r": a check uses the variable "q", which no pattern binds`
  expect "{InvalidRule { rule: "r", problem: :lone_variable("q") }}"
    == `rule "r": an absence has the variable "q", which appears nowhere else`
  expect "{InvalidRule { rule: "r", problem: :lone_variable_in_total("q") }}"
    == `rule "r": a total has the variable "q", which appears nowhere else`
  expect "{InvalidRule { rule: "r", problem: :total_name_in_use("n") }}"
    == `rule "r": the total "n" has the name of a variable or another total`
  expect "{InvalidRule { rule: "r", problem: :nested_total("n") }}"
    == `rule "r": a check inside an absence or a total uses the total "n"`
  expect "{InvalidRule { rule: "r", problem: :no_conversion("n") }}".starts_with(
    `rule "r": the total "n" needs the fact type's value_from_int`
  )
}

test "a rule's checks can use its totals' names, but not their own variables" {
  totals =
    [count("n", "b p *"), sum("s", "b q", [check(:rising, "p q")]), count("m", "b q q")].list()
  expect problem_of(rule("r", ["a p"], [check(:rising, "p n s")], totals: totals)) is none
  expect problem_of(rule("r", ["a p"], [check(:rising, "n q")], totals: totals))
    == :unbound_variable("q")
}

test "a total's name can't be another total's, or a variable in any pattern" {
  expect problem_of(
    each(
      rule("r", ["a p", "a n"], totals: [count("n", "b p")]),
      rule("r", ["a p"], totals: [count("n", "b p"), count("m", "b p"), sum("n", "c p")]),
      rule("r", ["a p"], absences: [no("c n n")], totals: [count("n", "b p")]),
      rule("r", ["a p"], totals: [count("n", "b n n")]),
      rule("r", ["a p"], totals: [count("m", "b n n"), count("n", "b p")]),
    )
  ) == :total_name_in_use("n")
}

test "a check inside an absence or a total can't use a total's name" {
  checks = [check(:rising, "p n")].list()
  expect problem_of(
    each(
      rule("r", ["a p"], absences: [no("c p", checks)], totals: [count("n", "b p")]),
      rule("r", ["a p"], totals: [count("n", "b p", checks)]),
      rule("r", ["a p"], totals: [count("n", "b p"), count("m", "b p", checks)]),
    )
  ) == :nested_total("n")
}

test "an unknown or misspelled variable in a total is refused" {
  unknown = count("m", "b p", [check(:even_sum, "q")])
  expect problem_of(rule("r", ["a p"], totals: [count("n", "b q q"), unknown]))
    == :unbound_variable("q")
  expect problem_of(rule("r", ["a p"], totals: [count("n", "b q q"), sum("m", "b q")]))
    == :lone_variable_in_total("q")
}

// One of these says nothing about whole numbers, and the other only says how to make them.
data Unconverted { amount: Int }
data OneWay { amount: Int }

Unconverted is Fact {
  fn kind(self) -> Bool { true }
  fn field(self, _name: Bool) -> Int? { @amount }
}

OneWay is Fact {
  fn kind(self) -> Bool { true }
  fn field(self, _name: Bool) -> Int? { @amount }
  fn value_from_int(number: Int) -> Int? { number }
}

test "a total is refused if the conversion that it needs was forgotten" {
  measure = each(Measure<Bool>.count, :sum(true))
  expect problem_of(Rule<Unconverted, Int, Int> {
    name: "r",
    totals: [Total { name: "n", measure, pattern: Pattern { kind: true } }],
    action: 0,
  }) == :no_conversion("n")

  expect problem_of(Rule<OneWay, Int, Int> {
    name: "r",
    totals: [Total { name: "n", measure, pattern: Pattern { kind: true } }],
    action: 0,
  }) == if measure is :count { none } else { some(Problem.no_conversion("n")) }
}
