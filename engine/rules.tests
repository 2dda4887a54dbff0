import ../tests/world { ItemRule, check, no, rule }

fn problem_of(rule: ItemRule) -> Problem? {
  validate([rule]) catch e { return e.problem }
  none
}

test "two rules can't have the same name" {
  expect validate([rule("r", ["a p"]), rule("s", ["a p"]), rule("r", ["b p"])]) fails InvalidRule {
    rule: "r",
    problem: :duplicate_name,
  }
}

test "a check can only use the variables of the rule's patterns" {
  expect problem_of(rule("r", ["a p", "b q"], [check(:rising, "p q")])) is none
  expect problem_of(rule("r", ["a p"], [check(:rising, "p q")])) == :unbound_variable("q")
  expect problem_of(rule("r", ["a p"], [check(:rising, "q")], [no("b q q")]))
    == :unbound_variable("q")
}

test "an absence's checks can use its own variables, but not another absence's" {
  larger = no("a q", [check(:rising, "p q")])
  expect problem_of(rule("r", ["a p"], absences: [larger])) is none
  expect problem_of(rule("r", ["a p"], absences: [larger, no("b p", [check(:even_sum, "q")])]))
    == :unbound_variable("q")
}

test "a misspelled variable in an absence is refused" {
  expect problem_of(rule("r", ["a claim"], absences: [no("b clam")])) == :lone_variable("clam")
  expect problem_of(rule("r", ["a claim"], absences: [no("b claim *"), no("b q q")])) is none
}

test "a problem is found in any of a rule's absences, and in any rule" {
  var absences = List.filled(3, no("b p")), rules = List.filled_by(3, n => rule("{n}", ["a p"]))
  absences[each(0..3)] = no("b q")
  rules[each(0..3)] = rule("wrong", ["a p"], absences: absences)
  expect validate(rules) fails InvalidRule { rule: "wrong", problem: :lone_variable("q") }
}

test "a refusal says which rule to mend, and why" {
  expect "{InvalidRule { rule: "r", problem: :duplicate_name }}"
    == `rule "r": another rule has the same name`
  expect "{InvalidRule { rule: "r", problem: :unbound_variable("q") }}"
    == `rule "r": a check uses the variable "q", which no pattern binds`
  expect "{InvalidRule { rule: "r", problem: :lone_variable("q") }}"
    == `rule "r": an absence has the variable "q", which appears nowhere else`
}
