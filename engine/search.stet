// What a match is, as a search from scratch would decide it. The claims about the agenda are stated
// in these terms, and none of this is compiled. It's written from the spec, and shares nothing with
// the plan or the network, so keep it that way. It doesn't cover rules that have totals.
import ./rules { Absence, Check, Fact, Pattern, Rule }

// Whether `facts`, one for each pattern, match the rule while just the facts in `held` are held.
pub spec fn is_match<F: Fact, Test, Action>(
  rule: Rule<F, Test, Action>,
  facts: [F],
  held: SpecSet<F>,
  passes: pure fn(Test, [F.Value]) -> Bool,
) -> Bool {
  opaque
  facts.size == rule.patterns.size
    and (every at, fact in facts {
      held.has(fact) and fits(rule.patterns[at], fact, rule.patterns, facts)
    })
    and (every check in rule.checks { holds(check, rule.patterns, facts, passes) })
    and every absence in rule.absences {
      every other: F {
        not (held.has(other) and blocks(absence, other, rule.patterns, facts, passes))
      }
    }
}

// An absence's pattern counts as one more, so its own variables take their values from `other`.
pub spec fn blocks<F: Fact, Test>(
  absence: Absence<F, Test>,
  other: F,
  patterns: [Pattern<F>],
  facts: [F],
  passes: pure fn(Test, [F.Value]) -> Bool,
) -> Bool {
  opaque
  fits(absence.pattern, other, patterns + [absence.pattern], facts + [other])
    and every check in absence.checks {
      holds(check, patterns + [absence.pattern], facts + [other], passes)
    }
}

// Whether a fact fits a pattern, when `patterns` and `facts` give the variables their values.
pub spec fn fits<F: Fact>(
  pattern: Pattern<F>,
  fact: F,
  patterns: [Pattern<F>],
  facts: [F],
) -> Bool {
  opaque
  fact.kind() == pattern.kind and every part in pattern.fields {
    fact.field(part.0) is some(value) and match part.1 {
      :equals(constant) => value == constant
      :variable(name) => value_of(name, patterns, facts) == value
      :anything => true
    }
  }
}

pub spec fn holds<F: Fact, Test>(
  check: Check<Test>,
  patterns: [Pattern<F>],
  facts: [F],
  passes: pure fn(Test, [F.Value]) -> Bool,
) -> Bool {
  says_yes(passes, check.test, check.arguments.map(name => value_of(name, patterns, facts)))
}

// A variable has the value of the field where it first appears.
pub spec fn value_of<F: Fact>(name: Text, patterns: [Pattern<F>], facts: [F]) -> F.Value? {
  opaque
  at = try patterns.find_where(pattern => pattern.mentions(name))
  (try facts.get(at)).field(try first_field(patterns[at], name))
}

pub spec fn first_field<F: Fact>(pattern: Pattern<F>, name: Text) -> F.Field? {
  opaque

  claim (result is not none) == pattern.mentions(name)
  claim if result is some(field) { pattern.fields.has((field, :variable(name))) }

  at = try pattern.fields.find_where(part => part.1 is :variable(other) and other == name)
  pattern.fields[at].0
}

// A test passes if each of its arguments has a value, unless `passes` returns false for them. If it
// would panic, so does any call of the engine that has to ask.
pub spec fn says_yes<Test, Value>(
  passes: pure fn(Test, [Value]) -> Bool,
  test: Test,
  arguments: [Value?],
) -> Bool {
  opaque
  values = arguments.filter_map(argument => argument)
  values.size == arguments.size
    and values.size <= 1 << 48
    and if passes(test, values) returns answer { answer }
}
