// What a user writes: a type for facts, and rules about them.

// Tells the engine how to read a fact. The three types are learned from the two functions.
pub trait Fact: Key + Copy + Owned {
  type Kind: Key + Copy + Owned
  type Field: Key + Copy + Owned
  type Value: Key + Copy + Owned

  kind(self) -> Self.Kind uses nothing

  // Returns none if this fact has no such field. No pattern that names the field then matches it.
  field(self, name: Self.Field) -> Self.Value? uses nothing
}

// What a field has to hold. A variable has the same value wherever it appears in a match.
pub type Term<Value> = equals(Value) | variable(Text) | anything

// Matches a fact of this kind whose fields fit their terms. Fields that aren't listed are ignored.
pub data Pattern<F: Fact> { kind: F.Kind, fields: List<(F.Field, Term<F.Value>)> = [] }

// A custom test, which is given the values of these variables, in this order.
pub data Check<Test> { test: Test, arguments: List<Text> }

// Holds while no fact matches the pattern and passes all of the checks. A variable that isn't in
// any of the rule's own patterns belongs to this absence alone.
pub data Absence<F: Fact, Test> { pattern: Pattern<F>, checks: List<Check<Test>> = [] }

// A rule matches one fact for each pattern, when all of its checks and absences hold.
pub data Rule<F: Fact, Test, Action> {
  name: Text,
  priority: Int = 0,
  patterns: List<Pattern<F>> = [],
  checks: List<Check<Test>> = [],
  absences: List<Absence<F, Test>> = [],
  action: Action,
}

// What an action returns. Its changes are made one at a time, in order.
pub type Change<F> = add(F) | retract(F)

pub data InvalidRule { rule: Text, problem: Problem }

pub type Problem =
  // Explanations refer to rules by name, so they couldn't tell the two apart.
  | duplicate_name
  // A check names a variable that no pattern gives a value.
  | unbound_variable(Text)
  // An absence has a variable that appears nowhere else. That's usually a misspelling, which would
  // let unrelated facts block the rule. To accept any value, write `:anything`.
  | lone_variable(Text)

pub InvalidRule is Shown {
  fn text(self) -> Text {
    reason = match @problem {
      :duplicate_name => "another rule has the same name"
      :unbound_variable(name) => "a check uses the variable \"{name}\", which no pattern binds"
      :lone_variable(name) => "an absence has the variable \"{name}\", which appears nowhere else"
    }

    "rule \"{@rule}\": {reason}"
  }
}

// Fails for the first rule that has a problem.
pub fn validate<F: Fact, Test, Action>(rules: [Rule<F, Test, Action>]) fails InvalidRule {
  claim succeeds == are_valid(rules)
  claim if fails refusal { refusal.is_first_in(rules) }

  var names = Set<Text>()
  for done, rule in rules {
    invariant are_valid(rules[..done])
    invariant every name: Text {
      names.has(name) == any at in 0..done { rules[at].name == name }
    }

    if not names.add(rule.name) {
      fail InvalidRule { rule: rule.name, problem: :duplicate_name }
    }

    if rule.problem() is some(problem) { fail InvalidRule { rule: rule.name, problem } }
  }
}

fn Rule.problem(self) -> Problem? {
  claim (result is none) == @is_valid()
  claim if result is some(problem) { @has_problem(problem) }

  bound = @patterns.flat_map(pattern => pattern.variables())
  prove every name: Text { bound.has(name) == @binds(name) }
  if arguments_of(@checks).first_where(name => not bound.has(name)) is some(name) {
    return :unbound_variable(name)
  }

  for absence in @absences {
    if absence.problem(bound) is some(problem) { return problem }
  }

  none
}

// `bound` has the variables of the rule's patterns.
fn Absence.problem(self, bound: [Text]) -> Problem? {
  claim (result is none)
    == ((every check in @checks {
      every name in check.arguments { bound.has(name) or @pattern.mentions(name) }
    })
      and every part in @pattern.fields {
        if part.1 is :variable(name) { bound.has(name) or @has_use_for(name) }
      })

  claim if result is some(problem) {
    match problem {
      :duplicate_name => false
      :unbound_variable(name) => not bound.has(name) and @only_tests(name)
      :lone_variable(name) => not bound.has(name) and @only_mentions(name)
    }
  }

  own = @pattern.variables()
  tested = arguments_of(@checks)
  for name in tested {
    if not bound.has(name) and not own.has(name) { return :unbound_variable(name) }
  }

  for name in own {
    if not bound.has(name) and not tested.has(name) and own.count(other => other == name) == 1 {
      return :lone_variable(name)
    }
  }

  none
}

// Lists a variable once for each time that it appears.
internal fn Pattern.variables(self) -> List<Text> {
  claim every name: Text { result.has(name) == @mentions(name) }
  claim every name: Text { result.count(other => other == name) == @mention_count(name) }

  @fields.filter_map(((_, term)) => if term is :variable(name) { name } else { none })
}

internal fn arguments_of<Test>(checks: [Check<Test>]) -> List<Text> {
  claim every name: Text {
    result.has(name) == any check in checks { check.arguments.has(name) }
  }

  checks.flat_map(check => check.arguments)
}

// Whether an engine can be made from these rules.
pub spec fn are_valid<F: Fact, Test, Action>(rules: [Rule<F, Test, Action>]) -> Bool {
  every at, rule in rules {
    rule.is_valid() and every earlier in 0..at { rules[earlier].name != rule.name }
  }
}

pub spec fn Rule.is_valid(self) -> Bool {
  (every check in @checks {
    every name in check.arguments { @binds(name) }
  })
    and every absence in @absences {
      (every check in absence.checks {
        every name in check.arguments { @binds(name) or absence.pattern.mentions(name) }
      })
        and every part in absence.pattern.fields {
          if part.1 is :variable(name) { @binds(name) or absence.has_use_for(name) }
        }
    }
}

// Whether this names the first invalid rule, and a problem which that rule has.
pub spec fn InvalidRule.is_first_in<F: Fact, Test, Action>(
  self,
  rules: [Rule<F, Test, Action>],
) -> Bool {
  any at, rule in rules {
    rule.name == @rule
      and are_valid(rules[..at])
      and if @problem is :duplicate_name {
        any earlier in 0..at { rules[earlier].name == rule.name }
      } else {
        rule.has_problem(@problem)
      }
  }
}

spec fn Rule.has_problem(self, problem: Problem) -> Bool {
  match problem {
    :duplicate_name => false
    :unbound_variable(name) => not @binds(name)
      and ((any check in @checks { check.arguments.has(name) })
        or any absence in @absences { absence.only_tests(name) })
    :lone_variable(name) => not @binds(name)
      and any absence in @absences { absence.only_mentions(name) }
  }
}

// Whether a check has this variable, and the pattern doesn't.
spec fn Absence.only_tests(self, name: Text) -> Bool {
  not @pattern.mentions(name) and any check in @checks { check.arguments.has(name) }
}

spec fn Absence.only_mentions(self, name: Text) -> Bool {
  @pattern.mentions(name) and not @has_use_for(name)
}

spec fn Rule.binds(self, name: Text) -> Bool {
  any pattern in @patterns { pattern.mentions(name) }
}

spec fn Absence.has_use_for(self, name: Text) -> Bool {
  @pattern.mention_count(name) > 1 or any check in @checks { check.arguments.has(name) }
}

pub spec fn Pattern.mentions(self, name: Text) -> Bool {
  any part in @fields { part.1 is :variable(other) and other == name }
}

spec fn Pattern.mention_count(self, name: Text) -> Int {
  @fields.count(part => part.1 is :variable(other) and other == name)
}
