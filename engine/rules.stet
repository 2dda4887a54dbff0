// What a user writes: a type for facts, and rules about them.

// Tells the engine how to read a fact. The three types are learned from the two functions.
pub trait Fact: Key + Copy + Owned {
  type Kind: Key + Copy + Owned
  type Field: Key + Copy + Owned
  type Value: Key + Copy + Owned

  kind(self) -> Self.Kind uses nothing

  // Returns none if this fact has no such field. No pattern that names the field then matches it.
  field(self, name: Self.Field) -> Self.Value? uses nothing

  // Only totals need these two, and a rule is refused if it needs one that you've left out. The
  // first makes a total into a variable's value. The second reads a field for a sum, and returns
  // none if the value isn't a whole number. So to sum money, have `field` return whole cents.
  value_from_int(_number: Int) -> Self.Value? uses nothing { none }
  value_to_int(_value: Self.Value) -> Int? uses nothing { none }
}

// What a field has to hold. A variable has the same value wherever it appears in a match.
pub type Term<Value> = equals(Value) | variable(Text) | anything

// Without this, other packages couldn't print a term, since it may hold a Text.
pub Term<Value: Shown> is Shown {
  fn text(self) -> Text {
    match self {
      :equals(value) => "equals({value})"
      :variable(name) => "variable(\"{name}\")"
      :anything => "anything"
    }
  }
}

// Matches a fact of this kind whose fields fit their terms. Fields that aren't listed are ignored.
pub data Pattern<F: Fact> { kind: F.Kind, fields: List<(F.Field, Term<F.Value>)> = [] }

// A custom test, which is given the values of these variables, in this order.
pub data Check<Test> { test: Test, arguments: List<Text> }

// Holds while no fact matches the pattern and passes all of the checks. A variable that isn't in
// any of the rule's own patterns belongs to this absence alone.
pub data Absence<F: Fact, Test> { pattern: Pattern<F>, checks: List<Check<Test>> = [] }

// A sum leaves out a fact whose field is missing, or isn't a whole number.
pub type Measure<Field> = count | sum(Field)

// Counts or adds up the facts that match the pattern and pass all of the checks. Its variables work
// as an absence's do. Its name is a variable for the rule's own checks, and for the action.
pub data Total<F: Fact, Test> {
  name: Text,
  measure: Measure<F.Field>,
  pattern: Pattern<F>,
  checks: List<Check<Test>> = [],
}

// A rule matches one fact for each pattern, when all of its checks and absences hold.
pub data Rule<F: Fact, Test, Action> {
  name: Text,
  priority: Int = 0,
  patterns: List<Pattern<F>> = [],
  checks: List<Check<Test>> = [],
  absences: List<Absence<F, Test>> = [],
  totals: List<Total<F, Test>> = [],
  action: Action,
}

// What an action returns. Its changes are made one at a time, in order.
pub type Change<F> = add(F) | retract(F)

pub data InvalidRule { rule: Text, problem: Problem }

pub type Problem =
  // Explanations refer to rules by name, so they couldn't tell the two apart.
  | duplicate_name
  // A check names a variable that no pattern gives a value.
  | unbound_variable(Text)
  // An absence has a variable that appears nowhere else. That's usually a misspelling, which would
  // let unrelated facts block the rule. To accept any value, write `:anything`.
  | lone_variable(Text)
  // The same, in a total.
  | lone_variable_in_total(Text)
  // A total's name is also another total's, or a variable in one of the rule's patterns, absences
  // or totals.
  | total_name_in_use(Text)
  // A check inside an absence or a total names a total, which only the rule's own checks can.
  | nested_total(Text)
  // This total needs `value_from_int`, and `value_to_int` too if it's a sum. One of those is
  // missing, or they disagree.
  | no_conversion(Text)

pub InvalidRule is Shown {
  fn text(self) -> Text {
    reason = match @problem {
      :duplicate_name => "another rule has the same name"
      :unbound_variable(name) => "a check uses the variable \"{name}\", which no pattern binds"
      :lone_variable(name) => "an absence has the variable \"{name}\", which appears nowhere else"
      :lone_variable_in_total(name) =>
        "a total has the variable \"{name}\", which appears nowhere else"
      :total_name_in_use(name) => "the total \"{name}\" has the name of a variable or another total"
      :nested_total(name) => "a check inside an absence or a total uses the total \"{name}\""
      :no_conversion(name) => "the total \"{name}\" needs the fact type's value_from_int, and for a sum a value_to_int that undoes it"
    }

    "rule \"{@rule}\": {reason}"
  }
}

// What a fact adds to a total, or none if it's left out.
internal fn amount_of<F: Fact>(fact: F, measure: Measure<F.Field>) -> Int? {
  match measure {
    :count => 1
    :sum(field) => F.value_to_int(try fact.field(field))
  }
}

internal fn total_as_value<F: Fact>(total: Int) -> F.Value {
  F.value_from_int(total) else panic("value_from_int has a value for each total")
}

// Fails for the first rule that has a problem.
pub fn validate<F: Fact, Test, Action>(rules: [Rule<F, Test, Action>]) fails InvalidRule {
  claim succeeds == are_valid(rules)
  claim if fails refusal { refusal.is_first_in(rules) }

  var names = Set<Text>()
  for done, rule in rules {
    invariant are_valid(rules[..done])
    invariant every name: Text {
      names.has(name) == any at in 0..done { rules[at].name == name }
    }

    if not names.add(rule.name) {
      fail InvalidRule { rule: rule.name, problem: :duplicate_name }
    }

    if rule.problem() is some(problem) { fail InvalidRule { rule: rule.name, problem } }
  }
}

fn Rule.problem(self) -> Problem? {
  claim (result is none) == @is_valid()
  claim if result is some(problem) { @has_problem(problem) }

  bound = @patterns.flat_map(pattern => pattern.variables())
  prove every name: Text { bound.has(name) == @binds(name) }

  // A clash comes first, since it can make another variable look unbound or lone.
  if @clashing_total() is some(name) { return :total_name_in_use(name) }
  if arguments_of(@checks).first_where(name => not bound.has(name) and not @has_total(name))
      is some(name) {
    return :unbound_variable(name)
  }

  for absence in @absences {
    if first_unknown(absence.pattern, absence.checks, bound) is some(name) { return @unknown(name) }
    if first_lone(absence.pattern, absence.checks, bound) is some(name) {
      return :lone_variable(name)
    }
  }

  for total in @totals {
    if first_unknown(total.pattern, total.checks, bound) is some(name) { return @unknown(name) }
    if first_lone(total.pattern, total.checks, bound) is some(name) {
      return :lone_variable_in_total(name)
    }

    if not total.has_conversions() { return :no_conversion(total.name) }
  }

  none
}

// The problem with a check inside an absence or a total, which has a name that it can't know.
fn Rule.unknown(self, name: Text) -> Problem {
  if @has_total(name) { :nested_total(name) } else { :unbound_variable(name) }
}

internal fn Rule.has_total(self, name: Text) -> Bool {
  claim result == @names_total(name)

  @totals.any(total => total.name == name)
}

internal fn Rule.tests_total(self, check: Check<Test>) -> Bool {
  claim result == @needs_totals_for(check)

  check.arguments.any(name => @has_total(name))
}

fn Rule.clashing_total(self) -> Text? {
  claim (result is none) == every total in @totals { not @has_clash(total.name) }
  claim if result is some(name) { @names_total(name) and @has_clash(name) }

  for total in @totals {
    name = total.name
    if @totals.count(other => other.name == name) > 1
        or @patterns.any(pattern => pattern.variables().has(name))
        or @absences.any(absence => absence.pattern.variables().has(name))
        or @totals.any(other => other.pattern.variables().has(name)) {
      return name
    }
  }

  none
}

// These two take the pattern and the checks of an absence or a total. `bound` has the variables of
// the rule's patterns.
fn first_unknown<F: Fact, Test>(
  pattern: Pattern<F>,
  checks: [Check<Test>],
  bound: [Text],
) -> Text? {
  claim (result is none) == every check in checks {
    every name in check.arguments { bound.has(name) or pattern.mentions(name) }
  }

  claim if result is some(name) { not bound.has(name) and only_tests(pattern, checks, name) }

  own = pattern.variables()
  for name in arguments_of(checks) {
    if not bound.has(name) and not own.has(name) { return name }
  }

  none
}

fn first_lone<F: Fact, Test>(pattern: Pattern<F>, checks: [Check<Test>], bound: [Text]) -> Text? {
  claim (result is none) == every part in pattern.fields {
    if part.1 is :variable(name) { bound.has(name) or has_use_for(pattern, checks, name) }
  }

  claim if result is some(name) { not bound.has(name) and only_mentions(pattern, checks, name) }

  own = pattern.variables()
  tested = arguments_of(checks)
  for name in own {
    if not bound.has(name) and not tested.has(name) and own.count(other => other == name) == 1 {
      return name
    }
  }

  none
}

// It tries 1 and not 0, which a conversion that's only a placeholder might get right.
fn Total.has_conversions(self) -> Bool {
  claim result == @can_convert()

  one = F.value_from_int(1) else return false
  @measure is :count or F.value_to_int(one) == 1
}

// Lists a variable once for each time that it appears.
internal fn Pattern.variables(self) -> List<Text> {
  claim every name: Text { result.has(name) == @mentions(name) }
  claim every name: Text { result.count(other => other == name) == @mention_count(name) }

  @fields.filter_map(((_, term)) => if term is :variable(name) { name } else { none })
}

internal fn arguments_of<Test>(checks: [Check<Test>]) -> List<Text> {
  claim every name: Text {
    result.has(name) == any check in checks { check.arguments.has(name) }
  }

  checks.flat_map(check => check.arguments)
}

// Whether an engine can be made from these rules.
pub spec fn are_valid<F: Fact, Test, Action>(rules: [Rule<F, Test, Action>]) -> Bool {
  every at, rule in rules {
    rule.is_valid() and every earlier in 0..at { rules[earlier].name != rule.name }
  }
}

pub spec fn Rule.is_valid(self) -> Bool {
  (every check in @checks {
    every name in check.arguments { @binds(name) or @names_total(name) }
  })
    and (every absence in @absences { @can_have(absence.pattern, absence.checks) })
    and every total in @totals {
      @can_have(total.pattern, total.checks) and not @has_clash(total.name) and total.can_convert()
    }
}

// Whether an absence or a total that has this pattern and these checks uses its variables rightly.
spec fn Rule.can_have(self, pattern: Pattern<F>, checks: [Check<Test>]) -> Bool {
  (every check in checks {
    every name in check.arguments { @binds(name) or pattern.mentions(name) }
  })
    and every part in pattern.fields {
      if part.1 is :variable(name) { @binds(name) or has_use_for(pattern, checks, name) }
    }
}

pub spec fn Rule.names_total(self, name: Text) -> Bool {
  any total in @totals { total.name == name }
}

pub spec fn Rule.needs_totals_for(self, check: Check<Test>) -> Bool {
  opaque

  claim if @totals.size == 0 { not result }

  any name in check.arguments { @names_total(name) }
}

pub spec fn have_no_totals<F: Fact, Test, Action>(rules: [Rule<F, Test, Action>]) -> Bool {
  every rule in rules { rule.totals.size == 0 }
}

// Whether a total's name is also another's, or a variable in any pattern.
spec fn Rule.has_clash(self, name: Text) -> Bool {
  @totals.count(total => total.name == name) > 1
    or @binds(name)
    or (any absence in @absences { absence.pattern.mentions(name) })
    or any total in @totals { total.pattern.mentions(name) }
}

spec fn Total.can_convert(self) -> Bool {
  F.value_from_int(1) is some(one) and if @measure is :sum(_) { F.value_to_int(one) == 1 }
}

// Whether this names the first invalid rule, and a problem which that rule has.
pub spec fn InvalidRule.is_first_in<F: Fact, Test, Action>(
  self,
  rules: [Rule<F, Test, Action>],
) -> Bool {
  any at, rule in rules {
    rule.name == @rule
      and are_valid(rules[..at])
      and if @problem is :duplicate_name {
        any earlier in 0..at { rules[earlier].name == rule.name }
      } else {
        rule.has_problem(@problem)
      }
  }
}

spec fn Rule.has_problem(self, problem: Problem) -> Bool {
  match problem {
    :duplicate_name => false
    :unbound_variable(name) => not @binds(name)
      and not @names_total(name)
      and ((any check in @checks { check.arguments.has(name) }) or @only_tests_inside(name))
    :lone_variable(name) => not @binds(name)
      and any absence in @absences { only_mentions(absence.pattern, absence.checks, name) }
    :lone_variable_in_total(name) => not @binds(name)
      and any total in @totals { only_mentions(total.pattern, total.checks, name) }
    :total_name_in_use(name) => @names_total(name) and @has_clash(name)
    :nested_total(name) => @names_total(name) and @only_tests_inside(name)
    :no_conversion(name) => any total in @totals { total.name == name and not total.can_convert() }
  }
}

spec fn Rule.only_tests_inside(self, name: Text) -> Bool {
  (any absence in @absences { only_tests(absence.pattern, absence.checks, name) })
    or any total in @totals { only_tests(total.pattern, total.checks, name) }
}

// Whether a check has this variable, and the pattern doesn't.
spec fn only_tests<F: Fact, Test>(pattern: Pattern<F>, checks: [Check<Test>], name: Text) -> Bool {
  not pattern.mentions(name) and any check in checks { check.arguments.has(name) }
}

spec fn only_mentions<F: Fact, Test>(
  pattern: Pattern<F>,
  checks: [Check<Test>],
  name: Text,
) -> Bool {
  pattern.mentions(name) and not has_use_for(pattern, checks, name)
}

spec fn Rule.binds(self, name: Text) -> Bool {
  any pattern in @patterns { pattern.mentions(name) }
}

spec fn has_use_for<F: Fact, Test>(pattern: Pattern<F>, checks: [Check<Test>], name: Text) -> Bool {
  pattern.mention_count(name) > 1 or any check in checks { check.arguments.has(name) }
}

pub spec fn Pattern.mentions(self, name: Text) -> Bool {
  any part in @fields { part.1 is :variable(other) and other == name }
}

spec fn Pattern.mention_count(self, name: Text) -> Int {
  @fields.count(part => part.1 is :variable(other) and other == name)
}
