// Matches and firings as their user sees them. The engine only keeps which facts matched, and the
// rest is worked out here when it's asked for.
import ./facts { Support }
import ./history { Record }
import ./rules { Absence, Change, Check, Fact, Measure, Pattern, Rule, total_as_value }
import ./search

// `facts` has one fact for each of the rule's patterns, and `variables` has the value of each
// variable that those patterns mention, and of each of the rule's totals.
pub data Match<F: Fact> { rule: Text, facts: List<F>, variables: Map<Text, F.Value> }

pub data Firing<F: Fact, Test> {
  // Counts the firings before this one.
  number: Size,
  rule: Text,
  // One for each of the rule's patterns.
  supports: List<Support<F>>,
  variables: Map<Text, F.Value>,
  // What had to be missing. Each pattern has the match's values in place of its variables. A check
  // still names its arguments, which are in `variables` unless they're the absence's own.
  absences: List<Absence<F, Test>>,
  // One for each of the rule's totals.
  totals: List<Tally<F, Test>> = [],
  // What the action returned, including any change that turned out to make no difference.
  changes: List<Change<F>>,
}

// A total as it was at a firing. Its pattern and its checks are given as an absence's are.
pub data Tally<F: Fact, Test> {
  name: Text,
  value: Int,
  measure: Measure<F.Field>,
  pattern: Pattern<F>,
  checks: List<Check<Test>> = [],
  // The facts that went into it, oldest first.
  supports: List<Support<F>>,
}

// The facts have to match the rule's patterns, and `totals` has a value for each of its totals.
pub fn describe_match<F: Fact, Test, Action>(
  rule: Rule<F, Test, Action>,
  take facts: List<F>,
  totals: [Int],
) -> Match<F> {
  claim result.describes(rule, old facts)

  var found = Match<F> { rule: rule.name, variables: variables_of(rule.patterns, facts), facts }
  bind_totals(edit found.variables, rule, totals)
  found
}

pub fn describe_firing<F: Fact, Test: Key + Copy + Owned, Action>(
  rule: Rule<F, Test, Action>,
  number: Size,
  record: Record<F>,
) -> Firing<F, Test> {
  require record.totals.size == rule.totals.size

  claim result.number == number and result.describes(rule, record)

  var variables = variables_of(rule.patterns, record.supports.map(support => support.fact))
  if not rule.totals.is_empty() { bind_totals(edit variables, rule, record.values()) }
  absences = rule.absences.map(absence => {
    Absence<F, Test> { ..absence, pattern: filled_in(absence.pattern, variables) }
  })

  totals = List.filled_by(rule.totals.size, at => Tally<F, Test> {
    name: rule.totals[at].name,
    value: record.totals[at].value,
    measure: rule.totals[at].measure,
    pattern: filled_in(rule.totals[at].pattern, variables),
    checks: rule.totals[at].checks,
    supports: record.totals[at].supports,
  })

  Firing {
    number,
    rule: rule.name,
    supports: record.supports,
    variables,
    absences,
    totals,
    changes: record.changes,
  }
}

fn variables_of<F: Fact>(patterns: [Pattern<F>], facts: [F]) -> Map<Text, F.Value> {
  claim every name: Text { result.get(name) == search.value_of(name, patterns, facts) }

  var variables = Map<Text, F.Value>()
  for position, pattern in patterns {
    for done, (field, term) in pattern.fields {
      invariant every name: Text {
        variables.has(name)
            == ((any at in 0..position { patterns[at].mentions(name) })
              or any at in 0..done { pattern.fields[at].1 is :variable(other) and other == name })
          and (not variables.has(name)
            or variables.get(name) == search.value_of(name, patterns, facts))
      }

      if term is :variable(name) and not variables.has(name) {
        prove search.first_field(pattern, name) == field

        variables[name] = facts[position].field(field) else panic("the fact matches its pattern")
      }
    }
  }

  variables
}

fn bind_totals<F: Fact, Test, Action>(
  edit variables: Map<Text, F.Value>,
  rule: Rule<F, Test, Action>,
  totals: [Int],
) {
  claim every name: Text {
    rule.names_total(name) or variables.get(name) == (old variables).get(name)
  }

  for at, total in rule.totals { variables[total.name] = total_as_value<F>(totals[at]) }
}

fn filled_in<F: Fact>(take pattern: Pattern<F>, variables: Map<Text, F.Value>) -> Pattern<F> {
  claim is_filled_in(result, old pattern, variables)

  for edit part in pattern.fields {
    if part.1 is :variable(name) and variables.get(name) is some(value) { part.1 = :equals(value) }
  }

  pattern
}

pub spec fn Match.describes<F: Fact, Test, Action>(
  self,
  rule: Rule<F, Test, Action>,
  facts: [F],
) -> Bool {
  @rule == rule.name and @facts == facts and are_variables_of(@variables, rule, facts)
}

pub spec fn Firing.describes<F: Fact, Test: Key, Action>(
  self,
  rule: Rule<F, Test, Action>,
  record: Record<F>,
) -> Bool {
  opaque
  @rule == rule.name
    and @supports == record.supports
    and @changes == record.changes
    and are_variables_of(@variables, rule, record.facts())
    and record.totals.size == rule.totals.size
    and @totals.size == rule.totals.size
    and (every at, tally in @totals {
      record.totals.get(at) is some(recorded)
        and tally.name == rule.totals[at].name
        and tally.value == recorded.value
        and tally.supports == recorded.supports
    })
    and @absences.size == rule.absences.size
    and every at, absence in rule.absences {
      @absences[at].checks == absence.checks
        and is_filled_in(@absences[at].pattern, absence.pattern, @variables)
    }
}

// It says nothing of the totals' values.
spec fn are_variables_of<F: Fact, Test, Action>(
  variables: Map<Text, F.Value>,
  rule: Rule<F, Test, Action>,
  facts: [F],
) -> Bool {
  opaque
  every name: Text {
    rule.names_total(name) or variables.get(name) == search.value_of(name, rule.patterns, facts)
  }
}

spec fn is_filled_in<F: Fact>(
  filled: Pattern<F>,
  pattern: Pattern<F>,
  variables: Map<Text, F.Value>,
) -> Bool {
  filled.kind == pattern.kind
    and filled.fields.size == pattern.fields.size
    and every at, part in pattern.fields {
      if part.1 is :variable(name) and variables.get(name) is some(value) {
        filled.fields[at].0 == part.0 and filled.fields[at].1 == :equals(value)
      } else {
        filled.fields[at] == part
      }
    }
}
