// Matches and firings as their user sees them. The engine only keeps which facts matched, and the
// rest is worked out here when it's asked for.
import ./history { Record, Support }
import ./rules { Absence, Change, Fact, Pattern, Rule }

// `facts` has one fact for each of the rule's patterns, and `variables` has the value of each
// variable that those patterns mention.
pub data Match<F: Fact> { rule: Text, facts: List<F>, variables: Map<Text, F.Value> }

pub data Firing<F: Fact, Test> {
  // Counts the firings before this one.
  number: Size,
  rule: Text,
  // One for each of the rule's patterns.
  supports: List<Support<F>>,
  variables: Map<Text, F.Value>,
  // What had to be missing. Each pattern has the match's values in place of its variables. A check
  // still names its arguments, which are in `variables` unless they're the absence's own.
  absences: List<Absence<F, Test>>,
  // What the action returned, including any change that turned out to make no difference.
  changes: List<Change<F>>,
}

// The facts have to match the rule's patterns.
pub fn describe_match<F: Fact, Test, Action>(
  rule: Rule<F, Test, Action>,
  take facts: List<F>,
) -> Match<F> {
  Match { rule: rule.name, variables: variables_of(rule.patterns, facts), facts }
}

pub fn describe_firing<F: Fact, Test: Copy + Owned, Action>(
  rule: Rule<F, Test, Action>,
  number: Size,
  record: Record<F>,
) -> Firing<F, Test> {
  variables = variables_of(rule.patterns, record.supports.map(support => support.fact))
  absences = rule.absences.map(absence => {
    Absence<F, Test> { ..absence, pattern: filled_in(absence.pattern, variables) }
  })

  Firing {
    number,
    rule: rule.name,
    supports: record.supports,
    variables,
    absences,
    changes: record.changes,
  }
}

fn variables_of<F: Fact>(patterns: [Pattern<F>], facts: [F]) -> Map<Text, F.Value> {
  var variables = Map<Text, F.Value>()
  for position, pattern in patterns {
    for (field, term) in pattern.fields {
      if term is :variable(name) and not variables.has(name) {
        variables[name] = facts[position].field(field) else panic("the fact matches its pattern")
      }
    }
  }

  variables
}

fn filled_in<F: Fact>(take pattern: Pattern<F>, variables: Map<Text, F.Value>) -> Pattern<F> {
  for edit part in pattern.fields {
    if part.1 is :variable(name) and variables.get(name) is some(value) { part.1 = :equals(value) }
  }

  pattern
}
