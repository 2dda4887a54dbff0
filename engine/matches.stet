// A match as its user sees it. The network only keeps which facts matched, and the rest is worked
// out here when it's asked for.
import ./rules { Fact, Rule }

// `facts` has one fact for each of the rule's patterns, and `variables` has the value of each
// variable that those patterns mention.
pub data Match<F: Fact> { rule: Text, facts: List<F>, variables: Map<Text, F.Value> }

// The facts have to match the rule's patterns.
pub fn describe<F: Fact, Test, Action>(
  rule: Rule<F, Test, Action>,
  take facts: List<F>,
) -> Match<F> {
  var variables = Map<Text, F.Value>()
  for position, pattern in rule.patterns {
    for (field, term) in pattern.fields {
      if term is :variable(name) and not variables.has(name) {
        variables[name] = facts[position].field(field) else panic("the fact matches its pattern")
      }
    }
  }

  Match { rule: rule.name, facts, variables }
}
