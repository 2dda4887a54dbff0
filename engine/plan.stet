// Compiles rules into the shape of a Rete network, which never changes afterward.
//
// A rule becomes a path of nodes: a join for each pattern, a node for each absence, and one that
// completes the match. Nodes refer to values by where they're found and not by a variable's name,
// so rules that begin alike share their first nodes, whatever they call their variables.
// A rule's totals, and the checks that use them, come after its last node.
part proofs/probes, proofs/routes, proofs/paths

import ./rules {
  Absence, Check, Fact, Measure, Pattern, Rule, Term, Total, are_valid, arguments_of,
  have_no_totals,
}
import ./search

pub type NodeId = Size
pub type IndexId = Size

// A field of the fact that matched a rule's nth pattern. The number after the last pattern that has
// been matched stands for the fact that's being tried.
pub data Place<F: Fact> { pattern: Size, field: F.Field }

pub type Source<F: Fact> = constant(F.Value) | place(Place<F>)

pub data PlacedCheck<F: Fact, Test> { test: Test, arguments: List<Place<F>> }

// The facts of one kind, by the values of `fields`. It leaves out a fact that lacks one of those or
// of `required_fields`, or that has different values in a pair of `equal_fields`.
pub data Index<Field> {
  fields: List<Field>,
  required_fields: List<Field> = [],
  equal_fields: List<(Field, Field)> = [],
  // Only totals' indexes have this, and they also leave out the facts that it does.
  measure: Measure<Field>? = none,
}

// How a partial match finds the facts that fit one more pattern. It looks up `key` in an index,
// which covers the pattern's constants and known variables, and tries the rest on what it finds.
// The index already stands for `kind` and the key's fields, which are kept for the proofs.
pub data Probe<F: Fact, Test> {
  index: IndexId,
  kind: F.Kind,
  key: List<(F.Field, Source<F>)>,
  required_fields: List<F.Field>,
  equal_fields: List<(F.Field, F.Field)>,
  checks: List<PlacedCheck<F, Test>>,
  // Whether its index covers the whole pattern, so that every fact which it finds fits.
  is_exact: Bool,
} where not is_exact or checks.is_empty()

pub data Goal { rule: Size, priority: Int }

pub type Step<F: Fact, Test> = join(Probe<F, Test>) | absent(Probe<F, Test>) | complete(Goal)

pub data Node<F: Fact, Test> {
  step: Step<F, Test>,
  next: List<NodeId> = [],
  above: ProofOnly<Above<F, Test>>,
}

// A node's parent, and the steps that come before its own.
pub spec data Above<F: Fact, Test> { parent: NodeId?, route: List<Step<F, Test>> }

// A rule's totals, each as the probe that finds its facts, and those of its checks that use them.
pub data PlannedTotals<F: Fact, Test> {
  probes: List<Probe<F, Test>>,
  checks: List<TotalCheck<F, Test>>,
}

pub data TotalCheck<F: Fact, Test> { test: Test, arguments: List<Argument<F>> }

// A total is given by its position in the rule.
pub type Argument<F: Fact> = place(Place<F>) | total(Size)

pub type Plan<F: Fact, Test> {
  pub readonly nodes: List<Node<F, Test>> = [],
  pub readonly roots: List<NodeId> = [],
  // For each kind of fact, the ways in which it's looked up.
  pub readonly indexes: Map<F.Kind, Map<Index<F.Field>, IndexId>> = Map(),
  index_count: Size = 0,
  // For each rule that has totals, by its position.
  pub readonly totals: Map<Size, PlannedTotals<F, Test>> = Map(),
  // For each index that totals use.
  pub readonly measures: Map<IndexId, Measure<F.Field>> = Map(),
}
  // The nodes form a forest.
  claim every id in 0..@nodes.size {
    (if @parent(id) is some(above) { above < id }) and @route(id) == @route_below(@parent(id))
  }
  claim @are_children(@roots, none)
  claim every id, node in @nodes { @are_children(node.next, id) }

  // No two indexes have the same id.
  claim every kind: F.Kind {
    every index: Index<F.Field> {
      if @index(kind, index) is some(id) {
        id < @index_count and every other_kind: F.Kind {
          every other_index: Index<F.Field> {
            if @index(other_kind, other_index) == id { other_kind == kind and other_index == index }
          }
        }
      }
    }
  }

// The rules have to be valid. A check with no arguments is settled here, by `passes`.
pub fn compile<F: Fact, Test: Key + Copy + Owned, Action>(
  rules: [Rule<F, Test, Action>],
  passes: pure fn(Test, [F.Value]) -> Bool,
) -> Plan<F, Test> {
  claim result.is_usable() and result.is_for(rules, passes)
  claim if have_no_totals(rules) { result.totals.is_empty() }

  var plan = Plan<F, Test> {}, known = Map<(NodeId?, Step<F, Test>), NodeId>()
  plan.add_totals(rules)
  for position, rule in rules {
    invariant plan.is_usable()
      and plan.is_for(rules[..position], passes)
      and plan.is_mapped_by(known)

    if is_ruled_out(rule, passes) { continue }
    plan.add_rule(rule, position, edit known)
  }

  plan
}

fn is_ruled_out<F: Fact, Test, Action>(
  rule: Rule<F, Test, Action>,
  passes: pure fn(Test, [F.Value]) -> Bool,
) -> Bool {
  claim result == not is_enabled(rule, passes)

  rule.checks.any(check => check.arguments.is_empty() and not passes(check.test, []))
}

fn Plan.add_totals<F: Fact, Test: Key + Copy + Owned, Action>(
  edit self,
  rules: [Rule<F, Test, Action>],
) {
  claim identical(@nodes, old @nodes)
  claim if have_no_totals(rules) { identical(@totals, old @totals) }

  for position, rule in rules {
    if rule.totals.is_empty() { continue }
    places = first_places(rule.patterns)
    var probes = List<Probe<F, Test>>()
    for total in rule.totals {
      probes.push(@probe_for_total(total, rule.patterns.size, places))
    }

    checks = rule.checks.filter(check => rule.tests_total(check)).map(check => TotalCheck<F, Test> {
      test: check.test,
      arguments: check.arguments.map(
        name => match rule.totals.find_where(total => total.name == name) {
          some(at) => Argument<F>.total(at)
          none => :place(places[name])
        }
      ),
    })

    @totals[position] = PlannedTotals { probes, checks }
  }
}

// `places` has the variables of the rule's patterns, of which there are `matched`.
fn Plan.probe_for_total<F: Fact, Test: Copy + Owned>(
  edit self,
  total: Total<F, Test>,
  matched: Size,
  take places: Map<Text, Place<F>>,
) -> Probe<F, Test> {
  bind(edit places, total.pattern, matched)
  probe = @probe(
    total.pattern,
    matched,
    total.checks,
    places,
    is_exact: total.checks.is_empty(),
    measure: total.measure,
  )
  @measures[probe.index] = total.measure
  probe
}

// Adds the nodes that no earlier rule has, and then the one that completes a match.
fn Plan.add_rule<F: Fact, Test: Key + Copy + Owned, Action>(
  edit self,
  rule: Rule<F, Test, Action>,
  position: Size,
  edit known: Map<(NodeId?, Step<F, Test>), NodeId>,
) {
  claim @grew_from(old self) and @nodes.size > (old @nodes).size
  claim every id in (old @nodes).size..@nodes.size {
    @can_look_up(@nodes[id].step) and (@goal(id) is not none) == (id == @nodes.size - 1)
  }

  claim @goal(@nodes.size - 1) == Goal { rule: position, priority: rule.priority }
  claim if (old self).is_mapped_by(old known) {
    @is_mapped_by(known) and are_steps_for(@route(@nodes.size - 1), rule)
  }

  steps = @steps_for(rule)
  var parent: NodeId? = none
  for done, step in steps {
    invariant @grew_from(old self) and every other in steps { @can_look_up(other) }
    invariant every id in (old @nodes).size..@nodes.size {
      @can_look_up(@nodes[id].step) and @goal(id) is none
    }

    invariant if (old self).is_mapped_by(old known) {
      @is_mapped_by(known) and @route_below(parent) == steps[..done]
    }

    parent = known.get_or_insert_by((parent, step), () => @add_node(parent, step))
  }

  _ = @add_node(parent, :complete(Goal { rule: position, priority: rule.priority }))
}

fn Plan.add_node(edit self, parent: NodeId?, take step: Step<F, Test>) -> NodeId {
  claim result == (old @nodes).size and @nodes.size == result + 1 and @grew_from(old self)
  claim @step(result) == old step and @parent(result) == parent
  claim @route(result) == (old self).route_below(parent)

  id = @nodes.size
  spec above = Above { parent, route: @route_below(parent) }
  if parent is some(earlier) { @nodes[earlier].next.push(id) } else { @roots.push(id) }
  @nodes.push(Node { step, above: proof_only(above) })
  id
}

// Patterns are joined in the order given. Each check and absence comes as soon as its variables
// are known, so that it prunes early.
fn Plan.steps_for<F: Fact, Test: Key + Copy + Owned, Action>(
  edit self,
  rule: Rule<F, Test, Action>,
) -> List<Step<F, Test>> {
  claim are_steps_for(result, rule)
  claim @has_indexes_of(old self)
    and every step in result { step is not :complete(_) and @can_look_up(step) }

  places = first_places(rule.patterns)
  var steps = List<Step<F, Test>>()
  for matched in 0..rule.patterns.size + 1 {
    invariant @has_indexes_of(old self)
      and every step in steps { step is not :complete(_) and @can_look_up(step) }
    invariant joins(steps) == min(matched, rule.patterns.size) and come_from(steps, rule)
    invariant every absence in rule.absences {
      if needs(absence, rule.patterns) < matched { cover(steps, rule, absence) }
    }

    for done, absence in rule.absences {
      invariant @has_indexes_of(old self)
        and every step in steps { step is not :complete(_) and @can_look_up(step) }
      invariant joins(steps) == matched and come_from(steps, rule)
      invariant every at, other in rule.absences {
        if needs(other, rule.patterns) < matched + if at < done { 1 } else { 0 } {
          cover(steps, rule, other)
        }
      }

      if patterns_needed(variables_of(absence), places) != matched { continue }
      var own_places = places.filter((_, place) => place.pattern < matched)
      bind(edit own_places, absence.pattern, matched)
      prove are_own_places(own_places, rule.patterns, absence, matched)
      probe = @probe(
        absence.pattern,
        matched,
        absence.checks,
        own_places,
        is_exact: absence.checks.is_empty(),
      )
      prove probe.is_absence_for(rule.patterns, absence, matched)
      proof one_more_step(steps, :absent(probe), rule)
      steps.push(:absent(probe))
    }

    if rule.patterns.get(matched) is some(pattern) {
      ready = rule.checks.filter(
        check => patterns_needed(check.arguments, places) == matched + 1
          and not rule.tests_total(check)
      )
      prove are_ready(ready, rule, matched)
      probe = @probe(pattern, matched, ready, places, is_exact: false)
      prove probe.is_join_for(rule, matched)
      proof one_more_step(steps, :join(probe), rule)
      steps.push(:join(probe))
    }
  }

  steps
}

// A variable's place is where it first appears.
fn first_places<F: Fact>(patterns: [Pattern<F>]) -> Map<Text, Place<F>> {
  claim are_first_places(result, patterns)

  var places = Map<Text, Place<F>>()
  for position, pattern in patterns { bind(edit places, pattern, position) }

  places
}

// Gives a place to each of the pattern's variables that has none.
fn bind<F: Fact>(edit places: Map<Text, Place<F>>, pattern: Pattern<F>, position: Size) {
  claim every name: Text {
    if not (old places).has(name) and search.first_field(pattern, name) is some(field) {
      places.get(name) == Place<F> { pattern: position, field }
    } else {
      places.get(name) == (old places).get(name)
    }
  }

  for done, (field, term) in pattern.fields {
    invariant every name: Text {
      if not (old places).has(name)
          and any at in 0..done { pattern.fields[at].1 is :variable(other) and other == name } {
        search.first_field(pattern, name) is some(first)
          and places.get(name) == Place<F> { pattern: position, field: first }
      } else {
        places.get(name) == (old places).get(name)
      }
    }

    if term is :variable(name) and not places.has(name) {
      places[name] = Place { pattern: position, field }
    }
  }
}

fn variables_of<F: Fact, Test>(absence: Absence<F, Test>) -> List<Text> {
  claim every name: Text {
    result.has(name) == mention(absence.pattern, absence.checks, name)
  }

  absence.pattern.variables() + arguments_of(absence.checks)
}

// An absence's own variables have no place here, and need no pattern.
fn patterns_needed<F: Fact>(variables: [Text], places: Map<Text, Place<F>>) -> Int {
  claim result >= 0 and every name in variables {
    if places.get(name) is some(place) { place.pattern < result }
  }

  claim result == 0 or any name in variables {
    places.get(name) is some(place) and place.pattern == result - 1
  }

  variables.filter_map(name => places.get(name).map(place => place.pattern + 1)).max() else 0
}

fn Plan.probe<F: Fact, Test: Copy + Owned>(
  edit self,
  pattern: Pattern<F>,
  position: Size,
  checks: [Check<Test>],
  places: Map<Text, Place<F>>,
  is_exact: Bool,
  measure: Measure<F.Field>? = none,
) -> Probe<F, Test> {
  claim result.is_made_from(pattern, position, checks, places)
  claim @has_indexes_of(old self)
  claim if measure is none { @index(result.kind, result.wanted_index()) == result.index }

  var key = List<(F.Field, Source<F>)>()
  var required_fields = List<F.Field>(), equal_fields = List<(F.Field, F.Field)>()
  for done, (field, term) in pattern.fields {
    invariant are_sorted_into(
      pattern.fields[..done],
      position,
      places,
      key,
      required_fields,
      equal_fields,
    )

    match term {
      :equals(value) => key.push((field, :constant(value)))
      :anything => required_fields.push(field)
      :variable(name) => {
        place = places[name]
        if place.pattern < position {
          key.push((field, :place(place)))
        } else if place.field == field {
          required_fields.push(field)
        } else {
          equal_fields.push((place.field, field))
        }
      }
    }
  }

  fields = key.map(part => part.0)
  index: Index<F.Field> = if is_exact {
    Index { fields, required_fields, equal_fields, measure }
  } else {
    Index { fields, measure }
  }

  Probe {
    index: @index_for(pattern.kind, index),
    kind: pattern.kind,
    key,
    required_fields,
    equal_fields,
    checks: checks.map(check => PlacedCheck {
      test: check.test,
      arguments: check.arguments.map(name => places[name]),
    }),
    is_exact,
  }
}

fn Plan.index_for(edit self, kind: F.Kind, index: Index<F.Field>) -> IndexId {
  claim @has_indexes_of(old self) and @index(kind, index) == result

  id = @indexes.get_or_insert(kind, Map()).get_or_insert(index, @index_count)
  if id == @index_count { @index_count += 1 }
  id
}
