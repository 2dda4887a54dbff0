// The terms in which a whole plan is proved to stand for its rules.
part of plan

// Whether each enabled rule ends at one node, by way of its own steps, and nothing else ends.
pub spec fn Plan.is_for<F: Fact, Test: Key, Action>(
  self,
  rules: [Rule<F, Test, Action>],
  passes: pure fn(Test, [F.Value]) -> Bool,
) -> Bool {
  opaque
  (every id in 0..@nodes.size {
    if @goal(id) is some(goal) {
      goal.rule < rules.size
        and goal.priority == rules[goal.rule].priority
        and is_enabled(rules[goal.rule], passes)
        and are_steps_for(@route(id), rules[goal.rule])
    }
  })
    and every position, rule in rules {
      if is_enabled(rule, passes) {
        any id in 0..@nodes.size { @goal(id)?.rule == position }
      }
    }
}

// Whether these facts get through to the end of the rule at this position.
pub spec fn Plan.completes(
  self,
  rule: Int,
  facts: [F],
  held: SpecSet<F>,
  passes: pure fn(Test, [F.Value]) -> Bool,
) -> Bool {
  any id in 0..@nodes.size {
    @goal(id)?.rule == rule and get_through(@route(id), facts, held, passes)
  }
}

// What the network relies on, whatever the rules are.
pub spec fn Plan.is_usable(self) -> Bool {
  opaque
  (every node in @nodes { @can_look_up(node.step) }) and every id in 0..@nodes.size {
    every other in 0..@nodes.size {
      if @goal(id) is some(goal) and @goal(other)?.rule == goal.rule { id == other }
    }
  }
}

pub spec fn Plan.can_look_up(self, step: Step<F, Test>) -> Bool {
  if step.probe() is some(probe) { @index(probe.kind, probe.wanted_index()) == probe.index }
}

pub spec fn Plan.index(self, kind: F.Kind, index: Index<F.Field>) -> IndexId? {
  (try @indexes.get(kind)).get(index)
}

pub spec fn Probe.fields(self) -> List<F.Field> { @key.map(part => part.0) }

pub spec fn Probe.wanted_index(self) -> Index<F.Field> {
  if not @is_exact { return Index { fields: @fields() } }
  Index { fields: @fields(), required_fields: @required_fields, equal_fields: @equal_fields }
}

pub spec fn Step.probe(self) -> Probe<F, Test>? {
  match self {
    :join(probe) | :absent(probe) => probe
    :complete(_) => none
  }
}

pub spec fn Plan.step(self, id: Int) -> Step<F, Test>? { @nodes.get(id)?.step }

pub spec fn Plan.goal(self, id: Int) -> Goal? {
  if @step(id) is some(:complete(goal)) { goal } else { none }
}

pub spec fn Plan.parent(self, id: Int) -> NodeId? { (try @nodes.get(id)).above.parent }

// The steps that come before a node's own.
pub spec fn Plan.route(self, id: Int) -> [Step<F, Test>] {
  if @nodes.get(id) is some(node) { node.above.route } else { [] }
}

pub spec fn Plan.route_below(self, parent: NodeId?) -> [Step<F, Test>] {
  if parent is some(id) and @step(id) is some(step) { @route(id) + [step] } else { [] }
}

// Whether `ids` has just the nodes that have this parent, once each.
pub spec fn Plan.are_children(self, ids: [NodeId], parent: NodeId?) -> Bool {
  (every at, id in ids {
    id < @nodes.size and @parent(id) == parent and every earlier in 0..at { ids[earlier] < id }
  })
    and every id in 0..@nodes.size {
      if @parent(id) == parent { ids.has(id) }
    }
}

// Whether every node and index of `before` is still here.
spec fn Plan.grew_from(self, before: Plan<F, Test>) -> Bool {
  @nodes.size >= before.nodes.size
    and (every id in 0..before.nodes.size {
      @step(id) == before.step(id)
        and @parent(id) == before.parent(id)
        and @route(id) == before.route(id)
    })
    and @has_indexes_of(before)
}

spec fn Plan.has_indexes_of(self, before: Plan<F, Test>) -> Bool {
  every kind: F.Kind {
    every index: Index<F.Field> {
      if before.index(kind, index) is some(id) { @index(kind, index) == id }
    }
  }
}

// Whether `known` finds each node by its parent and its step.
spec fn Plan.is_mapped_by<F: Fact, Test: Key>(
  self,
  known: Map<(NodeId?, Step<F, Test>), NodeId>,
) -> Bool {
  every key: (NodeId?, Step<F, Test>) {
    if known.get(key) is some(id) { @parent(id) == key.0 and @step(id) == key.1 }
  }
}

pub proof fn plan_finds_matches<F: Fact, Test: Key, Action>(
  plan: Plan<F, Test>,
  rules: [Rule<F, Test, Action>],
  rule: Size,
  facts: [F],
  held: SpecSet<F>,
  passes: pure fn(Test, [F.Value]) -> Bool,
) {
  require are_valid(rules), have_no_totals(rules), plan.is_for(rules, passes)
  claim plan.completes(rule, facts, held, passes)
    == (rule < rules.size and search.is_match(rules[rule], facts, held, passes))

  if rule >= rules.size { return }
  if is_enabled(rules[rule], passes) {
    prove every id in 0..plan.nodes.size {
      if plan.goal(id)?.rule == rule {
        get_through(plan.route(id), facts, held, passes)
          == search.is_match(rules[rule], facts, held, passes)
      }
    } by {
      steps_find_matches(plan.route(id), rules[rule], facts, held, passes)
    }
  }
}
