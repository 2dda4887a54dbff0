// Proves that facts get to the end of a rule's steps exactly when they match the rule.
part of plan

// Whether these facts get through all of the steps, with one fact for each join.
pub spec fn get_through<F: Fact, Test>(
  steps: [Step<F, Test>],
  facts: [F],
  held: SpecSet<F>,
  passes: pure fn(Test, [F.Value]) -> Bool,
) -> Bool {
  opaque
  facts.size == joins(steps)
    and every at, step in steps { step.lets_through(joins(steps[..at]), facts, held, passes) }
}

// `position` counts the joins before this step.
pub spec fn Step.lets_through(
  self,
  position: Int,
  facts: [F],
  held: SpecSet<F>,
  passes: pure fn(Test, [F.Value]) -> Bool,
) -> Bool {
  match self {
    :join(probe) => 0 <= position < facts.size
      and held.has(facts[position])
      and probe.accepts(facts[..position], facts[position], passes)
    :absent(probe) => 0 <= position <= facts.size and every other: F {
      not (held.has(other) and probe.accepts(facts[..position], other, passes))
    }
    :complete(_) => false
  }
}

pub spec fn joins<F: Fact, Test>(steps: [Step<F, Test>]) -> Int {
  steps.count(step => step is :join(_))
}

// Whether these are the steps for a rule: a join for each pattern, and a step for each absence.
pub spec fn are_steps_for<F: Fact, Test: Key, Action>(
  steps: [Step<F, Test>],
  rule: Rule<F, Test, Action>,
) -> Bool {
  opaque
  joins(steps) == rule.patterns.size
    and come_from(steps, rule)
    and every absence in rule.absences { cover(steps, rule, absence) }
}

spec fn come_from<F: Fact, Test: Key, Action>(
  steps: [Step<F, Test>],
  rule: Rule<F, Test, Action>,
) -> Bool {
  every at, step in steps { step.comes_from(rule, joins(steps[..at])) }
}

spec fn Step.comes_from<F: Fact, Test: Key, Action>(
  self,
  rule: Rule<F, Test, Action>,
  position: Int,
) -> Bool {
  match self {
    :join(probe) => probe.is_join_for(rule, position)
    :absent(probe) => any absence in rule.absences {
      probe.is_absence_for(rule.patterns, absence, position)
    }
    :complete(_) => false
  }
}

spec fn cover<F: Fact, Test: Key, Action>(
  steps: [Step<F, Test>],
  rule: Rule<F, Test, Action>,
  absence: Absence<F, Test>,
) -> Bool {
  opaque
  any at, step in steps {
    step is :absent(probe) and probe.is_absence_for(rule.patterns, absence, joins(steps[..at]))
  }
}

spec fn Probe.is_join_for<F: Fact, Test: Key, Action>(
  self,
  rule: Rule<F, Test, Action>,
  position: Int,
) -> Bool {
  opaque
  0 <= position < rule.patterns.size and any places: Map<Text, Place<F>> {
    any checks: List<Check<Test>> {
      are_first_places(places, rule.patterns)
        and are_ready(checks, rule, position)
        and @is_made_from(rule.patterns[position], position, checks, places)
    }
  }
}

// Whether these are the rule's checks that use no total, and whose last variable gets its value
// from this pattern.
spec fn are_ready<F: Fact, Test: Key, Action>(
  checks: [Check<Test>],
  rule: Rule<F, Test, Action>,
  position: Int,
) -> Bool {
  opaque
  every check: Check<Test> {
    checks.has(check)
      == (rule.checks.has(check)
        and needed(check.arguments, rule.patterns) == position + 1
        and not rule.needs_totals_for(check))
  }
}

spec fn Probe.is_absence_for(
  self,
  patterns: [Pattern<F>],
  absence: Absence<F, Test>,
  position: Int,
) -> Bool {
  opaque
  0 <= position <= patterns.size and any places: Map<Text, Place<F>> {
    are_own_places(places, patterns, absence, position)
      and @is_made_from(absence.pattern, position, absence.checks, places)
  }
}

spec fn are_own_places<F: Fact, Test>(
  places: Map<Text, Place<F>>,
  patterns: [Pattern<F>],
  absence: Absence<F, Test>,
  position: Int,
) -> Bool {
  opaque
  every name: Text {
    if mention(absence.pattern, absence.checks, name) and places.get(name) is some(place) {
      if place.pattern < position {
        is_first_place(place, name, patterns)
      } else {
        first_pattern(name, patterns) is none
          and search.first_field(absence.pattern, name) == place.field
      }
    }
  }
}

spec fn are_first_places<F: Fact>(places: Map<Text, Place<F>>, patterns: [Pattern<F>]) -> Bool {
  every name: Text {
    if places.get(name) is some(place) {
      is_first_place(place, name, patterns)
    } else {
      first_pattern(name, patterns) is none
    }
  }
}

spec fn is_first_place<F: Fact>(place: Place<F>, name: Text, patterns: [Pattern<F>]) -> Bool {
  first_pattern(name, patterns) == place.pattern
    and search.first_field(patterns[place.pattern], name) == place.field
}

spec fn first_pattern<F: Fact>(name: Text, patterns: [Pattern<F>]) -> Int? {
  opaque

  claim if result is some(at) { 0 <= at < patterns.size and patterns[at].mentions(name) }
  claim every at, pattern in patterns {
    if pattern.mentions(name) { result is some(first) and first <= at }
  }

  patterns.find_where(pattern => pattern.mentions(name))
}

// How many patterns it takes to give a value to each of these variables that any of them mentions.
spec fn needed<F: Fact>(names: [Text], patterns: [Pattern<F>]) -> Int {
  opaque

  claim 0 <= result <= patterns.size
  claim every name in names {
    if first_pattern(name, patterns) is some(at) { at < result }
  }

  claim result == 0 or any name in names { first_pattern(name, patterns) == result - 1 }

  last = names.last() else return 0
  max(needed(names[..names.size - 1], patterns), (first_pattern(last, patterns) else -1) + 1)
}

spec fn needs<F: Fact, Test>(absence: Absence<F, Test>, patterns: [Pattern<F>]) -> Int {
  opaque

  claim 0 <= result <= patterns.size
  claim every name: Text {
    if mention(absence.pattern, absence.checks, name)
        and first_pattern(name, patterns) is some(at) {
      at < result
    }
  }

  claim result == 0 or any name: Text {
    mention(absence.pattern, absence.checks, name) and first_pattern(name, patterns) == result - 1
  }

  own = absence.pattern.fields.filter_map(part => if part.1 is :variable(name) {
    name
  } else {
    none
  })

  needed(own + absence.checks.flat_map(check => check.arguments), patterns)
}

proof fn one_more_step<F: Fact, Test: Key, Action>(
  steps: [Step<F, Test>],
  step: Step<F, Test>,
  rule: Rule<F, Test, Action>,
) {
  require come_from(steps, rule), step.comes_from(rule, joins(steps))
  claim come_from(steps + [step], rule)
  claim every absence in rule.absences {
    if cover(steps, rule, absence)
        or (step is :absent(probe) and probe.is_absence_for(rule.patterns, absence, joins(steps))) {
      cover(steps + [step], rule, absence)
    }
  }
}

// Whether the rule's checks that have no arguments pass.
pub spec fn is_enabled<F: Fact, Test, Action>(
  rule: Rule<F, Test, Action>,
  passes: pure fn(Test, [F.Value]) -> Bool,
) -> Bool {
  every check in rule.checks {
    check.arguments.size > 0 or search.says_yes(passes, check.test, [])
  }
}

pub proof fn steps_find_matches<F: Fact, Test: Key, Action>(
  steps: [Step<F, Test>],
  rule: Rule<F, Test, Action>,
  facts: [F],
  held: SpecSet<F>,
  passes: pure fn(Test, [F.Value]) -> Bool,
) {
  require rule.totals.size == 0,
    rule.is_valid(),
    are_steps_for(steps, rule),
    is_enabled(rule, passes)
  claim get_through(steps, facts, held, passes) == search.is_match(rule, facts, held, passes)

  if facts.size != rule.patterns.size { return }
  if search.is_match(rule, facts, held, passes) {
    prove every at, step in steps {
      step.lets_through(joins(steps[..at]), facts, held, passes)
    } by {
      step_lets_match_through(step, joins(steps[..at]), rule, facts, held, passes)
    }
  }

  if get_through(steps, facts, held, passes) {
    prove every position in 0..facts.size {
      held.has(facts[position]) and passes_join(rule, position, facts, passes)
    } by {
      at = join_at(steps, position)
      if steps[at] is :join(probe) { join_does_as_told(probe, rule, position, facts, passes) }
    }

    prove every check in rule.checks { search.holds(check, rule.patterns, facts, passes) } by {
      if check.arguments.size > 0 {
        prove passes_join(rule, needed(check.arguments, rule.patterns) - 1, facts, passes)
      }
    }

    prove every absence in rule.absences {
      every other: F {
        not (held.has(other) and search.blocks(absence, other, rule.patterns, facts, passes))
      }
    } by {
      prove every at, step in steps {
        if step is :absent(probe)
            and probe.is_absence_for(rule.patterns, absence, joins(steps[..at])) {
          not (held.has(other) and search.blocks(absence, other, rule.patterns, facts, passes))
        }
      } by {
        if step is :absent(probe) {
          absence_does_as_told(probe, rule.patterns, absence, joins(steps[..at]), facts, passes)
        }
      }
    }
  }
}

// Where the join for a pattern is.
spec fn join_at<F: Fact, Test>(steps: [Step<F, Test>], position: Int) -> Int {
  opaque

  claim if 0 <= position < joins(steps) {
    0 <= result < steps.size and steps[result] is :join(_) and joins(steps[..result]) == position
  }

  if steps.size == 0 { return 0 }
  rest = steps[..steps.size - 1]
  if position < joins(rest) { join_at(rest, position) } else { rest.size }
}

spec fn passes_join<F: Fact, Test, Action>(
  rule: Rule<F, Test, Action>,
  position: Int,
  facts: [F],
  passes: pure fn(Test, [F.Value]) -> Bool,
) -> Bool {
  0 <= position < facts.size
    and facts.size == rule.patterns.size
    and search.fits(rule.patterns[position], facts[position], rule.patterns, facts)
    and every check in rule.checks {
      if needed(check.arguments, rule.patterns) == position + 1
          and not rule.needs_totals_for(check) {
        search.holds(check, rule.patterns, facts, passes)
      }
    }
}

proof fn step_lets_match_through<F: Fact, Test: Key, Action>(
  step: Step<F, Test>,
  position: Int,
  rule: Rule<F, Test, Action>,
  facts: [F],
  held: SpecSet<F>,
  passes: pure fn(Test, [F.Value]) -> Bool,
) {
  require step.comes_from(rule, position), search.is_match(rule, facts, held, passes)
  claim step.lets_through(position, facts, held, passes)

  if step is :join(probe) { join_does_as_told(probe, rule, position, facts, passes) }
  if step is :absent(probe) {
    if rule.absences.first_where(absence => probe.is_absence_for(rule.patterns, absence, position))
        is some(absence) {
      absence_does_as_told(probe, rule.patterns, absence, position, facts, passes)
    }
  }
}

proof fn join_does_as_told<F: Fact, Test: Key, Action>(
  probe: Probe<F, Test>,
  rule: Rule<F, Test, Action>,
  position: Int,
  facts: [F],
  passes: pure fn(Test, [F.Value]) -> Bool,
) {
  require probe.is_join_for(rule, position), facts.size == rule.patterns.size
  claim 0 <= position < facts.size
    and probe.accepts(facts[..position], facts[position], passes)
      == passes_join(rule, position, facts, passes)

  pattern = rule.patterns[position]
  prove every places: Map<Text, Place<F>> {
    every checks: List<Check<Test>> {
      if are_first_places(places, rule.patterns)
          and are_ready(checks, rule, position)
          and probe.is_made_from(pattern, position, checks, places) {
        probe.accepts(facts[..position], facts[position], passes)
          == passes_join(rule, position, facts, passes)
      }
    }
  } by {
    probe_does_as_told(
      probe,
      pattern,
      checks,
      places,
      facts[..position],
      facts[position],
      rule.patterns,
      facts,
      passes,
    )
  }
}

proof fn absence_does_as_told<F: Fact, Test>(
  probe: Probe<F, Test>,
  patterns: [Pattern<F>],
  absence: Absence<F, Test>,
  position: Int,
  facts: [F],
  passes: pure fn(Test, [F.Value]) -> Bool,
) {
  require probe.is_absence_for(patterns, absence, position), facts.size == patterns.size
  claim 0 <= position <= facts.size and every other: F {
    probe.accepts(facts[..position], other, passes)
      == search.blocks(absence, other, patterns, facts, passes)
  }

  longer = patterns + [absence.pattern]
  prove every places: Map<Text, Place<F>> {
    every other: F {
      if are_own_places(places, patterns, absence, position)
          and probe.is_made_from(absence.pattern, position, absence.checks, places) {
        probe.accepts(facts[..position], other, passes)
          == search.blocks(absence, other, patterns, facts, passes)
      }
    }
  } by {
    probe_does_as_told(
      probe,
      absence.pattern,
      absence.checks,
      places,
      facts[..position],
      other,
      longer,
      facts + [other],
      passes,
    )
  }
}

pub proof fn no_steps<F: Fact, Test>(
  steps: [Step<F, Test>],
  facts: [F],
  held: SpecSet<F>,
  passes: pure fn(Test, [F.Value]) -> Bool,
) {
  require steps.size == 0
  claim get_through(steps, facts, held, passes) == (facts.size == 0)
}

pub proof fn one_step_further<F: Fact, Test>(
  steps: [Step<F, Test>],
  step: Step<F, Test>,
  facts: [F],
  held: SpecSet<F>,
  passes: pure fn(Test, [F.Value]) -> Bool,
) {
  claim get_through(steps + [step], facts, held, passes) == match step {
    :join(probe) => facts.last() is some(last)
      and held.has(last)
      and get_through(steps, facts[..facts.size - 1], held, passes)
      and probe.accepts(facts[..facts.size - 1], last, passes)
    :absent(probe) => get_through(steps, facts, held, passes) and every other: F {
      not (held.has(other) and probe.accepts(facts, other, passes))
    }
    :complete(_) => false
  }

  unfold get_through(steps + [step], facts, held, passes)
  prove every at in 0..=steps.size { (steps + [step])[..at] == steps[..at] }
  prove facts[..facts.size] == facts
  if step is :join(_) and facts.size == joins(steps) + 1 {
    fewer = facts[..facts.size - 1]
    unfold get_through(steps, fewer, held, passes)
    prove every at, earlier in steps {
      earlier.lets_through(joins(steps[..at]), facts, held, passes)
        == earlier.lets_through(joins(steps[..at]), fewer, held, passes)
    } by {
      prove steps == steps[..at] + [earlier] + steps[at + 1..]
      prove joins(steps[..at]) + joins([earlier]) <= joins(steps)
      prove facts[..joins(steps[..at])] == fewer[..joins(steps[..at])]
    }
  }
}
