// Proves that a probe accepts just the facts that fit its pattern and pass its checks.
part of plan

// Whether a fact fits a probe, after the facts in `before` have been matched.
pub spec fn Probe.accepts(
  self,
  before: [F],
  fact: F,
  passes: pure fn(Test, [F.Value]) -> Bool,
) -> Bool {
  @finds(before, fact) and @admits(before, fact, passes)
}

// Whether a fact meets all that the key doesn't cover.
pub spec fn Probe.admits(
  self,
  before: [F],
  fact: F,
  passes: pure fn(Test, [F.Value]) -> Bool,
) -> Bool {
  opaque
  @allows(fact) and every check in @checks { check.holds(before, fact, passes) }
}

// Whether a fact is in the probe's index, under the key that it looks up.
pub spec fn Probe.finds(self, before: [F], fact: F) -> Bool {
  opaque
  fact.kind() == @kind and has_key(fact, @key, before) and if @is_exact { @allows(fact) }
}

pub spec fn Probe.allows(self, fact: F) -> Bool {
  has_fields(fact, @required_fields, @equal_fields)
}

pub spec fn PlacedCheck.holds(
  self,
  before: [F],
  fact: F,
  passes: pure fn(Test, [F.Value]) -> Bool,
) -> Bool {
  search.says_yes(passes, @test, @arguments.map(place => place.value(before, fact)))
}

pub spec fn Place.value(self, before: [F], fact: F) -> F.Value? {
  if @pattern < before.size { before[@pattern].field(@field) } else { fact.field(@field) }
}

pub spec fn Source.value(self, before: [F]) -> F.Value? {
  match self {
    :constant(value) => value
    :place(place) => (try before.get(place.pattern)).field(place.field)
  }
}

spec fn has_key<F: Fact>(fact: F, key: [(F.Field, Source<F>)], before: [F]) -> Bool {
  every part in key {
    fact.field(part.0) is some(value) and part.1.value(before) == value
  }
}

pub spec fn has_fields<F: Fact>(fact: F, required: [F.Field], equal: [(F.Field, F.Field)]) -> Bool {
  (every field in required { fact.field(field) is not none })
    and every pair in equal { fact.field(pair.0) == fact.field(pair.1) }
}

// Whether a probe was made from this pattern and these checks, with the variables at `places`.
spec fn Probe.is_made_from(
  self,
  pattern: Pattern<F>,
  position: Int,
  checks: [Check<Test>],
  places: Map<Text, Place<F>>,
) -> Bool {
  opaque
  @kind == pattern.kind
    and are_sorted_into(pattern.fields, position, places, @key, @required_fields, @equal_fields)
    and @checks.size == checks.size
    and every at, check in checks { @checks[at].is_made_from(check, places) }
}

spec fn PlacedCheck.is_made_from(self, check: Check<Test>, places: Map<Text, Place<F>>) -> Bool {
  @test == check.test
    and @arguments.size == check.arguments.size
    and every at, name in check.arguments { places.get(name) == @arguments[at] }
}

// Each of a pattern's fields is in one of a probe's three lists, and they have nothing else.
spec fn are_sorted_into<F: Fact>(
  fields: [(F.Field, Term<F.Value>)],
  position: Int,
  places: Map<Text, Place<F>>,
  key: [(F.Field, Source<F>)],
  required: [F.Field],
  equal: [(F.Field, F.Field)],
) -> Bool {
  (every part in fields {
    match demand_of(part, position, places) {
      :key(wanted) => key.has(wanted)
      :required(field) => required.has(field)
      :equal(pair) => equal.has(pair)
      :unknown => false
    }
  })
    and (every wanted in key {
      any part in fields { demand_of(part, position, places) == :key(wanted) }
    })
    and (every field in required {
      any part in fields { demand_of(part, position, places) == :required(field) }
    })
    and every pair in equal {
      any part in fields { demand_of(part, position, places) == :equal(pair) }
    }
}

spec type Demand<F: Fact> =
  | key((F.Field, Source<F>))
  | required(F.Field)
  | equal((F.Field, F.Field))
  | unknown

spec fn demand_of<F: Fact>(
  part: (F.Field, Term<F.Value>),
  position: Int,
  places: Map<Text, Place<F>>,
) -> Demand<F> {
  (field, term) = part
  match term {
    :equals(value) => :key((field, :constant(value)))
    :anything => :required(field)
    :variable(name) => {
      place = places.get(name) else return :unknown
      if place.pattern < position { return :key((field, :place(place))) }
      if place.field == field { :required(field) } else { :equal((place.field, field)) }
    }
  }
}

spec fn mention<F: Fact, Test>(pattern: Pattern<F>, checks: [Check<Test>], name: Text) -> Bool {
  pattern.mentions(name) or any check in checks { check.arguments.has(name) }
}

proof fn probe_does_as_told<F: Fact, Test>(
  probe: Probe<F, Test>,
  pattern: Pattern<F>,
  checks: [Check<Test>],
  places: Map<Text, Place<F>>,
  before: [F],
  fact: F,
  patterns: [Pattern<F>],
  facts: [F],
  passes: pure fn(Test, [F.Value]) -> Bool,
) {
  require probe.is_made_from(pattern, before.size, checks, places)
  require every name: Text {
    if mention(pattern, checks, name) {
      places.get(name) is some(place)
        and place.value(before, fact) == search.value_of(name, patterns, facts)
        and (place.pattern < before.size or search.first_field(pattern, name) == place.field)
    }
  }

  claim probe.accepts(before, fact, passes)
    == (search.fits(pattern, fact, patterns, facts)
      and every check in checks { search.holds(check, patterns, facts, passes) })

  prove every at, check in checks {
    probe.checks[at].arguments.map(place => place.value(before, fact))
      == check.arguments.map(name => search.value_of(name, patterns, facts))
  }
}
