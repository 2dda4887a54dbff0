// A plain engine, written from the spec. It searches from scratch after every change, and shares no
// code with the real one.
import ../rete {
  Absence, Change, Check, Firing, Match, Origin, Pattern, Stop, Support, Tally, Term, Total,
}
import ./world { Action, Item, ItemRule, Test, Value, passes }

type Variables = Map<Text, Value>

// The facts are oldest first.
pub data Model {
  rules: List<ItemRule>,
  facts: List<Item> = [],
  fired: Set<(Text, List<Item>)> = Set(),
  origins: Map<Item, Origin> = Map(),
  // This has every firing, even one that's forgotten.
  firings: List<Firing<Item, Test>> = [],
  forgotten: Set<Int> = Set(),
}

pub fn Model.add(edit self, item: Item, origin: Origin = :given) -> Bool {
  if @facts.has(item) { return false }
  @facts.push(item)
  @origins[item] = origin
  @forget_lapsed()
  true
}

pub fn Model.retract(edit self, item: Item) -> Bool {
  _ = @facts.remove(@facts.find(item) else return false)
  @origins.swap_remove(item)
  @forget_lapsed()
  true
}

fn Model.forget_lapsed(edit self) {
  @fired = @fired.intersection(Set.of(@matches().map(found => (found.rule, found.facts))))
}

pub fn Model.agenda(self) -> List<Match<Item>> {
  @matches().filter(found => not @fired.has((found.rule, found.facts)))
}

// If `act` fails, its match is still waiting.
pub fn Model.run<E>(
  edit self,
  limit: Int,
  act: fn(Action, Match<Item>) -> List<Change<Item>> fails E,
) -> Stop fails E {
  for _ in 0..limit {
    agenda = @agenda()
    found = agenda.first() else break
    rule = @rules.first_where(each => each.name == found.rule) else panic("a match has a rule")
    changes = act(rule.action, found)
    @fired.add((found.rule, found.facts))
    number = @firings.size
    @firings.push(Firing {
      number,
      rule: rule.name,
      supports: found.facts.map(fact => Support { fact, origin: @origins[fact] }),
      variables: found.variables,
      absences: rule.absences.map(absence => Absence<Item, Test> {
        pattern: with_values(absence.pattern, found.variables),
        checks: absence.checks,
      }),
      totals: rule.totals.map(total => @tally(total, found.variables)),
      changes,
    })

    for change in changes {
      match change {
        :add(item) => _ = @add(item, :concluded(number))
        :retract(item) => _ = @retract(item)
      }
    }
  }

  if @agenda().is_empty() { :finished } else { :limit_reached }
}

pub fn Model.has_firing(self, number: Int) -> Bool {
  0 <= number < @firings.size and not @forgotten.has(number)
}

// Spares whatever explains a held fact, or a firing on record from `end` on.
pub fn Model.forget_before(edit self, end: Int) -> Int {
  later = @firings.filter(firing => firing.number >= end and @has_firing(firing.number))
  needed = @trace(@origins.values() + later.map(firing => Origin.concluded(firing.number)))
  before = @forgotten.size
  for firing in @firings {
    if firing.number < end and not needed.has(firing) { @forgotten.add(firing.number) }
  }

  @forgotten.size - before
}

pub fn Model.explain(self, item: Item) -> List<Firing<Item, Test>>? {
  @trace([try @origins.get(item)])
}

// Goes back through all the firings, and keeps each one that a kept one relied on.
pub fn Model.trace(self, origins: [Origin]) -> List<Firing<Item, Test>> {
  var wanted = Set.of(origins), steps = List<Firing<Item, Test>>()
  for firing in reverse @firings {
    if not wanted.has(:concluded(firing.number)) { continue }
    steps.insert(0, firing)
    for support in firing.supports + firing.totals.flat_map(total => total.supports) {
      wanted.add(support.origin)
    }
  }

  steps
}

fn with_values(pattern: Pattern<Item>, variables: Variables) -> Pattern<Item> {
  fields = pattern.fields.map(((field, term)) => match term {
    :variable(name) if variables.has(name) => (field, Term.equals(variables[name]))
    else => (field, term)
  })

  Pattern { kind: pattern.kind, fields }
}

fn Model.tally(self, total: Total<Item, Test>, known: Variables) -> Tally<Item, Test> {
  var value = 0, supports = List<Support<Item>>()
  for item in @facts {
    variables = unify(total.pattern, item, known) else continue
    if not all_pass(total.checks, variables) { continue }
    if total.measure is :sum(field) {
      some(:number(number)) = item.field(field) else continue
      value += number
    } else {
      value += 1
    }

    supports.push(Support { fact: item, origin: @origins[item] })
  }

  pattern = with_values(total.pattern, known)
  Tally { name: total.name, value, measure: total.measure, pattern, checks: total.checks, supports }
}

// The search goes through the facts oldest first, and the sort is stable, which settles ties.
fn Model.matches(self) -> List<Match<Item>> {
  var rules = copy @rules
  rules.sort_with((left, right) => left.priority > right.priority)
  rules.flat_map(rule => @matches_of(rule))
}

fn Model.matches_of(self, rule: ItemRule) -> List<Match<Item>> {
  var found: List<Match<Item>> = [Match { rule: rule.name, facts: [], variables: Map() }]
  for pattern in rule.patterns {
    found = found.flat_map(partial => @facts.filter_map(item => {
      variables = try unify(pattern, item, partial.variables)
      Match<Item> { rule: rule.name, facts: partial.facts + [item], variables }
    }))
  }

  for edit each in found {
    for total in rule.totals {
      each.variables[total.name] = :number(@tally(total, each.variables).value)
    }
  }

  found.filter(each => {
    all_pass(rule.checks, each.variables)
      and rule.absences.all(absence => @lacks(absence, each.variables))
  })
}

fn Model.lacks(self, absence: Absence<Item, Test>, known: Variables) -> Bool {
  not @facts.any(item => {
    unify(absence.pattern, item, known) is some(variables) and all_pass(absence.checks, variables)
  })
}

fn unify(pattern: Pattern<Item>, item: Item, known: Variables) -> Variables? {
  if item.kind != pattern.kind { return none }
  var variables = known
  for (field, term) in pattern.fields {
    value = try item.field(field)
    wanted = match term {
      :equals(constant) => constant
      :variable(name) => variables.get_or_insert(name, value)
      :anything => value
    }

    if value != wanted { return none }
  }

  variables
}

fn all_pass(checks: [Check<Test>], variables: Variables) -> Bool {
  checks.all(check => passes(check.test, check.arguments.map(name => variables[name])))
}
