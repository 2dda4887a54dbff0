import ../rete { Change, Engine, Match, Stop }
import ./generate { Generator, long, short }
import ./model { Model }
import ./world { Action, Item, ItemRule, Refused, Test, act, passes }

// An engine, and a model that has been given the same calls.
type Twins { engine: Engine<Item, Test, Action>, model: Model }

test "the engine agrees with a search from scratch after every change" (seed: u64) {
  compare(seed, 16, (edit generator) => generator.rules(short))
}

// A long rule has a match for nearly every choice of facts, so these runs hold fewer.
test "the engine agrees with a search from scratch on rules of up to six patterns" (seed: u64) {
  compare(seed, 7, (edit generator) => generator.rules(long))
}

test "the engine agrees with counting from scratch after every change" (seed: u64) {
  compare(seed, 12, (edit generator) => generator.rules_with_totals())
}

test "an engine that forgets loses just the firings that explain nothing" (seed: u64) {
  has_totals = each(false, true)
  compare(seed, 8, (edit generator) => generator.chaining_rules(has_totals), forgets: true)
}

// Now and then the engine is copied, and the calls switch between it and its copy, so neither may
// feel what's done to the other.
fn compare(
  seed: u64,
  most_facts: Int,
  make_rules: fn(edit Generator) -> List<ItemRule>,
  forgets: Bool = false,
) {
  var generator = Generator.new(seed)
  rules = make_rules(edit generator)
  var current = Twins { engine: Engine.new(rules, passes), model: Model { rules } }
  var spare = copy current
  for _ in 0..80 {
    match generator.rng.below(16) {
      0 => spare = copy current
      1 => swap(edit current, edit spare)
      2..=5 => current.run(edit generator)
      else => current.change(edit generator, most_facts)
    }

    if forgets and generator.rng.below(4) == 0 { current.forget(edit generator) }
    current.expect_agreement(generator.item())
  }

  spare.expect_agreement(generator.item())
}

// In about a third of the runs, the action fails for any match that has a certain fact.
fn Twins.run(edit self, edit generator: Generator) {
  limit = generator.rng.below(4)
  refused = @model.facts.get(generator.rng.below(3 * @model.facts.size + 1)).map(item => copy item)
  expect outcome(() => @engine.run(limit, passes, (tag, found) => act_unless(refused, tag, found)))
    == outcome(() => @model.run(limit, (tag, found) => act_unless(refused, tag, found)))
}

fn act_unless(refused: Item?, action: Action, found: Match<Item>) -> List<Change<Item>> {
  if refused is some(item) and found.facts.has(item) { fail Refused { found } }
  act(action, found)
}

type Outcome = stopped(Stop) | failed(Refused)

fn outcome(run: fn() -> Stop fails Refused) -> Outcome {
  :stopped(run() catch refusal { return :failed(refusal) })
}

// No fact is added by hand while `most_facts` are held.
fn Twins.change(edit self, edit generator: Generator, most_facts: Int) {
  item = generator.item()
  if @model.facts.get(generator.rng.below(most_facts)) is some(held) {
    // The more facts there are, the likelier it is that one goes.
    expect @engine.retract(held, passes) == @model.retract(held)
  } else if generator.rng.below(8) == 0 {
    expect @engine.retract(item, passes) == @model.retract(item)
  } else {
    expect @engine.add(item, passes) == @model.add(item)
  }
}

// Half of the numbers are near the count, and the rest may be lower than an earlier one.
fn Twins.forget(edit self, edit generator: Generator) {
  count = @model.firings.size
  number = count + 1 - generator.rng.below(if generator.rng.below(2) == 0 { 4 } else { count + 3 })
  expect @engine.forget_before(number) == @model.forget_before(number)
}

// It asks about every fact that's held, and about one other.
fn Twins.expect_agreement(self, other: Item) {
  expected = @model.agenda()
  expect @engine.agenda() == expected and @engine.agenda_size() == expected.size
  expect @engine.facts() == @model.facts
  for asked in @model.facts + [other] {
    expect @engine.has(asked) == @model.facts.has(asked)
    expect @engine.origin(asked) == @model.origins.get(asked)
    expect @engine.explain(asked) == @model.explain(asked)
  }

  expect @engine.firing_count() == @model.firings.size
  for number in -1..=@model.firings.size {
    expect @engine.has_firing(number) == @model.has_firing(number)
    if @model.has_firing(number) {
      expect @engine.firing(number) == @model.firings[number]
      expect @engine.trace(number) == @model.trace([:concluded(number)])
    }
  }
}

test "stopping and resuming gives the same firings as one long run" (seed: u64) {
  var generator = Generator.new(seed)
  rules = if each(false, true) { generator.rules_with_totals() } else { generator.rules(short) }
  var whole = Engine.new(rules, passes)
  for _ in 0..8 { whole.add(generator.item(), passes) }

  var pieces = copy whole, left = 20
  _ = whole.run(left, passes, act)
  while left > 0 {
    limit = generator.rng.below(min(left, 3) + 1)
    _ = pieces.run(limit, passes, act)
    left -= limit
  }

  expect pieces.firing_count() == whole.firing_count() and pieces.agenda() == whole.agenda()
  for number in 0..whole.firing_count() { expect pieces.firing(number) == whole.firing(number) }
}
