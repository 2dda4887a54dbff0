import random
import ../rete { Engine }
import ./generate { long, random_item, random_rules, short }
import ./model { Model }
import ./world { act, passes }

test "the engine agrees with a search from scratch after every change" (seed: u64) {
  compare(seed, short, 16)
}

// A long rule has a match for nearly every choice of facts, so these runs hold fewer.
test "the engine agrees with a search from scratch on rules of up to six patterns" (seed: u64) {
  compare(seed, long, 7)
}

// No fact is added by hand while `most_facts` are held.
fn compare(seed: u64, sizes: [Int], most_facts: Int) {
  var rng = random.new(seed)
  rules = random_rules(edit rng, sizes)
  var engine = Engine.new(rules, passes), model = Model { rules }
  for _ in 0..60 {
    if rng.below(4) == 0 {
      limit = rng.below(4)
      expect engine.run(limit, passes, act) == model.run(limit)
    } else if model.facts.get(rng.below(most_facts)) is some(held) {
      // The more facts there are, the likelier it is that one goes.
      expect engine.retract(held, passes) == model.retract(held)
    } else if rng.below(8) == 0 {
      item = random_item(edit rng)
      expect engine.retract(item, passes) == model.retract(item)
    } else {
      item = random_item(edit rng)
      expect engine.add(item, passes) == model.add(item)
    }

    expected = model.agenda()
    expect engine.agenda() == expected and engine.agenda_size() == expected.size
    expect engine.facts() == model.facts
    for asked in model.facts + [random_item(edit rng)] {
      expect engine.has(asked) == model.facts.has(asked)
      expect engine.origin(asked) == model.origins.get(asked)
      expect engine.explain(asked) == model.explain(asked)
    }
  }

  expect List.filled_by(engine.firing_count(), number => engine.firing(number)) == model.firings
}

test "stopping and resuming gives the same firings as one long run" (seed: u64) {
  var rng = random.new(seed)
  var whole = Engine.new(random_rules(edit rng, short), passes)
  for _ in 0..8 { whole.add(random_item(edit rng), passes) }

  var pieces = copy whole, left = 20
  _ = whole.run(left, passes, act)
  while left > 0 {
    limit = rng.below(min(left, 3) + 1)
    _ = pieces.run(limit, passes, act)
    left -= limit
  }

  expect pieces.firing_count() == whole.firing_count() and pieces.agenda() == whole.agenda()
  for number in 0..whole.firing_count() { expect pieces.firing(number) == whole.firing(number) }
}
