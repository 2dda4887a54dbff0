import random
import ../rete { Engine }
import ./generate { random_item, random_rules }
import ./model { Model }
import ./world { act, passes }

test "the engine agrees with a search from scratch after every change" (seed: u64) {
  var rng = random.new(seed)
  rules = random_rules(edit rng)
  var engine = Engine.new(rules, passes), model = Model { rules }
  for _ in 0..60 {
    if rng.below(4) == 0 {
      limit = rng.below(4)
      expect engine.run(limit, passes, act) == model.run(limit)
    } else if model.facts.get(rng.below(16)) is some(held) {
      // The more facts there are, the likelier it is that one goes.
      expect engine.retract(held, passes) == model.retract(held)
    } else if rng.below(8) == 0 {
      item = random_item(edit rng)
      expect engine.retract(item, passes) == model.retract(item)
    } else {
      item = random_item(edit rng)
      expect engine.add(item, passes) == model.add(item)
    }

    expected = model.agenda()
    expect engine.agenda() == expected and engine.agenda_size() == expected.size
    expect engine.facts() == model.facts
    asked = random_item(edit rng)
    expect engine.origin(asked) == model.origins.get(asked)
    expect engine.explain(asked) == model.explain(asked)
  }

  expect List.filled_by(engine.firing_count(), number => engine.firing(number)) == model.firings
}

test "stopping and resuming gives the same firings as one long run" (seed: u64) {
  var rng = random.new(seed)
  var whole = Engine.new(random_rules(edit rng), passes)
  for _ in 0..8 { whole.add(random_item(edit rng), passes) }

  var pieces = copy whole, left = 20
  _ = whole.run(left, passes, act)
  while left > 0 {
    limit = rng.below(min(left, 3) + 1)
    _ = pieces.run(limit, passes, act)
    left -= limit
  }

  expect pieces.firing_count() == whole.firing_count() and pieces.agenda() == whole.agenda()
  for number in 0..whole.firing_count() { expect pieces.firing(number) == whole.firing(number) }
}
