import random
import ../rete { Engine }
import ./generate { random_item, random_rules }
import ./model { Model }
import ./world { act, passes }

test "the engine agrees with a search from scratch after every change" (seed: u64) {
  var rng = random.new(seed)
  rules = random_rules(edit rng)
  var engine = Engine.new(rules, passes), model = Model { rules }
  for _ in 0..60 {
    if rng.below(4) == 0 {
      limit = rng.below(4)
      expect engine.run(limit, passes, act) == model.run(limit)
    } else if model.facts.get(rng.below(16)) is some(held) {
      // The more facts there are, the likelier it is that one goes.
      expect engine.retract(held, passes) == model.retract(held)
    } else if rng.below(8) == 0 {
      item = random_item(edit rng)
      expect engine.retract(item, passes) == model.retract(item)
    } else {
      item = random_item(edit rng)
      expect engine.add(item, passes) == model.add(item)
    }

    expected = model.agenda()
    expect engine.agenda() == expected and engine.agenda_size() == expected.size
    expect engine.facts() == model.facts
  }
}
