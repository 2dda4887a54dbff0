type Step = add(u8) | remove(u8)

test "an arena behaves like a Map, and only grows when it's full" (steps: List<Step>) {
  var arena = Arena<u8>.new(), model = Map<Id<u8>, u8>(), peak = 0
  for step in steps {
    match step {
      :add(value) => expect model.put(arena.add(value), value) is none
      :remove(pick) => if not model.is_empty() {
        id = model.keys()[Int(pick) % model.size]
        expect arena.remove(id) == model.swap_remove(id)
        expect not arena.has(id)
      }
    }

    peak = max(peak, model.size)
    expect arena.size() == model.size and arena.slots.size == peak
    expect model.all((id, value) => arena.has(id) and arena.at(id) == value)
  }
}
