type Step = add | remove(u8) | tidy

test "a ledger agrees with a list that keeps its holes" (steps: List<Step>) {
  var ledger = Ledger<Text>.new(), model = List<Text?>()
  for step in steps {
    match step {
      :add => {
        expect ledger.add("value {model.size}") == model.size
        model.push("value {model.size}")
      }
      :remove(choice) => if not model.is_empty() {
        number = Int(choice) % model.size
        if model[number].take() is some(value) { expect ledger.remove(number) == value }
      }
      :tidy => ledger.tidy()
    }

    expect ledger.count == model.size and ledger.size == model.count(slot => slot is not none)
    for number, slot in model { expect ledger.get(number) == slot }
    expect not ledger.has(-1) and not ledger.has(model.size)
  }
}

test "the holes go once they outnumber the values, wherever those are" {
  var ledger = Ledger<Int>.new()
  for value in 0..10 { _ = ledger.add(value) }
  for number in 1..=5 { _ = ledger.remove(number) }
  expect not ledger.tidy()

  _ = ledger.remove(8)
  expect ledger.tidy() and not ledger.tidy()
  expect ledger.recent.is_empty() and ledger.older.keys() == [0, 6, 7, 9]
  expect ledger.add(10) == 10 and ledger.remove(6) == 6 and ledger.at(9) == 9
}
