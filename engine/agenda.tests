test "priority comes first, then the earlier rule, and then the older facts" {
  var agenda = Agenda<Text>.new()
  agenda.add(Turn.new(0, 2, [1, 1]), "later rule")
  agenda.add(Turn.new(0, 1, [3, 1]), "newer first fact")
  agenda.add(Turn.new(Int.min_value(), 0, []), "lowest")
  agenda.add(Turn.new(0, 1, [2, 10]), "newer second fact")
  agenda.add(Turn.new(Int.max_value(), 3, [9]), "highest")
  agenda.add(Turn.new(0, 1, [2, 9]), "oldest")
  expect agenda.first()?.value == "highest"
  expect agenda.in_order()
    == ["highest", "oldest", "newer second fact", "newer first fact", "later rule", "lowest"]
}

test "removing a turn twice leaves the others alone" {
  var agenda = Agenda<Text>.new()
  agenda.add(Turn.new(0, 0, [1]), "one")
  agenda.add(Turn.new(0, 0, [2]), "two")
  for _ in 0..2 { agenda.remove(Turn.new(0, 0, [1])) }
  expect agenda.size() == 1 and agenda.in_order() == ["two"]
}
