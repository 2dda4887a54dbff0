// Each firing has a given fact, and one from each of the firings that are listed for it.
fn history_of(causes: [List<Size>]) -> History<Int> {
  var history = History<Int>.new()
  for numbers in causes {
    var supports = numbers.map(number => Support<Int> { fact: 1, origin: :concluded(number) })
    supports.push(Support { fact: 0, origin: :given })
    _ = history.add(Record { rule: 0, supports, changes: [] })
  }

  history
}

test "a trace has each firing that led to the last one once, and no others" {
  history = history_of([[], [], [0], [0], [3, 2, 3], [1]])
  expect history.trace(4) == [0, 2, 3, 4]
  expect history.trace(5) == [1, 5]
  expect history.trace(1) == [1]
}

test "a firing that's reached by 2^200 routes is only visited once" {
  history = history_of(List.filled_by(201, n => if n == 0 { [] } else { [n - 1, n - 1] }))
  expect history.trace(200).size == 201
}

test "a trace follows the facts in every total, as it does the supporting ones" {
  var history = history_of([[], [], [1], [], []])
  totals = [2, 4].map(number => RecordedTotal<Int> {
    value: 1,
    supports: [Support { fact: 1, origin: :concluded(number) }],
  })

  supports = [Support<Int> { fact: 1, origin: :concluded(0) }].list()
  last = history.add(Record { rule: 0, supports, totals: totals.list(), changes: [] })
  expect history.trace(last) == [0, 1, 2, 4, 5]
}
