// Games that forget their old firings. test/visits.stet has large loads.
import sim
import tasks
import ../rete { Change, Engine, Support }
import ./world { Action, Item, ItemRule, Test, a, act, b, c, count, item, numbers_of, passes, rule }

type Game = Engine<Item, Test, Action>

fn visit(n: Int) -> Item { item("visit {n}") }

fn greet() -> ItemRule { rule("greet", ["visit n"], action: :consume) }

fn play(edit game: Game, facts: [Item]) {
  for fact in facts { game.add(fact, passes) }
  expect game.run(99, passes, act) == :finished
}

fn on_record(game: Game) -> List<Int> {
  List.filled_by(game.firing_count() + 2, n => n - 1).filter(number => game.has_firing(number))
}

test "the firings before a number are forgotten, once" {
  var game = Engine.new([greet()], passes)
  play(edit game, [visit(1), visit(2), visit(3)])
  last = game.firing(2)
  expect game.forget_before(0) == 0 and game.forget_before(2) == 2
  expect on_record(game) == [2] and game.firing_count() == 3
  expect game.firing(2) == last and last.supports == [Support { fact: visit(3), origin: :given }]
  expect game.forget_before(2) == 0 and game.forget_before(1) == 0 and on_record(game) == [2]
}

fn game_that_forgot_too_far() -> Game {
  var game = Engine.new([greet()], passes)
  expect game.forget_before(5) == 0
  play(edit game, [visit(1), visit(2)])
  expect on_record(game) == [0, 1] and game.forget_before(100) == 2
  play(edit game, [visit(3)])
  game
}

test "a number beyond the count doesn't affect later firings" {
  game = game_that_forgot_too_far()
  expect on_record(game) == [2] and game.firing(2).supports[0].fact == visit(3)
}

test "reading or tracing a forgotten firing panics, as for one not yet reached" {
  sim.allow_panics(1)
  game = game_that_forgot_too_far()
  number = each(1, 3)
  is_traced = each(false, true)
  expect tasks.isolated(f: () => {
    if is_traced { game.trace(number).size } else { game.firing(number).number }
  }) fails tasks.StopReport { .. }
}

test "any Int can be asked about, or forgotten before" {
  var game = Engine.new([greet()], passes)
  play(edit game, [visit(1)])
  expect not game.has_firing(Int.min_value()) and not game.has_firing(Int.max_value())
  expect game.forget_before(each(-1, Int.min_value())) == 0
  expect game.forget_before(Int.max_value()) == 1
}

test "a match whose firing is forgotten doesn't fire again until it lapses and returns" {
  var game = Engine.new([rule("notice", ["c h"])], passes)
  for hero in [c(1), c(2)] { game.add(hero, passes) }
  expect game.run(1, passes, act) == :limit_reached and game.forget_before(1) == 1
  expect game.facts() == [c(1), c(2)] and game.agenda().map(found => found.facts) == [[c(2)]]

  play(edit game, [])
  expect on_record(game) == [1] and game.firing(1).supports[0].fact == c(2)
  game.retract(c(1), passes)
  play(edit game, [c(1)])
  expect on_record(game) == [1, 2] and game.firing(2).supports[0].fact == c(1)
}

// A visit becomes a ticket, which is then closed.
fn ticket_office() -> Game {
  Engine.new(
    [rule("open", ["visit n"], action: :turn_into(:b)), rule("close", ["b n"], action: :consume)],
    passes,
  )
}

test "a copy keeps its own record" {
  var game = ticket_office()
  for n in 1..=2 { play(edit game, [visit(n)]) }
  spare = copy game
  expect game.forget_before(2) == 2 and numbers_of(game.trace(3)) == [2, 3]
  expect on_record(spare) == [0, 1, 2, 3] and numbers_of(spare.trace(1)) == [0, 1]
}

test "a firing stays while it led to a later one that's on record" {
  var game = ticket_office()
  for n in 1..=2 { play(edit game, [visit(n)]) }
  before = game.trace(3)
  expect game.forget_before(3) == 2 and on_record(game) == [2, 3] and game.trace(3) == before
  expect game.forget_before(4) == 2 and on_record(game) == []
}

test "a held fact keeps its whole explanation, until it's retracted" {
  var game = Engine.new(
    [
      rule("open", ["visit n"], action: :turn_into(:b)),
      rule("file", ["b n"], action: :turn_into(:c)),
    ],
    passes,
  )

  for n in 1..=2 { play(edit game, [visit(n)]) }
  game.retract(c(2), passes)
  before = try game.explain(c(1))
  expect game.forget_before(4) == 2 and on_record(game) == [0, 1]
  expect game.explain(c(1)) == before and game.origin(c(1)) == :concluded(1)

  // The fact that returns is a given one, so it needs no firing.
  game.retract(c(1), passes)
  game.add(c(1), passes)
  expect on_record(game) == [0, 1] and game.forget_before(1) == 0
  expect game.forget_before(2) == 2 and game.explain(c(1)) == some([])
}

test "a conclusion that rests on a total keeps the firings that added its facts" {
  audit = rule("audit", ["c 0"], action: :make([:add(c(1))]), totals: [count("tickets", "b")])
  var game = Engine.new([rule("open", ["visit n"], action: :turn_into(:b)), audit], passes)
  play(edit game, [visit(1), visit(2), c(0)])
  play(edit game, [visit(3)])
  for n in 1..=3 { game.retract(b(n), passes) }
  expect game.forget_before(4) == 1 and numbers_of(try game.explain(c(1))) == [0, 1, 2]
}

test "a rule that counts its own conclusions makes a chain, though each of them soon goes" {
  issue = rule("issue", ["visit n"], action: :turn_into(:b), totals: [count("tickets", "b")])
  var game = Engine.new([issue], passes)
  for n in 1..=5 {
    play(edit game, [visit(n)])
    game.retract(b(n - 1), passes)
    expect game.facts() == [b(n)] and game.forget_before(n) == 0
  }

  game.retract(b(5), passes)
  play(edit game, [visit(6)])
  expect game.forget_before(6) == 5
}

test "a firing that only added a fact again isn't kept for it" {
  var game = Engine.new([rule("open", ["visit n"], action: :make([:add(b(1))]))], passes)
  play(edit game, [visit(1), visit(2)])
  expect game.forget_before(2) == 1 and on_record(game) == [0]
}

test "a firing stays for just the facts that still come from it, however it added them" {
  changes: List<Change<Item>> = [
    :add(b(0)),
    :add(b(0)),
    :add(b(1)),
    :retract(b(1)),
    :add(b(1)),
    :add(b(2)),
  ]

  var game = Engine.new([rule("muddle", ["c 0"], action: :make(changes))], passes)
  play(edit game, [b(2), c(0)])
  expect game.forget_before(1) == 0

  game.retract(b(0), passes)
  game.add(b(0), passes)
  expect game.forget_before(1) == 0 and numbers_of(try game.explain(b(1))) == [0]

  game.retract(b(1), passes)
  expect game.forget_before(1) == 1 and game.has(b(0)) and game.has(b(2))
}

test "a score keeps its chain of firings until it's given again, which makes its matches new" {
  raise = rule("raise", ["visit", "score s"], action: :raise(:score))
  var game = Engine.new([raise, rule("prize", ["score 3"])], passes)
  play(edit game, [item("score 0"), visit(1), visit(2), visit(3)])
  score = item("score 3")
  expect game.firing_count() == 4
  expect game.forget_before(4) == 1 and numbers_of(try game.explain(score)) == [0, 1, 2]

  game.retract(score, passes)
  game.add(score, passes)
  expect game.forget_before(4) == 3 and game.explain(score) == some([])
  expect game.agenda().map(found => found.rule) == ["prize"]
}
