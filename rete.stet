// A forward-chaining rule engine. It matches rules against a changing set of facts, and keeps the
// partial matches in a Rete network, so that a change doesn't start the search again.
//
// claims.stet defines the terms that the claims here use.

pub module

part claims, proofs/rete

import ./engine/agenda { Turn }
import ./engine/facts { Facts }
import ./engine/history { History }
import ./engine/matches
import ./engine/network { Network }
import ./engine/plan
import ./engine/rules
import ./engine/search

pub trait Fact = rules.Fact
pub type Term<Value> = rules.Term<Value>
pub type Pattern<F: Fact> = rules.Pattern<F>
pub type Check<Test> = rules.Check<Test>
pub type Absence<F: Fact, Test> = rules.Absence<F, Test>
pub type Measure<Field> = rules.Measure<Field>
pub type Total<F: Fact, Test> = rules.Total<F, Test>
pub type Rule<F: Fact, Test, Action> = rules.Rule<F, Test, Action>
pub type Change<F> = rules.Change<F>
pub type InvalidRule = rules.InvalidRule
pub type Problem = rules.Problem
pub type Match<F: Fact> = matches.Match<F>
pub type Firing<F: Fact, Test> = matches.Firing<F, Test>
pub type Tally<F: Fact, Test> = matches.Tally<F, Test>
pub type Support<F> = facts.Support<F>
pub type Origin = facts.Origin

// No call takes or returns these two. Stet requires them here because `Firing.describes`, which the
// claims use, takes a Record, and that holds RecordedTotals. Those keep the name under which they
// were first exported, so that no importer needs an edit.
pub type Record<F> = history.Record<F>
pub type Counted<F> = history.RecordedTotal<F>

// Why a run stopped. After `limit_reached`, matches are still waiting, and another run resumes.
pub type Stop = finished | limit_reached

// A set of facts, and the matches of some rules against them. `Test` and `Action` are the types of
// the tags in those rules.
//
// Each call that can change the matches takes `passes`, which says whether a test passes for the
// values of its check's arguments. Give one engine the same function every time, since an answer
// is remembered and not asked for again. A test is tried as soon as its variables have values, even
// if the rest of its rule doesn't match.
pub type Engine<F: Fact, Test: Key + Copy + Owned, Action: Owned> {
  rules: List<Rule<F, Test, Action>>,
  network: Network<F, Test>,
  history: History<F> = History.new(),
}
  // The firing that concluded a held fact is always on record.
  claim @history.accounts_for(@network.held)
  // No call changes the rules, and only forgetting touches the record of an earlier firing.
  claim every pub method { identical(@rules, old @rules) }
  claim every pub method except [forget_before] { @has_history_of(old self) }

// Starts with no facts. A rule that has no patterns may already match.
pub fn Engine.new(
  take rule_list: List<Rule<F, Test, Action>>,
  passes: pure fn(Test, [F.Value]) -> Bool,
) -> Engine<F, Test, Action> fails InvalidRule {
  claim succeeds == rules.are_valid(old rule_list)
  claim if fails refusal { refusal.is_first_in(old rule_list) }
  claim if succeeds {
    result.firing_count() == 0 and every fact: F { not result.held().has(fact) }
  }

  claim if succeeds { identical(result.rules, old rule_list) }
  claim if succeeds and rules.have_no_totals(old rule_list) {
    result.is_in_step(passes) and every rule: Size, facts: List<F> {
      result.is_waiting(rule, facts) == result.is_match(rule, facts, result.held(), passes)
    }
  }

  rules.validate(rule_list)
  engine = Engine<F, Test, Action> {
    network: Network.new(plan.compile(rule_list, passes), passes),
    rules: rule_list,
  }

  proof if rules.have_no_totals(engine.rules) { network_finds_matches(engine, passes) }
  engine
}

// Adds a fact, and fires nothing. If an equal fact is already held, it returns false and changes
// nothing.
pub fn Engine.add(
  edit self,
  take fact: F,
  passes: pure fn(Test, [F.Value]) -> Bool,
) -> ignorable Bool {
  claim result == not (old self).held().has(old fact)
  claim @network.held.has_added(old @network.held, old fact, :given)
  claim identical(@history, old @history)

  // The agenda holds exactly the unfired matches.
  claim if (old self).is_in_step(passes) {
    @is_in_step(passes) and @agenda_follows(old self, passes)
  }

  is_new = @network.add(fact, :given, passes)
  proof history.adding_is_accounted_for(
    @history,
    old @network.held,
    @network.held,
    old fact,
    :given,
  )
  proof if (old self).is_in_step(passes) { engine_follows_network(old self, self, passes) }
  is_new
}

// Retracts a fact, and fires nothing. It returns false if the fact isn't held.
pub fn Engine.retract(
  edit self,
  fact: F,
  passes: pure fn(Test, [F.Value]) -> Bool,
) -> ignorable Bool {
  claim result == (old self).held().has(fact)

  // Conclusions stand, and so do their explanations.
  claim @network.held.has_retracted(old @network.held, fact)
  claim identical(@history.records, old @history.records)
  claim @history.books.horizon == old @history.books.horizon
  claim if (old self).is_in_step(passes) {
    @is_in_step(passes) and @agenda_follows(old self, passes)
  }

  @history.note_retraction(fact, @network.held)
  was_held = @network.retract(fact, passes)
  proof if (old self).is_in_step(passes) { engine_follows_network(old self, self, passes) }
  was_held
}

// Fires matches until none is waiting, or `limit` have fired. `act` is given a rule's action and
// the match, and returns the changes to make. If it fails, the run stops with that match unfired,
// and the firings before it stand.
pub fn Engine.run<F: Fact, Test: Key + Copy + Owned, Action: Owned, E>(
  edit self,
  limit: Size,
  passes: pure fn(Test, [F.Value]) -> Bool,
  act: pure fn(Action, Match<F>) -> List<Change<F>> fails E,
) -> Stop fails E {
  claim 0 <= @firing_count() - (old self).firing_count() <= limit
  claim if succeeds { (result == :finished) == (@agenda_size() == 0) }
  claim if succeeds and result == :limit_reached {
    @firing_count() == (old self).firing_count() + limit
  }

  // It does nothing but fire the next match, again and again. If it fails, that's as the next
  // match's action does, and the firings before it stand.
  claim if (old self).is_in_step(passes) { @comes_by_firings(old self, passes, act) }
  claim if fails error and (old self).is_in_step(passes) { @next_action_fails(act, error) }
  claim if (old self).is_in_step(passes) { @is_in_step(passes) }

  // Only a firing makes these calls, whatever `passes` it's given.
  claim never uses Network.add except [Engine.fire_next]
  claim never uses Network.retract except [Engine.fire_next]
  claim never uses Network.mark_fired except [Engine.fire_next]
  claim never uses History.add except [Engine.fire_next]

  spec var trail = Trail<Engine<F, Test, Action>> { states: [self] }
  for _ in 0..limit {
    invariant @has_history_of(old self) and identical(@rules, old @rules)
    invariant if (old self).is_in_step(passes) {
      @is_in_step(passes) and @is_reached_through(trail.states, old self, passes, act)
    }

    if @agenda_size() == 0 { break }
    @fire_next(passes, act)
    spec trail = Trail { states: trail.states + [self] }
  }

  if @agenda_size() == 0 { :finished } else { :limit_reached }
}

fn Engine.fire_next<F: Fact, Test: Key + Copy + Owned, Action: Owned, E>(
  edit self,
  passes: pure fn(Test, [F.Value]) -> Bool,
  act: pure fn(Action, Match<F>) -> List<Change<F>> fails E,
) fails E {
  claim @firing_count() == (old self).firing_count() + if succeeds { 1 } else { 0 }
  claim @has_history_of(old self)

  // It only fails as the next match's action does, and then changes nothing.
  claim if fails { identical(self, old self) }
  claim if fails error and (old self).is_in_step(passes) { @next_action_fails(act, error) }

  // Nothing fires on a fact that has gone, or despite one that should have stopped it.
  claim if succeeds and (old self).is_in_step(passes) {
    @is_in_step(passes) and @has_fired_next(old self, passes, act)
  }

  // These two hold even for an engine that has been given different `passes`.
  claim if succeeds and @history.records.last() is some(record) {
    @has_changes_of(act, record)
      and @facts_follow(old self, record.changes, (old self).firing_count())
  }

  next = @network.agenda.first() else panic("a match is waiting")
  (rule, held) = @network.match_of(next.value)
  totals = @network.totals_of(next.value)
  changes = act(
    @rules[rule].action,
    matches.describe_match(@rules[rule], held.map(each => each.fact), totals),
  )

  recorded_totals = @network.totals_to_record(next.value, passes)

  // This comes before the changes, which may end the match and bring it back as a new one.
  spec turn = next.key
  @network.mark_fired(copy next.key)
  supports = held.map(each => each.as_support())
  prove supports.map(support => support.fact) == held.map(each => each.fact)
  proof if (old self).is_in_step(passes) {
    first_turn_is_next(old self, passes)
    only_matches_wait(old self, passes)
    network.firing_takes_one_match(old @network, @network, turn, passes)
  }

  spec recorded = Record<F> { rule, supports, totals: recorded_totals, changes }
  @record_and_apply(Record { rule, supports, totals: recorded_totals, changes }, passes)
  prove identical(@history.records.last(), some(recorded))
  prove if (old self).is_in_step(passes) { @agenda_follows_firing(old self, recorded, passes) }
}

// Records a firing, and then makes its changes, since the facts that it adds refer to that record.
fn Engine.record_and_apply(
  edit self,
  take record: Record<F>,
  passes: pure fn(Test, [F.Value]) -> Bool,
) {
  claim @has_history_of(old self) and @firing_count() == (old self).firing_count() + 1
  claim identical(@history.records.last(), some(old record))
  claim @facts_follow(old self, old record.changes, (old self).firing_count())
  claim @ages_follow(old self, old record.changes, (old self).firing_count())
  claim if (old self).is_in_step(passes) {
    @is_in_step(passes) and @agenda_follows_all(old self, old record.changes, passes)
  }

  // The record gets the copy, which has no spare room. The list that `act` made often has some, and
  // a record may be kept for good.
  changes = replace(edit record.changes, copy record.changes)

  // allow(slow-guard): It only looks at this match's facts, which were just copied anyway.
  number = @history.add(record)
  spec records = @history.records
  proof if @is_in_step(passes) { only_matches_wait(self, passes) }
  spec var trail = Trail<Facts<F>> { states: [@network.held] }
  for done, change in changes {
    invariant identical(@history.records, records) and @history.books.horizon <= number
    invariant @history.accounts_for(@network.held)
    invariant @facts_follow(old self, changes[..done], number)
    invariant are_steps(trail.states, old @network.held, @network.held, changes[..done], number)
    invariant if (old self).is_in_step(passes) {
      @is_in_step(passes) and @agenda_follows_all(old self, changes[..done], passes)
    }

    spec before = self
    match change {
      // This can't call `add`, whose facts are given. A helper for both would need a `proved
      // require` that its origin is on record, which each importer would have to prove again.
      :add(fact) => {
        origin = Origin.concluded(number)
        _ = @network.add(fact, origin, passes)
        proof history.adding_is_accounted_for(
          @history, before.network.held, @network.held, fact, origin,
        )
        proof if (old self).is_in_step(passes) { engine_follows_network(before, self, passes) }
      }
      :retract(fact) => _ = @retract(fact, passes)
    }

    spec trail = Trail { states: trail.states + [@network.held] }
    prove @facts_follow(old self, changes[..done] + [change], number)
    proof if (old self).is_in_step(passes) {
      one_more_change(old self, before, self, changes[..done], change, passes)
    }
  }
}

pub fn Engine.has(self, fact: F) -> Bool {
  claim result == @held().has(fact)

  @network.held.id_of(fact) is not none
}

// Returns the facts that are held, oldest first.
pub fn Engine.facts(self) -> List<F> {
  claim every fact: F { result.has(fact) == @held().has(fact) }
  claim every at in 1..result.size {
    @network.held.ages_of(result)[at - 1] < @network.held.ages_of(result)[at]
  }

  @network.held.oldest_first()
}

// Returns the matches that hold and haven't fired, with the next to fire first. That's the one with
// the highest priority. A tie goes to the rule that was listed first, and then to the match whose
// first fact is oldest, or else whose second is, and so on.
pub fn Engine.agenda(self) -> List<Match<F>> {
  claim result.size == @line().size
  claim every at, next in @line() {
    @rules.get(next.rule) is some(rule) and result[at].describes(rule, next.facts)
  }

  @network.agenda.in_order().map(token => {
    (rule, held) = @network.match_of(token)
    matches.describe_match(@rules[rule], held.map(each => each.fact), @network.totals_of(token))
  })
}

pub fn Engine.agenda_size(self) -> Size {
  claim result == @line().size

  @network.agenda.size()
}

// Counts the firings in all runs so far, including any that are forgotten. They're numbered from 0.
pub fn Engine.firing_count(self) -> Size { @history.records.count }

// Whether a firing is on record. It isn't if it's forgotten, or hasn't been reached.
pub fn Engine.has_firing(self, number: Int) -> Bool {
  claim if result { 0 <= number < @firing_count() }

  @history.records.has(number)
}

// Forgets the firings before this number, and returns how many it has just forgotten. No
// explanation is cut short: a firing stays on record while it led to a fact that's held, or to a
// firing from this number on. A later call forgets it once that's no longer so.
pub fn Engine.forget_before(edit self, number: Int) -> ignorable Size {
  // No fact, match or number changes, and so nor does anything that fires afterwards.
  claim identical(@network, old @network) and @firing_count() == (old self).firing_count()

  // No explanation loses a step, and what's on record reads as it did.
  claim @history.has_only_forgotten(old @history, number)

  // An earlier firing only stays if it explains something.
  claim every earlier: Size {
    if earlier < number and @has_firing(earlier) {
      @history.explains_something(earlier, @network.held)
    }
  }

  claim result == (old @history).records.size - @history.records.size

  end = number.clamp(0, @firing_count())
  @history.forget_before(end, @network.held)
}

// Panics if the firing isn't on record. That's not a `require`, which a caller with a `must` line
// would have to prove, and often can't.
pub fn Engine.firing(self, number: Size) -> Firing<F, Test> {
  claim result.number == number and @is_recorded(result)

  record = @history.records.get(number) else panic("the firing is on record")
  matches.describe_firing(@rules[record.rule], number, record)
}

// Says what added a fact, or returns none if it isn't held. Adding it again while it's held doesn't
// change that.
pub fn Engine.origin(self, fact: F) -> Origin? {
  claim result == @origin_of(fact) and (result is not none) == @held().has(fact)

  @network.held.origin(fact)
}

// Returns a firing and all those that led to it, earliest first, whatever has been retracted since.
// Like `firing`, it panics if the firing isn't on record.
pub fn Engine.trace(self, number: Size) -> List<Firing<F, Test>> {
  claim @is_trace_of(result, number)

  if not @has_firing(number) { panic("the firing is on record") }
  numbers = @history.trace(number)
  steps = numbers.map(step => @firing(step))
  steps
}

// Returns the firings that led to a fact, ending with the one that added it. The list is empty if
// the fact was given, and none means that it isn't held.
pub fn Engine.explain(self, fact: F) -> List<Firing<F, Test>>? {
  claim (result is not none) == @held().has(fact)
  claim if result is some(steps) {
    if @origin_of(fact) is some(:concluded(number)) {
      @is_trace_of(steps, number)
    } else {
      steps.size == 0
    }
  }

  match try @origin(fact) {
    :given => []
    :concluded(number) => @trace(number)
  }
}
