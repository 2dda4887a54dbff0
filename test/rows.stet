// The facts, tags and calls that the large loads and the insurer are made of.
import ../rete { Change, Engine, Fact, Match, Pattern, Rule }

pub type Kind =
  // A shop, a graph and a counter.
  | order
  | customer
  | hold
  | edge
  | path
  | counter
  // An insurer.
  | pending
  | running
  | claim
  | paid
  // A game.
  | hero
  | slain
  | start
  | monster
  | level
  | kill
  | reward
  | visit
  // An audit.
  | request
  | entry

// Every load has this one type of fact, since the package is proved again for each type. A load
// gives its own names to the fields that it uses.
pub data Row { kind: Kind, first: Int, second: Int = 0, third: Int? = none }

pub type Field = first | second | third

pub Row is Fact {
  fn kind(self) -> Kind { @kind }

  fn field(self, name: Field) -> Int? {
    match name {
      :first => @first
      :second => @second
      :third => @third
    }
  }

  fn value_from_int(number: Int) -> Int? { number }

  // A negative value stands for one that isn't a whole number.
  fn value_to_int(value: Int) -> Int? {
    if value >= 0 { value } else { none }
  }
}

pub type Test = less | at_most | at_least(Int)

pub type Action =
  | nothing
  | add_path
  | count_up
  | retract_first
  | retract_all
  // Retracts the first matched fact, and adds one of this kind that has its values.
  | turn_into(Kind)
  // Adds a fact of this kind, for the match's variable "id".
  | conclude(Kind)
  | make(List<Change<Row>>)

pub type RowRule = Rule<Row, Test, Action>
pub type RowEngine = Engine<Row, Test, Action>

pub fn passes(test: Test, values: [Int]) -> Bool {
  match test {
    :less => values[0] < values[1]
    :at_most => values[0] <= values[1]
    :at_least(least) => values[0] >= least
  }
}

pub fn act(action: Action, found: Match<Row>) -> List<Change<Row>> {
  match action {
    :nothing => []
    :add_path => [
      :add(Row { kind: :path, first: found.variables["from"], second: found.variables["to"] }),
    ]
    :count_up => [
      :retract(found.facts[0]),
      :add(Row { ..found.facts[0], first: found.facts[0].first + 1 }),
    ]
    :retract_first => [:retract(found.facts[0])]
    :retract_all => found.facts.map(fact => Change.retract(fact))
    :turn_into(kind) => [:retract(found.facts[0]), :add(Row { ..found.facts[0], kind })]
    :conclude(kind) => [:add(Row { kind, first: found.variables["id"] })]
    :make(changes) => changes
  }
}

pub fn pattern(kind: Kind, variables: [Str]) -> Pattern<Row> {
  Pattern {
    kind,
    fields: List.filled_by(variables.size, i => (Field.all[i], :variable(variables[i]))),
  }
}

pub fn engine_for(take rules: List<RowRule>) -> RowEngine {
  Engine.new(rules, passes) catch e { panic("{e}") }
}

pub fn run_to_end(edit engine: RowEngine) {
  if engine.run(10_000_000, passes, act) is :limit_reached { panic("these rules don't loop") }
}

pub fn add_and_run(edit engine: RowEngine, fact: Row) {
  engine.add(fact, passes)
  run_to_end(edit engine)
}

pub fn forget_all(edit engine: RowEngine) -> Size { engine.forget_before(engine.firing_count()) }
