#!/bin/sh
# Releases programs in a project of their own, which adds the package as README.md says. Stet treats
# an added package differently from the project's own code, so no other test sees what a user does.
set -eu

# Leave some cores for test/large.stet, which is timing its loads meanwhile.
export STET_JOBS=2

package=$PWD
project=$(mktemp -d)
trap 'rm -rf "$project"' EXIT
cd "$project"

fail() {
  echo "FAILED: $1"
  exit 1
}

# Releases src/, which has to need none of the package's claims, and to print this output.
confirm_release() {
  title=$1 output=$2
  stet release || fail "$title isn't released"
  grep -q 'not proved here, because they all belong to packages' out/main.report \
    || fail "$title has the package's claims proved again"

  # The report doesn't count those that were proved for the sake of a `must` line.
  if grep -q "that claims prove" out/main.report; then
    fail "$title has the package's claims proved again, for one of its guards"
  fi

  out/main > printed
  printf '%s\n' "$output" | diff - printed || fail "$title prints something else"
  echo "released: $title"
  rm src/*
}

# Prints the first sample in README.md that has this text, or else the nth.
sample() {
  awk -v wanted="$1" -v nth="${2:-1}" '
    /^```[a-z]/ { code = ""; next }
    /^```$/ && index(code, wanted) && ++seen == nth { printf "%s", code; found = 1; exit }
    { code = code $0 "\n" }
    END { exit !found }
  ' "$package/README.md" || fail "README.md has no sample with $1" >&2
}

# Prints README.md's first program, with this line at the end of its main.
first_program_and() {
  sample 'name: "wolf hunt"' | sed '$d'
  printf '  %s\n}\n' "$1"
}

# Writes README.md's first program, which ends by calling the `report` on standard input. That goes
# in a module of its own, whose guards a release has to prove.
write_program_with_report() {
  {
    echo 'import ./careful'
    first_program_and 'careful.report(edit engine)' | sed -E 's/^(type|data|fn|Event is) /pub &/'
  } > src/main.stet

  {
    echo 'must only panic explicitly'
    echo 'import local/rete { Engine }'
    echo 'import ./main { Action, Event, Test }'
    cat
  } > src/careful.stet
}

wolves='wolf hunt: 12 wolves'

# README.md's steps make the project, and have to get from this empty folder to the first output.
eval "$(sample 'stet new' | sed 's|PATH/TO/RETE|"$package"|')" > /dev/null
sample 'name: "wolf hunt"' > src/main.stet
printed=$(eval "$(sample 'stet run')")
[ "$printed" = "$wolves" ] || fail "README.md's steps print something else"

# Each whole program in README.md has to print what it's said to.
for nth in $(seq "$(grep -c '^fn main' "$package/README.md")"); do
  sample 'fn main' "$nth" > src/main.stet
  said=$(sed -n 's/^This prints `\([^`]*\)`.*/\1/p' "$package/README.md" | sed -n "${nth}p")
  confirm_release "README.md's program $nth" "$said"
done

first_program_and "$(sample forget_before)" > src/main.stet
confirm_release "README.md's first program with its line for forgetting" "$wolves"

write_program_with_report <<'END'
pub fn report(edit engine: Engine<Event, Test, Action>) {
  for number in 0..engine.firing_count() {
    Console.print(engine.firing(number).rule)
    Console.print("{engine.trace(number).size}")
  }
}
END

confirm_release "a module that only panics explicitly, and reads every firing" "$wolves
wolf hunt
1"

# A release only looks at the code that it can reach, so this has to make every call. It also gets a
# firing's number in each way that the engine offers.
write_program_with_report <<'END'
pub fn report(edit engine: Engine<Event, Test, Action>) {
  reward = Event { kind: :rewarded, hero: 1 }
  Console.print("{engine.has(reward)} {engine.facts().size}")
  Console.print("{engine.agenda().size} {engine.agenda_size()}")

  for number in 0..engine.firing_count() { print_firing(engine, number) }
  if engine.origin(reward) is some(:concluded(number)) {
    Console.print("{engine.firing(number).rule} {engine.trace(number).size}")
  }

  for step in engine.explain(reward) else [] {
    Console.print("{engine.firing(step.number).rule} {engine.trace(step.number).size}")
  }

  engine.retract(reward, main.passes)
  Console.print("{engine.forget_before(engine.firing_count() - 100)} {engine.forget_before(1)}")

  engine = Engine.new([], main.passes)
  Console.print("{engine.add(reward, main.passes)} {engine.run(1, main.passes, main.act).name}")
}

fn print_firing(engine: Engine<Event, Test, Action>, number: Int) {
  if engine.has_firing(number) {
    Console.print("{engine.firing(number).rule} {engine.trace(number).size}")
  }
}
END

for call in $(sed -n 's/^pub fn Engine\.\([a-z_]*\).*/\1/p' "$package/rete.stet"); do
  grep -q "[Ee]ngine\.$call(" src/careful.stet || fail "this script has to call $call too"
done

confirm_release "a module that only panics explicitly, and makes every call" "$wolves
true 2
0 0
wolf hunt 1
wolf hunt 1
wolf hunt 1
0 1
true finished"

# A caller has to be able to print all of an explanation, field by field, with every kind of term.
write_program_with_report <<'END'
import local/rete { Check, Pattern, Term }

pub fn report(edit engine: Engine<Event, Test, Action>) {
  for term in [Term<Int>.equals(1), :variable("who"), :anything] { Console.print("{term}") }

  step = engine.firing(0)
  Console.print("{step.number} {step.rule} {step.variables}")
  Console.print("{step.supports}")
  Console.print("{step.changes}")
  for absence in step.absences { print_condition(absence.pattern, absence.checks) }
  for total in step.totals {
    Console.print("{total.name} {total.value} {total.measure} {total.supports}")
    print_condition(total.pattern, total.checks)
  }
}

fn print_condition(pattern: Pattern<Event>, checks: [Check<Test>]) {
  Console.print("{pattern.kind} {pattern.fields}")
  for check in checks { Console.print("{check.test} {check.arguments}") }
}
END

confirm_release "a program that prints every part of a firing" "$wolves"'
equals(1)
variable("who")
anything
0 wolf hunt Map { "who": 1, "n": 12 }
[Support { fact: Event { kind: slain, hero: 1, wolves: 12 }, origin: given }]
[add(Event { kind: rewarded, hero: 1, wolves: 0 })]
cursed [(hero, equals(1))]'

sed 's|^import rete |import local/rete |' "$package/demo/main.stet" > src/main.stet
confirm_release "the demo" "$(cd "$package" && stet run demo/main.stet)"

# These payments are read just as they are in README.md's program for money.
{
  echo 'import random'
  sample 'Decimal(2)' | sed '/^fn main/,$d'
  cat <<'END'
type Books = Engine<Payment, Test, Action>

// The first rule always matches, and the second only while the sum is within the cover.
fn open_books() -> Books {
  payments = Pattern<Payment> { kind: :payment }
  always = Rule<Payment, Test, Action> {
    name: "always",
    totals: [
      Total { name: "cents", measure: :sum(:amount), pattern: payments },
      Total { name: "count", measure: :count, pattern: payments },
    ],
    action: :report,
  }

  covered = Check<Test> { test: :within(5_000.00), arguments: ["cents"] }
  Engine.new([always, Rule { ..always, name: "covered", checks: [covered] }], passes)
}

fn summary(books: Books) -> Text {
  totals = books.agenda()[0].variables
  "{totals["cents"]} cents, count {totals["count"]}, covered: {books.agenda_size() == 2}"
}

fn main() {
  var books = open_books()
  for id in 1..=3 { books.add(Payment { id, amount: 2_999.99 }, passes) }
  Console.print(summary(books))
  for id in 1..=2 { books.retract(Payment { id, amount: 2_999.99 }, passes) }
  Console.print(summary(books))

  // Any payments and refunds should give what adding up the Decimals does.
  var rng = random.new(1)
  for _ in 0..1_000 {
    amounts = List.filled_by(rng.below(6), _ => Usd.units(rng.below(500_000) - 100_000))
    books = open_books()
    for id, amount in amounts { books.add(Payment { id, amount }, passes) }
    sum = amounts.sum()
    if summary(books) != "{sum.units} cents, count {amounts.size}, covered: {sum <= 5_000.00}" {
      Console.print("{amounts} gave {summary(books)}")
    }
  }
}
END
} > src/main.stet

confirm_release "a program that adds up money" "899997 cents, count 3, covered: false
299999 cents, count 1, covered: true"
