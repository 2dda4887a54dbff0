#!/bin/sh
# Releases programs in a project of their own, which adds the package as README.md says. Stet treats
# an added package differently from the project's own code, so no other test sees what a user does.
set -eu

# test/large.stet is timing its loads on the other cores.
export STET_JOBS=1

package=$PWD
project=$(mktemp -d)
trap 'rm -rf "$project"' EXIT
cd "$project"
stet new . tool empty > /dev/null
stet add "$package" local/rete > /dev/null

fail() {
  echo "FAILED: $1"
  exit 1
}

# Releases src/, which has to need none of the package's claims, and to print this output.
confirm_release() {
  title=$1 output=$2
  stet release || fail "$title isn't released"
  grep -q 'not proved here, because they all belong to packages' out/main.report \
    || fail "$title has the package's claims proved again"
  out/main > printed
  printf '%s\n' "$output" | diff - printed || fail "$title prints something else"
  echo "released: $title"
  rm src/*
}

# Prints the sample of Stet in README.md that has this text.
sample() {
  awk -v wanted="$1" '
    /^```stet$/ { code = ""; next }
    /^```$/ && index(code, wanted) { printf "%s", code; found = 1; exit }
    { code = code $0 "\n" }
    END { exit !found }
  ' "$package/README.md" || fail "README.md has no sample with $1" >&2
}

# Prints README.md's first program, with the lines from standard input at the end of its main.
first_program_and() {
  sample 'name: "wolf hunt"' | sed '$d'
  sed 's/^./  &/'
  echo '}'
}

wolves='wolf hunt: 12 wolves'

sample 'name: "wolf hunt"' > src/main.stet
confirm_release "README.md's first program" "$wolves"

sample forget_before | first_program_and > src/main.stet
confirm_release "README.md's first program with its line for forgetting" "$wolves"

# A release only looks at the code that it can reach, so this has to make every call.
first_program_and > src/main.stet <<'END'
slain = Event { kind: :slain, hero: 1, wolves: 12 }
Console.print("{engine.has(slain)} {engine.origin(slain) == :given} {engine.facts().size}")
Console.print("{engine.agenda().size} {engine.agenda_size()} {engine.firing_count()}")
if engine.has_firing(0) { Console.print("{engine.firing(0).rule} {engine.trace(0).size}") }
engine.retract(Event { kind: :rewarded, hero: 1 }, passes)
Console.print("{engine.forget_before(1)}")
END

for call in $(sed -n 's/^pub fn Engine\.\([a-z_]*\).*/\1/p' "$package/rete.stet"); do
  grep -q "[Ee]ngine\.$call(" src/main.stet || fail "this script has to call $call too"
done

confirm_release "a program that makes every call" "$wolves
true true 2
0 0 1
wolf hunt 1
1"

# Prints README.md's first program, changed to end by passing its engine to src/report.stet.
reporting_program() {
  echo 'import ./report'
  echo 'report.print_all(engine)' | first_program_and | sed -E 's/^(type|data|Event is) /pub &/'
}

reporting_program > src/main.stet
cat > src/report.stet <<'END'
must only panic explicitly

import local/rete { Engine }
import ./main { Action, Event, Test }

pub fn print_all(engine: Engine<Event, Test, Action>) {
  for number in 0..engine.firing_count() {
    Console.print(engine.firing(number).rule)
    Console.print("{engine.trace(number).size}")
  }
}
END

confirm_release "a module that only panics explicitly, and reads every firing" "$wolves
wolf hunt
1"
