#!/usr/bin/env bash
# Adds the package to a new project, as README.md says, and releases and runs programs that import
# it. A caller's release proves the package's claims again, without proofs/found/ and for just the
# code that it reaches, so it can fail where the package's own passes.
#
# With no argument it tries every caller. With one, it tries those whose names contain it.
set -u

package=$(cd "$(dirname "$0")/.." && pwd)
only=${1:-}
scratch=$(mktemp -d)
trap 'rm -rf "$scratch"' EXIT
log=$scratch/log
failures=0

# Runs a command, and shows what it printed only if it fails.
check() {
  local name=$1 start=$SECONDS
  shift
  if "$@" >"$log" 2>&1; then
    echo "ok: $name ($((SECONDS - start)) s)"
  else
    echo "FAILED: $name"
    sed 's/^/  /' "$log"
    failures=$((failures + 1))
  fi
}

# The cache is empty, as a new user's would be.
is_added() {
  local report status
  report=$(STET_CACHE=$scratch/cache stet add "$package" local/whyrank 2>&1)
  status=$?
  echo "$report"
  [ $status = 0 ] && ! grep -qiE "unproved|not proved|isn't .*proved|not ready" <<<"$report"
}

# Without --fresh, a proof that was found for one caller could be used for the next.
is_released() {
  local program=$1 expected=$2
  rm -rf out proofs
  echo "$program" >src/main.stet
  stet release --fresh -o out/caller && out/caller >out/printed && diff - out/printed <<<"$expected"
}

# Takes the caller's name, its source and what it should print.
try_caller() {
  if [[ $1 == *"$only"* ]]; then check "$1" is_released "$2" "$3"; fi
}

# Prints a program that runs these statements on a small ranking.
asking() {
  cat <<END
import local/whyrank { Criterion, Item, Ranking }

fn main() {
  criteria = [Criterion { name: "x", weight: 8 }, Criterion { name: "y", weight: 2 }]
  items = [Item { name: "a", attributes: [10, 0] }, Item { name: "b", attributes: [5, 5] }]
  ranking = Ranking.new(criteria, items)
$(printf '  %s\n' "$@")
}
END
}

# Prints a program from slow/callers/, with the import that another project would use.
from_file() {
  sed 's|^import whyrank|import local/whyrank|' "$package/slow/callers/$1.stet"
}

# Takes a language and a number, counting from 1, and prints that block of README.md.
readme_block() {
  awk -v opening='```'"$1" -v wanted="$2" '
    /^```/ { is_inside = $0 == opening && ++count == wanted; next }
    is_inside
  ' "$package/README.md"
}

# Prints README.md's first example, with the one that has this number at the end of its `main`.
readme_program() {
  readme_block stet 1 | sed '$d'
  readme_block stet "$1" | sed 's/^/  /'
  echo '}'
}

# Takes the start of a declaration, and some code that should call each function declared that way.
names_each() {
  local name parts
  mapfile -t parts < <(grep -l '^part of whyrank' "$package"/{src,proofs}/*.stet)
  for name in $(sed -n "s/^$1\([a-z_]*\)(.*/\1/p" "$package/whyrank.stet" "${parts[@]}"); do
    grep -q "\b$name(" <<<"$2" || { echo "nothing calls $name"; return 1; }
  done
}

cd "$scratch" && stet new caller tool empty >"$log" 2>&1 && cd caller || exit 1
check "adding the package" is_added

# Each request, and then what it prints.
requests=(
  'position("b")' '2'
  'standings()[0].score' '80'
  'explain("b").ahead[0]' 'a is ahead by 30 (x +40, y -10)'
  'leaders_over("b").size' '0'
  'crossings("y")[0]' 'b passes a at 8'
  'crossings_of("b", "y")[0]' 'b passes a at 8'
  'rank_map("b", "y")[1]' 'number 1 if the weight is above 8'
  'winner_range("y")?.winner else ""' 'a'
  'adjust("b", 1, :weight("y"))' 'raise the weight of y from 2 to 9, to be number 1'
  'adjustments("b", 1)[0]' "raise b's x from 5 to 9, to be number 1"
  'smallest_change("b", 1)' "raise b's x from 5 to 9, to be number 1"
  'with_value(:weight("y"), 9).criteria[1].weight' '9'
  'find_transfer("b", 1, "y", "x")' 'no allowed transfer works'
  'find_transfer("b", 1, "x", "y", step: 9)' 'no allowed transfer works'
  'transfers("b", 1)[1]' 'y to x: no allowed transfer works'
  'transfers("b", 1, step: 5)[0]' 'move 5 from x (8 to 3) to y (2 to 7), to be number 1'
  'smallest_transfer("b", 1)' 'move 4 from x (8 to 4) to y (2 to 6), to be number 1'
  'smallest_transfer("b", 1, step: 5)' 'move 5 from x (8 to 3) to y (2 to 7), to be number 1'
  'with_transfer("x", "y", 4).criteria[1].weight' '6'
  'transfer_rank_map("b", "x", "y")[1]' 'number 1 if the weight is above 5 and at most 10'
  'transfer_winner_range("x", "y")?.winner else ""' 'a'
)
check "no request is left out" names_each 'pub fn Ranking\.' "new( ${requests[*]}"

statements=() answers=()
for ((at = 0; at < ${#requests[@]}; at += 2)); do
  statement="Console.print(\"{ranking.${requests[at]}}\")" answer=${requests[at + 1]}
  try_caller "just ${requests[at]}" "$(asking "$statement")" "$answer"
  statements+=("$statement") answers+=("$answer")
done

try_caller "every request" "$(asking "${statements[@]}")" "$(printf '%s\n' "${answers[@]}")"

try_caller "a transfer's map and range" \
  "$(asking \
    'for stretch in ranking.transfer_rank_map("b", "x", "y") { Console.print("{stretch}") }' \
    'if ranking.transfer_winner_range("x", "y") is some(range) { Console.print("{range}") }')" \
  "number 2 if the weight is at least 0 and at most 5
number 1 if the weight is above 5 and at most 10
a wins if the weight is at least 0 and at most 5"

try_caller "README.md's first two examples" \
  "$(readme_program 2)" \
  "$(readme_block text 1)
move 2 from space (3 to 1) to light (2 to 4), to be number 1
Loft is now number 1"

try_caller "citing the smallest change" "$(from_file lifted_by_change)" 1
try_caller "citing the smallest transfer" "$(from_file lifted_by_transfer)" 1

check "no promise is left out" names_each 'pub proof fn ' \
  "$(from_file promises; from_file transfer_promises)"
try_caller "citing every promise about changes" "$(from_file promises)" proved
try_caller "citing every promise about transfers" "$(from_file transfer_promises)" proved

try_caller "answers as JSON" "$(from_file json_answers)" \
  '"weight": must have a denominator other than 0
7 of 7 read back equal'

try_caller "README.md's example of JSON" \
  "$(echo 'import json'; readme_program 3)" \
  "$(readme_block text 1; readme_block text 2)"

echo "$failures failed"
[ $failures = 0 ]
