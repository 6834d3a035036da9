#!/bin/sh
# Runs README.md's examples as they're shown, and the first with a store that loses data.
set -eu
mkdir -p tmp
folder=$(mktemp -d tmp/readme-XXXXXX)
trap 'rm -r "$folder"' EXIT

# Prints a section's block of code or of text.
block() {
  awk -v heading="## $1" -v fence="\`\`\`$2" '
    /^## / { in_section = ($0 == heading) }
    /^```/ { in_block = in_section && $0 == fence; next }
    in_block { print }
  ' README.md
}

run() {
  sed 's|you/isolation|isolation|' > "$folder/example.stet"
  stet run "$folder/example.stet"
}

# Prints what the first example does, with one more statement just before its final reads.
run_with() {
  block "Testing a store" stet |
    awk -v extra="$1" '/final_reads\(\)/ { print "  " extra } { print }' | run
}

fail() {
  echo "$1" >&2
  exit 1
}

printed=$(block "Reading a report" stet | run)
[ "$printed" = "$(block "Reading a report" text)" ] || fail "the write skew got: $printed"

printed=$(run_with "")
[ "$printed" = "0 anomalies" ] || fail "the sound store got: $printed"

printed=$(run_with "store.clear()")
[ "$(echo "$printed" | sed -n 1p)" = "758 anomalies" ] || fail "the emptied store got: $printed"
[ "$(echo "$printed" | grep -c '^lost append')" = 758 ] || fail "758 losses weren't described"

# The least that a store can lose is one value, from any list. Each seed draws another.
for seed in 1 2 3 4 5; do
  printed=$(run_with "var drawn = random.new($seed)
  keys = store.keys().filter(key => not store[key].is_empty())
  _ = store[keys[drawn.below(keys.size)]].pop()")
  [ "$(echo "$printed" | grep -c '^lost append')" = 1 ] || fail "seed $seed's loss got: $printed"
done
