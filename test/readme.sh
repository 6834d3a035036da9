#!/bin/sh
# Runs README.md's "Testing a store" example, as it's shown and with a store that loses data.
set -eu
mkdir -p tmp
folder=$(mktemp -d tmp/readme-XXXXXX)
trap 'rm -r "$folder"' EXIT

# Prints what the example does, with one more statement just before its final reads.
run_with() {
  awk -v extra="$1" '
    /^## / { in_section = ($0 == "## Testing a store") }
    /^```/ { in_code = in_section && $0 == "```stet"; next }
    in_code && /final_reads\(\)/ { print "  " extra }
    in_code { sub("you/isolation", "isolation"); print }
  ' README.md > "$folder/example.stet"
  stet run "$folder/example.stet"
}

fail() {
  echo "$1" >&2
  exit 1
}

printed=$(run_with "")
[ "$printed" = "0 anomalies" ] || fail "the sound store got: $printed"

printed=$(run_with "store.clear()")
[ "$(echo "$printed" | sed -n 1p)" = "758 anomalies" ] || fail "the emptied store got: $printed"
[ "$(echo "$printed" | grep -c '^lost append')" = 758 ] || fail "758 losses weren't described"

# The least that a store can lose is one value, from any list. Each seed draws another.
for seed in 1 2 3 4 5; do
  printed=$(run_with "var drawn = random.new($seed)
  keys = store.keys().filter(key => not store[key].is_empty())
  _ = store[keys[drawn.below(keys.size)]].pop()")
  [ "$(echo "$printed" | grep -c '^lost append')" = 1 ] || fail "seed $seed's loss got: $printed"
done
