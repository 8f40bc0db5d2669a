#!/bin/sh
# Summarizes large logs in a built program, and so with the real threads and vector instructions.
# It exits with 1 if a summary doesn't add up, or is too slow.
set -e

folder=$(mktemp -d)
trap 'rm -rf "$folder"' EXIT
stet build bench/summarize.stet --quiet -o "$folder/summarize"

"$folder/summarize" --rounds 1 | grep '^10000000 rows, 6945 periods, 94 undated$'
"$folder/summarize" --rounds 1 --ranges
for kind in ordered calm reversed shuffled; do
  for unit in minutes days months; do
    "$folder/summarize" --kind $kind --by $unit --records 1000003 --rounds 1
    "$folder/summarize" --kind $kind --by $unit --records 1000003 --rounds 1 --ranges
  done
done

"$folder/summarize" --kind stuck --ranges --check > "$folder/printed"
cat "$folder/printed"
grep -q '^10000000 rows, 1 periods, 0 undated$' "$folder/printed"
grep -q "^9999999 rows don't go forward$" "$folder/printed"

# Rows in time order are as quick, however they're shared among their periods.
for kind in ordered sticking stuck; do
  for unit in days years; do
    "$folder/summarize" --kind $kind --by $unit --ranges --check
  done
done
