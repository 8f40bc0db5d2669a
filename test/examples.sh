#!/bin/sh
# Runs README.md's example as a user would, and the programs in examples/. It exits with 1 if one
# prints anything else than it should.
set -e

package=$PWD
folder=$(mktemp -d)
trap 'rm -rf "$folder"' EXIT

# Prints README.md's first block of code in this language.
readme_block() {
  awk -v fence="\`\`\`$1" '$0 == fence { inside = 1; next } inside && /^```/ { exit } inside' \
    "$package/README.md"
}

mkdir "$folder/user"
cd "$folder/user"
stet new . tool empty > /dev/null
stet add "$package" home/weatherlog > /dev/null
readme_block stet > src/main.stet
stet build src/main.stet --dev --quiet -o "$folder/readme"
"$folder/readme" > "$folder/printed"
readme_block text | diff - "$folder/printed"

cd "$package"
stet build examples/gaps.stet --dev --quiet -o "$folder/gaps"
"$folder/gaps" > "$folder/printed"
echo '1 gap' | diff - "$folder/printed"

# A reading with a damaged time or temperature, or in a cut-off record, mustn't widen a day's range.
stet build examples/chart.stet --dev --quiet -o "$folder/chart"
printf '%s\n' \
  '@29980800 T-0215,P101325;W00340' \
  '@29980801 T+9x03,P101324;W01200' \
  '@2998080? T-9000,P101324;W01200' \
  '@29982239 T-0010,P101324;W-----' \
  '@29982240 T+0100,P101324;W01200' > "$folder/log"
printf '@29982241 T+5000,P10' >> "$folder/log"
"$folder/chart" "$folder/log" > "$folder/printed"
diff - "$folder/printed" << 'END'
2027-01-02  -2.15 to  -0.10 °C  █████
2027-01-03   1.00 to   1.00 °C        █
row 1 has a damaged temperature, at byte 45
row 2 has a damaged time, at byte 72
row 3 has a damaged wind, at byte 122
the record at byte 160 is cut off
END

# Stray bytes cost no reading and are reported, and a CRLF is just a line end.
printf '%s\r\n' \
  '@29980800 T-0215,P101325;W00340' \
  '@29980801 ?T-0010,P101324;??W01200' > "$folder/log"
"$folder/chart" "$folder/log" > "$folder/printed"
diff - "$folder/printed" << 'END'
2027-01-02  -2.15 to  -0.10 °C  █████
row 1 has stray bytes, at byte 43
row 1 has stray bytes, at byte 59
END

: > "$folder/log"
"$folder/chart" "$folder/log" > "$folder/printed"
diff /dev/null "$folder/printed"

# The made-up log has two weeks, and three garbled fields.
"$folder/chart" > "$folder/printed"
test "$(grep -c '^2008-01-.*█$' "$folder/printed")" = 14
test "$(grep -c '^row .* has a damaged' "$folder/printed")" = 3

# Given two logs, as a shell's *.log can, it refuses them and draws nothing.
status=0
"$folder/chart" "$folder/log" "$folder/log" > "$folder/printed" 2> /dev/null || status=$?
diff /dev/null "$folder/printed"
test "$status" = 2
