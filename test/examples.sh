#!/bin/sh
# Runs README.md's examples as a user would, and the programs in examples/. It exits with 1 if one
# prints anything else than it should.
set -e

package=$PWD
folder=$(mktemp -d)
trap 'rm -rf "$folder"' EXIT

# Prints README.md's block of code in this language that has this number, counting from 1.
readme_block() {
  awk -v fence="\`\`\`$1" -v wanted="$2" '
    $0 == fence { inside = (++seen == wanted); next }
    inside && /^```/ { exit }
    inside' "$package/README.md"
}

mkdir "$folder/user"
cd "$folder/user"
stet new . tool empty > /dev/null
stet add "$package" home/weatherlog > /dev/null
for number in 1 2 3 4; do
  readme_block stet $number > src/main.stet
  stet build src/main.stet --dev --quiet -o "$folder/readme"
  "$folder/readme" > "$folder/printed"
  readme_block text $number | diff - "$folder/printed"
done

# The last of those follows a file, and users copy it.
cat > src/main.tests << 'END'
const a = "@29980800 T-0215,P101325;W00340\n"
const b = "@29980801 T+0500,P101324;W01200\n"
const c = "@30240000 T+3177,P098761;W01289\n"
const unsettled = "@29980800 T-0215,P101325;W-----\n"

fn rows_shown(files: [Text]) -> List<Size> {
  var follower = Follower()
  files.map(file => follower.look(file).rows)
}

test rows_shown {
  [a, b + c, a, a + b] => [1, 3, 4, 5]
  [unsettled, b]       => [1, 2]
  [a[..20], a]         => [0, 1]
  [a + b, a]           => [2, 3]
  [a + b[..20], a]     => [1, 2]
  [a, "", a]           => [1, 1, 2]
  [a, a, a]            => [1, 1, 1]
}

test "a file is new if any of its first 32 bytes changes, even one that came after the first look" {
  at = each(0..=32)
  changed = (a + b)[..at] + "?" + (a + b)[at + 1..]
  expect rows_shown([a[..20], a + b, changed]) == [0, 2, if at < 32 { 4 } else { 2 }]
}

// Scraps of records, and how many of their bytes have been written at each look.
data File { scraps: List<(u8, u8)>, growth: List<u8> }

test "each look shows all that each file had at its last look" (files: List<File>) {
  var follower = Follower(), earlier = weatherlog.parse("").summarize(:months)
  for number, file in files {
    // Each file begins with a time of its own, so it can be told from the one before.
    rest = file.scraps.flat_map(((from, count)) => copy (b + c).bytes[from % 64..].first_items(count))
    log = concat(["@{number.zero_pad(8)}", a[9..], rest])
    var size = 9, shown = earlier
    for step in file.growth {
      size = min(size + step, log.size)
      shown = follower.look(log[..size])
      expect shown == earlier.combine(weatherlog.parse(log[..size]).summarize(:months))
    }

    earlier = shown
  }
}
END
stet test src/main.stet

cd "$package"
stet build examples/gaps.stet --dev --quiet -o "$folder/gaps"
"$folder/gaps" > "$folder/printed"
echo '1 gap' | diff - "$folder/printed"

# A reading with a damaged time or temperature, or in a cut-off record, mustn't widen a day's range.
stet build examples/chart.stet --dev --quiet -o "$folder/chart"
printf '%s\n' \
  '@29980800 T-0215,P101325;W00340' \
  '@29980801 T+9x03,P101324;W01200' \
  '@2998080? T-9000,P101324;W01200' \
  '@29982239 T-0010,P101324;W-----' \
  '@29982240 T+0100,P101324;W01200' > "$folder/log"
printf '@29982241 T+5000,P10' >> "$folder/log"
"$folder/chart" "$folder/log" > "$folder/printed"
diff - "$folder/printed" << 'END'
2027-01-02  -2.15 to  -0.10 °C, mean  -1.13 of 2  █████
2027-01-03   1.00 to   1.00 °C, mean   1.00 of 1        █
1 undated row
row 1 has a damaged temperature, at byte 45
row 2 has a damaged time, at byte 72
row 3 has a damaged wind, at byte 122
the record at byte 160 is cut off
END

# Stray bytes cost no reading and are reported, and a CRLF is just a line end.
printf '%s\r\n' \
  '@29980800 T-0215,P101325;W00340' \
  '@29980801 ?T-0010,P101324;??W01200' > "$folder/log"
"$folder/chart" "$folder/log" > "$folder/printed"
diff - "$folder/printed" << 'END'
2027-01-02  -2.15 to  -0.10 °C, mean  -1.13 of 2  █████  1 row with stray bytes
row 1 has stray bytes, at byte 43
row 1 has stray bytes, at byte 59
END

# The clock resets, and the sensor is dead for an hour. Lines go earliest first, in local time.
printf '%s\n' \
  '@29981099 T+0100,P101325;W00340' \
  '@29981100 T-----,P101325;W00340' \
  '@00000000 T+0000,P101325;W00340' \
  '@00000001 T+0051,P101325;W00340' > "$folder/log"
{
  "$folder/chart" "$folder/log" --by hours --shift -300
  "$folder/chart" "$folder/log" --shift -300
  "$folder/chart" "$folder/log" --by months --shift -300
  "$folder/chart" "$folder/log" --by years --shift 60
} | grep -v '^row 1 has a damaged temperature' > "$folder/printed"
diff - "$folder/printed" << 'END'
1969-12-31 19:00   0.00 to   0.51 °C, mean   0.26 of 2  ██
2027-01-01 23:00   1.00 to   1.00 °C, mean   1.00 of 1    █
2027-01-02 00:00 no sound temperature
the time doesn't go forward in 1 row, first in row 2
1969-12-31   0.00 to   0.51 °C, mean   0.26 of 2  ██
2027-01-01   1.00 to   1.00 °C, mean   1.00 of 1    █
2027-01-02 no sound temperature
the time doesn't go forward in 1 row, first in row 2
1969-12   0.00 to   0.51 °C, mean   0.26 of 2  ██
2027-01   1.00 to   1.00 °C, mean   1.00 of 1    █
the time doesn't go forward in 1 row, first in row 2
1970   0.00 to   0.51 °C, mean   0.26 of 2  ██
2027   1.00 to   1.00 °C, mean   1.00 of 1    █
the time doesn't go forward in 1 row, first in row 2
END

# One line tells of the rows whose time doesn't go forward. They still count.
a='@29980800 T-0215,P101325;W00340'
b='@29980801 T+0500,P101324;W01200'
c='@30240000 T+3177,P098761;W01289'
{
  printf '%s\n' "$a" "$c" '@2998080x T+0500,P101324;W01200' "$a" "$b" "$b" > "$folder/log"
  "$folder/chart" "$folder/log" --by months
  printf '%s\n' "$a" "$b" "$c" > "$folder/log"
  "$folder/chart" "$folder/log" --by months
} | sed 's/  *\(█\)\{1,\}/ BAR/' > "$folder/printed"
diff - "$folder/printed" << 'END'
2027-01  -2.15 to   5.00 °C, mean   1.43 of 4 BAR
2027-07  31.77 to  31.77 °C, mean  31.77 of 1 BAR
1 undated row
the time doesn't go forward in 2 rows, first in row 3
row 2 has a damaged time, at byte 72
2027-01  -2.15 to   5.00 °C, mean   1.43 of 2 BAR
2027-07  31.77 to  31.77 °C, mean  31.77 of 1 BAR
END

# A period's line ends with how many of its rows have stray bytes, if any do.
printf '%s\n' \
  '@29980800 0000 T+3177,P098761;W01289' \
  '@29980801 ?T+0500,?P101324;W01200' \
  "$a" \
  "$c" \
  '@2998080x T+0500,?P101324;W01200' > "$folder/log"
{
  "$folder/chart" "$folder/log" --by months
  "$folder/chart" "$folder/log" --by months --highest 30
  "$folder/chart" "$folder/log" --by months --lowest 40
} | grep -v -e '^row ' -e '^the time ' | sed 's/  *\(█\)\{1,\}/ BAR/' > "$folder/printed"
diff - "$folder/printed" << 'END'
2027-01  -2.15 to  31.77 °C, mean  11.54 of 3 BAR  2 rows with stray bytes
2027-07  31.77 to  31.77 °C, mean  31.77 of 1 BAR
1 undated row
2027-01  -2.15 to   5.00 °C, mean   1.43 of 2 BAR  1 outlier, 2 rows with stray bytes
2027-07 no believable temperature, 1 outlier
1 undated row
2027-01 no believable temperature, 3 outliers, 2 rows with stray bytes
2027-07 no believable temperature, 1 outlier
1 undated row
END

printf '%s\n' '@29980800 T-----,P101325;?W00340' > "$folder/log"
"$folder/chart" "$folder/log" | grep -v '^row ' > "$folder/printed"
echo '2027-01-02 no sound temperature, 1 row with stray bytes' | diff - "$folder/printed"

# A period gets its line even if the whole log has no sound temperature.
printf '%s\n' '@29980800 T-----,P101325;W00340' > "$folder/log"
"$folder/chart" "$folder/log" > "$folder/printed"
diff - "$folder/printed" << 'END'
2027-01-02 no sound temperature
row 0 has a damaged temperature, at byte 12
END

# A line says how many outliers it leaves out, even if that's all of its temperatures.
printf '%s\n' \
  '@00000060 T+0210,P101325;W00340' \
  '@00000061 T+8500,P101326;W00350' \
  '@00000062 T+0215,P101327;W00360' > "$folder/log"
{
  "$folder/chart" "$folder/log" --by hours --highest 50
  "$folder/chart" "$folder/log" --by hours --lowest 90
  "$folder/chart" "$folder/log" --by hours --lowest 85 --highest 85
  "$folder/chart" "$folder/log" --by hours --lowest 2147483647
  "$folder/chart" "$folder/log" --by hours --highest -2147483648
} > "$folder/printed"
diff - "$folder/printed" << 'END'
1970-01-01 01:00   2.10 to   2.15 °C, mean   2.13 of 2  █  1 outlier
1970-01-01 01:00 no believable temperature, 3 outliers
1970-01-01 01:00  85.00 to  85.00 °C, mean  85.00 of 1  █  2 outliers
1970-01-01 01:00 no believable temperature, 3 outliers
1970-01-01 01:00 no believable temperature, 3 outliers
END

# An outlier moves no bar, and lines without one don't mention them.
printf '%s\n' \
  '@00000000 T-9999,P101325;W00340' \
  '@00000001 T+0100,P101325;W00340' \
  '@00000060 T+0000,P101325;W00340' \
  '@00000120 T-----,P101325;W00340' \
  '@00000180 T-----,P101325;W00340' \
  '@00000181 T-4001,P101325;W00340' > "$folder/log"
"$folder/chart" "$folder/log" --by hours --lowest -40 --highest 50 > "$folder/printed"
diff - "$folder/printed" << 'END'
1970-01-01 00:00   1.00 to   1.00 °C, mean   1.00 of 1    █  1 outlier
1970-01-01 01:00   0.00 to   0.00 °C, mean   0.00 of 1  █
1970-01-01 02:00 no sound temperature
1970-01-01 03:00 no believable temperature, 1 outlier
row 3 has a damaged temperature, at byte 108
row 4 has a damaged temperature, at byte 140
END

: > "$folder/log"
"$folder/chart" "$folder/log" > "$folder/printed"
diff /dev/null "$folder/printed"

# The made-up log has two weeks, and three garbled fields.
"$folder/chart" > "$folder/printed"
test "$(grep -c '^2008-01-.*█$' "$folder/printed")" = 14
test "$(grep -c '^row .* has a damaged' "$folder/printed")" = 3

# Given two logs, as a shell's *.log can, it refuses them and draws nothing.
status=0
"$folder/chart" "$folder/log" "$folder/log" > "$folder/printed" 2> /dev/null || status=$?
diff /dev/null "$folder/printed"
test "$status" = 2

# So it does with a shift, a period or a range that isn't allowed.
for option in '--shift 1441' '--shift -1441' '--by weeks' '--lowest 10 --highest 5' '--lowest 1.5'; do
  status=0
  "$folder/chart" $option > "$folder/printed" 2> /dev/null || status=$?
  diff /dev/null "$folder/printed"
  test "$status" = 2
done
