#!/bin/sh
# Runs README.md's examples as a user would, and the programs in examples/. It exits with 1 if one
# prints anything else than it should.
set -e

package=$PWD
folder=$(mktemp -d)
trap 'rm -rf "$folder"' EXIT

# Prints README.md's block of code in this language that has this number, counting from 1.
readme_block() {
  awk -v fence="\`\`\`$1" -v wanted="$2" '
    $0 == fence { inside = (++seen == wanted); next }
    inside && /^```/ { exit }
    inside' "$package/README.md"
}

mkdir "$folder/user"
cd "$folder/user"
stet new . tool empty > /dev/null
stet add "$package" home/weatherlog > /dev/null
for number in 1 2 3 4; do
  readme_block stet $number > src/main.stet
  stet build src/main.stet --dev --quiet -o "$folder/readme"
  "$folder/readme" > "$folder/printed"
  readme_block text $number | diff - "$folder/printed"
done

# The last of those follows a file, and users copy it.
cat > src/main.tests << 'END'
const a = "@29980800 T-0215,P101325;W00340\n"
const b = "@29980801 T+0500,P101324;W01200\n"
const c = "@30240000 T+3177,P098761;W01289\n"
const unsettled = "@29980800 T-0215,P101325;W-----\n"

fn rows_shown(files: [Text]) -> List<Size> {
  var follower = Follower()
  files.map(file => follower.look(file).rows)
}

test rows_shown {
  [a, b + c, a, a + b] => [1, 3, 4, 5]
  [unsettled, b]       => [1, 2]
  [a[..20], a]         => [0, 1]
  [a + b, a]           => [2, 3]
  [a + b[..20], a]     => [1, 2]
  [a, "", a]           => [1, 1, 2]
  [a, a, a]            => [1, 1, 1]
}

test "a file is new if any of its first 32 bytes changes, even one that came after the first look" {
  at = each(0..=32)
  changed = (a + b)[..at] + "?" + (a + b)[at + 1..]
  expect rows_shown([a[..20], a + b, changed]) == [0, 2, if at < 32 { 4 } else { 2 }]
}

// Scraps of records, and how many of their bytes have been written at each look.
data File { scraps: List<(u8, u8)>, growth: List<u8> }

test "each look shows all that each file had at its last look" (files: List<File>) {
  var follower = Follower(), earlier = weatherlog.parse("").summarize(:months)
  for number, file in files {
    // Each file begins with a time of its own, so it can be told from the one before.
    rest = file.scraps.flat_map(((from, count)) => copy (b + c).bytes[from % 64..].first_items(count))
    log = concat(["@{number.zero_pad(8)}", a[9..], rest])
    var size = 9, shown = earlier
    for step in file.growth {
      size = min(size + step, log.size)
      shown = follower.look(log[..size])
      expect shown == earlier.combine(weatherlog.parse(log[..size]).summarize(:months))
    }

    earlier = shown
  }
}
END
stet test src/main.stet

cd "$package"
stet build examples/gaps.stet --dev --quiet -o "$folder/gaps"
"$folder/gaps" > "$folder/printed"
echo '1 gap' | diff - "$folder/printed"
