#!/bin/sh
# Runs README.md's examples as a user would. It exits with 1, and names the example, if one doesn't
# print what the page shows.
set -e

package=$PWD
folder=$(mktemp -d)
trap 'rm -rf "$folder"' EXIT

# Each block of code becomes a file that's named for its heading and its language, such as
# Summaries.stet. So a heading has one example, and its text block is what that prints.
mkdir "$folder/blocks"
awk -v folder="$folder/blocks" '
  /^```/ { file = file ? "" : folder "/" heading "." substr($0, 4); next }
  file { print > file; next }
  sub(/^#+ /, "") { heading = $0 }' README.md

# Takes the check's name, and the files with what's wanted and what was found.
compare() {
  diff "$2" "$3" || { echo "failed: $1"; exit 1; }
  echo "passed: $1"
}

for example in "$folder"/blocks/*.sh; do
  sh "$example" > "$folder/printed"
  compare "$(basename "$example" .sh)" "${example%.sh}.text" "$folder/printed"
done

compare "the log is examples/station.log" examples/station.log "$folder"/blocks/*.log

mkdir "$folder/user"
cd "$folder/user"
stet new . tool empty > /dev/null
stet add "$package" home/weatherlog > /dev/null
cp "$package/examples/station.log" .
for example in "$folder"/blocks/*.stet; do
  cp "$example" src/main.stet
  stet needs --fix > /dev/null
  stet run > "$folder/printed"
  compare "$(basename "$example" .stet)" "${example%.stet}.text" "$folder/printed"
done

# Users copy the Follower from the page, so that has to be the one that's tested.
sed 's|^import weatherlog|import home/weatherlog|' "$package/examples/follower.stet" > tested.stet
compare "the Follower is examples/follower.stet's" tested.stet \
  "$(grep -l '^type Follower' "$folder"/blocks/*.stet)"
