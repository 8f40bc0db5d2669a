#!/bin/sh
# Proves examples/gaps.stet and a use of summaries in a project of its own, as a user would. There
# the package's claims are proved again, without proofs/found. Run it from the package's folder
# after changing a proof.
set -e

package=$PWD
folder=$(mktemp -d)
trap 'rm -rf "$folder"' EXIT
cd "$folder"
stet new . tool empty > /dev/null
stet add "$package" home/weatherlog > /dev/null
sed 's|^import weatherlog|import home/weatherlog|' "$package/examples/gaps.stet" > src/main.stet
cat >> src/main.stet << 'END'

pub fn summarize_both(a: Readings, b: Readings, highest: Int) -> weatherlog.Summary {
  spec a_rows = weatherlog.rows_of(a)
  spec b_rows = weatherlog.rows_of(b)
  spec asked = weatherlog.Ranges { wind: weatherlog.Range { highest } }
  claim succeeds and weatherlog.is_summary_of(result, a_rows + b_rows, :months, 60, asked)
  claim never panics

  ranges = weatherlog.Ranges { wind: weatherlog.Range { highest } }
  (first, second) = (a.summarize(:months, 60, ranges), b.summarize(:months, 60, ranges))
  proof weatherlog.combining_keeps_every_row(first, second, a_rows, b_rows, :months, 60, ranges)
  first.combine(second)
}
END
stet prove --fresh
