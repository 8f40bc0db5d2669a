#!/bin/sh
# Compares the built parsers on large damaged logs. Only a built program reads on several cores at
# once. It exits with 1 if they disagree.
set -e

folder=$(mktemp -d)
trap 'rm -rf "$folder"' EXIT
stet build bench/load.stet --quiet -o "$folder/load"

"$folder/load" --parses 3 --check | grep '^319996699 bytes, 9999997 rows, 130817 damaged fields$'
for kind in worn sound garbled torn flickering uneven crlf strays blank noise; do
  "$folder/load" --kind $kind --records 1000003 --seed 1 --parses 3 --check
done

STET_CORES=1 "$folder/load" --records 1000003 --seed 2 --parses 1 --check
