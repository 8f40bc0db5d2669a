#!/bin/sh
# Runs the built trial, and so the real vector instructions. It exits with 1 on any wrong answer.
set -e

report=$("$PROGRAM")
echo "$report"
echo "$report" | grep -q '^Made up 30,000,000 readings in 320,000,000 bytes\.$'
echo "$report" | grep -q '^Found 300 damaged fields\.$'

# Dense damage puts each wrong byte in each lane of a block. The counts aren't whole blocks.
"$PROGRAM" --records 1000003 --garbled 200000 --seed 1
"$PROGRAM" --records 100001 --garbled 100001 --seed 2
"$PROGRAM" --records 0 --garbled 0
