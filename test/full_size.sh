#!/bin/sh
# Swaps policies and falls back with 100,000 tasks waiting. The benchmark checks its own results.
set -e

stet build bench/main.stet -o tmp/bench
tmp/bench > tmp/bench.txt
cat tmp/bench.txt

# 100,000 tasks make 391 batches of 256.
test "$(grep -c 'handing over .* 391 calls' tmp/bench.txt)" = 2
grep -q 'task 1 had waited .*, so the built-in policy took over from policy 3' tmp/bench.txt
