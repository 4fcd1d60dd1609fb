#!/bin/sh
# Runs the busy server. The digest is the one that the kernel gave before it was tuned.
set -e

stet build bench/busy_server.stet -o tmp/busy_server
tmp/busy_server > tmp/busy_server.txt
cat tmp/busy_server.txt
grep -qx '100 fallbacks, 0 refusals, digest 2115580865009259090' tmp/busy_server.txt
