#!/bin/sh
# Runs the busy server. The digest is the one that the untuned kernel and plain policies give.
set -e

stet build bench/busy_server.stet -o tmp/busy_server
tmp/busy_server > tmp/busy_server.txt
cat tmp/busy_server.txt
grep -qx '100 fallbacks, 0 refusals, digest -6633240587821951047' tmp/busy_server.txt
