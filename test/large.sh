#!/bin/sh
# Runs the built program, $PROGRAM, on surveys far larger than a tomb's.
set -e

expect_line() {
  grep -qxF -- "$1" out || { echo "expected this line: $1"; grep '^==' out; exit 1; }
}

# One loop of 100,000 links, each as long as a link can be, and all pointing the same way.
awk 'BEGIN {
  print "laptops amal badr"
  for (i = 0; i < 100000; i++) {
    print "link", (i % 2 ? "badr" : "amal"), "s" i, "s" (i + 1) % 100000, "-2147483648 0 0 0"
  }
  print "faults loss 30 delay 10 repeat 10"
  print "meet amal badr for 50000 crash badr"
  print "meet amal badr"
  print "sync"
  print "show badr"
  print "retract amal badr:1"
  print "retract badr amal:25000"
  print "sync"
}' > ring
"$PROGRAM" run ring > out
expect_line '== badr: 100,000 scans in 1 group, 1 loop over 10 mm'
expect_line 'loop closed by amal:25001 misses by 214748364800000 mm'
expect_line '== amal, badr: 100,000 scans in 2 unconnected groups, 0 loops over 10 mm'

# A long expedition, with about a thousand brief contacts.
"$PROGRAM" invent --scans 2000 --laptops 4 --noise 0 --mistakes 0 > expedition
"$PROGRAM" run --tolerance 0 < expedition > out
expect_line '== team1, team2, team3, team4: 2,001 scans in 1 group, 0 loops over 0 mm'
