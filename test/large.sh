#!/bin/sh
# Runs the built program, $PROGRAM, on surveys far larger than a tomb's.
set -e

expect_line() {
  grep -qxF -- "$1" out || { echo "expected this line: $1"; grep '^==' out; exit 1; }
}

# One loop of 100,000 links, each as long as a link can be, and all pointing the same way.
awk 'BEGIN {
  print "laptops amal badr"
  for (i = 0; i < 100000; i++) {
    print "link", (i % 2 ? "badr" : "amal"), "s" i, "s" (i + 1) % 100000, "-2147483648 0 0 0"
  }
  print "faults loss 30 delay 10 repeat 10"
  print "meet amal badr for 50000 crash badr"
  print "meet amal badr"
  print "sync"
  print "show badr"
  print "audit badr"
  print "retract amal badr:1"
  print "retract badr amal:25000"
  print "sync"
}' > ring
"$PROGRAM" run ring --audit > out
expect_line '== badr: 100,000 scans in 1 group, 1 loop over 10 mm'
expect_line 'loop closed by amal:25001 misses by 214748364800000 mm'
expect_line '== amal, badr: 100,000 scans in 2 unconnected groups, 0 loops over 10 mm'
expect_line '== audit of badr: 100,000 links, 0 cleared, 100,000 in doubt, 0 unchecked'
expect_line 'measure again, for 1 loop closed by amal:25001'
expect_line '== audit of amal, badr: 99,998 links, 0 cleared, 0 in doubt, 99,998 unchecked'
expect_line 'unchecked amal:10001, from s20000 to s20001, holds 19,999 scans'

# A long expedition, with about a thousand brief contacts.
"$PROGRAM" invent --scans 2000 --laptops 4 --noise 0 --mistakes 0 > expedition
"$PROGRAM" run --tolerance 0 < expedition > out
expect_line '== team1, team2, team3, team4: 2,001 scans in 1 group, 0 loops over 0 mm'

# Two corridors side by side, linked at every scan. Tracing each loop would take billions of steps.
awk 'BEGIN {
  print "laptops amal"
  for (i = 0; i < 50000; i++) {
    print "link amal a" i, "a" (i + 1), "1000 0 0 0"
    print "link amal", (i ? "b" i : "a0"), "b" (i + 1), 1000, (i ? 0 : 1000), "0 0"
    print "link amal a" (i + 1), "b" (i + 1), "0 1000 0 0"
  }
}' > corridors
timeout 60 "$PROGRAM" run corridors --audit > out
expect_line '== audit of amal: 150,000 links, 150,000 cleared, 0 in doubt, 0 unchecked'

# An invented survey with thousands of reported loops. Each is in exactly one task.
"$PROGRAM" invent --scans 10000 --laptops 1 --noise 50 | grep -v '^show' > noisy
"$PROGRAM" run noisy --audit > out
awk '/^loop closed/ { print $4 }' out | sort > reported
awk '/^measure again/ { for (i = 8; i <= NF; i++) print $i }' out | tr -d , | sort > assigned
[ "$(wc -l < reported)" -gt 2000 ]
cmp reported assigned

# 100,000 scans around one hub, which the largest limit only just reaches. Beyond them is a chain whose
# distances have squares that don't fit in 64 bits, and there's a second group that mustn't be listed.
awk 'BEGIN {
  print "laptops amal"
  for (i = 0; i < 100000; i++) {
    print "link amal hub s" i, "0 -2147483647 0 1"
    print "link amal", (i ? "t" (i - 1) : "hub"), "t" i, "2147483647 2147483647 2147483647 0"
  }
  print "link amal x y 1 0 0 0"
  print "near amal hub 2147483646"
  print "near amal hub 2147483647"
  print "near amal s7 2147483647"
  print "near amal t99999 2147483647"
}' > hub
timeout 60 "$PROGRAM" run hub > out
expect_line '== near hub, for amal: 0 scans within 2147483646 mm'
expect_line '== near hub, for amal: 100,000 scans within 2147483647 mm'
expect_line '  s7, 2147483647 mm away, at 0 -2147483647 0 1'
expect_line '== near s7, for amal: 100,000 scans within 2147483647 mm'
expect_line '  hub, 2147483647 mm away, at 2147483647 0 0 3'
expect_line '== near t99999, for amal: 0 scans within 2147483647 mm'
[ "$(grep -c ' mm away, ' out)" -eq 200000 ]

# 100,000 Arabic names, and a refused retraction for each link. All but the last are made good.
awk 'BEGIN {
  print "laptops amal badr"
  for (i = 1; i <= 100000; i++) {
    print "link amal door قاعة" i, "1000 0 0 0"
    print "retract badr amal:" i
  }
  for (i = 1; i < 100000; i++) print "retract amal amal:" i
  print "meet amal badr for 4"
  print "sync"
}' > refusals
timeout 60 "$PROGRAM" run refusals > out
gains='amal meets badr: 4 sent, 0 lost, amal gains 1, badr gains 1'
expect_line "$gains, amal still lacks 99999, badr still lacks 199998"
expect_line '== badr never retracted amal:100000: it had no such link when it tried'
[ "$(grep -c ' never retracted ' out)" -eq 1 ]
[ "$(grep -c "$(printf '\342\200\216')" out)" -eq 100000 ]
