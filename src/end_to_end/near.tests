// The `near` line.
import server/scenarios
import ../main { output_of, refusal_of, tomb_survey }

with scenarios

test "`near` gives each neighbor's offset along the scan's own axes" {
  input = """
    laptops amal
    link amal door hall 4000 0 -500 1
    link amal hall well 1000 0 0 0
    near amal hall 5000
    near amal door 5000
    near amal well 999
    """
  expect output_of("run", input) == """
    amal records amal:1, from door to hall
    amal records amal:2, from hall to well
    == near hall, for amal: 2 scans within 5000 mm
      well, 1000 mm away, at 1000 0 0 0
      door, 4032 mm away, at 0 4000 500 3
    == near door, for amal: 2 scans within 5000 mm
      hall, 4032 mm away, at 4000 0 -500 1
      well, 4154 mm away, at 4000 1000 -500 1
    == near well, for amal: 0 scans within 999 mm
    end of script
    == amal: 3 scans in 1 group, 0 loops over 10 mm
    frame of door
      scan     x     y     z  turns  placed from
      door     0     0     0      0  -
      hall  4000     0  -500      1  door (amal:1)
      well  4000  1000  -500      1  hall (amal:2)

    """
}

test "`near` lists a scan at exactly the limit, and none that's a fraction further" {
  input = """
    laptops t
    # b is exactly 1300 mm from m, and a is a little further.
    link t m b 300 400 1200 2
    link t m a 1300 1 0 -1
    near t m 1299
    near t m 1300
    near t m 1301
    near t a 1301
    """
  expect output_of("run", input) == """
    t records t:1, from m to b
    t records t:2, from m to a
    == near m, for t: 0 scans within 1299 mm
    == near m, for t: 1 scan within 1300 mm
      b, 1300 mm away, at 300 400 1200 2
    == near m, for t: 2 scans within 1301 mm
      b, 1300 mm away, at 300 400 1200 2
      a, 1301 mm away, at 1300 1 0 3
    == near a, for t: 1 scan within 1301 mm
      m, 1301 mm away, at 1 -1300 0 1
    end of script
    == t: 3 scans in 1 group, 0 loops over 10 mm
    frame of a
      scan     x      y     z  turns  placed from
      a        0      0     0      0  -
      b     -399  -1000  1200      3  m (t:1)
      m        1  -1300     0      1  a (t:2)

    """
}

test "neighbors with the same printed distance go by name" {
  input = """
    laptops t
    # s2 is a little nearer than s10 and Z, but all three print as 1001 mm.
    link t m s2 1000 1 0 0
    link t m s10 0 -1001 0 1
    link t Z m 0 0 1001 3
    link t m twin 0 0 0 2
    near t m 2000
    near t m 0
    """
  expect output_of("run", input) == """
    t records t:1, from m to s2
    t records t:2, from m to s10
    t records t:3, from Z to m
    t records t:4, from m to twin
    == near m, for t: 4 scans within 2000 mm
      twin, 0 mm away, at 0 0 0 2
      Z, 1001 mm away, at 0 0 -1001 1
      s10, 1001 mm away, at 0 -1001 0 1
      s2, 1001 mm away, at 1000 1 0 0
    == near m, for t: 1 scan within 0 mm
      twin, 0 mm away, at 0 0 0 2
    end of script
    == t: 5 scans in 1 group, 0 loops over 10 mm
    frame of Z
      scan      x      y     z  turns  placed from
      Z         0      0     0      0  -
      m         0      0  1001      3  Z (t:3)
      s10   -1001      0  1001      0  m (t:2)
      s2        1  -1000  1001      3  m (t:1)
      twin      0      0  1001      1  m (t:4)

    """
}

test "`near` goes by that laptop's positions at that moment" {
  input = """
    laptops amal badr
    # It goes by the positions, not by the unused link amal:2, until badr:1 is retracted.
    link amal door hall 4000 0 -500 1
    link amal hall well 1000 0 0 0
    link badr door well 4030 1040 -500 1
    meet amal badr
    near amal hall 2000
    retract amal badr:1
    near amal hall 2000
    near badr hall 2000
    link amal door well 4002 1001 -500 1
    sync
    """
  expect output_of("run --audit", input) == """
    amal records amal:1, from door to hall
    amal records amal:2, from hall to well
    badr records badr:1, from door to well
    amal meets badr: 9 sent, 0 lost, amal gains 1, badr gains 2
    == near hall, for amal: 1 scan within 2000 mm
      well, 1041 mm away, at 1040 -30 0 0
    amal retracts badr:1
    == near hall, for amal: 1 scan within 2000 mm
      well, 1000 mm away, at 1000 0 0 0
    == near hall, for badr: 1 scan within 2000 mm
      well, 1041 mm away, at 1040 -30 0 0
    amal records amal:4, from door to well
    all laptops sync by cable
    end of script
    == amal, badr: 3 scans in 1 group, 0 loops over 10 mm
    frame of door
      scan     x     y     z  turns  placed from
      door     0     0     0      0  -
      hall  4000     0  -500      1  door (amal:1)
      well  4002  1001  -500      1  door (amal:4)
    == audit of amal, badr: 3 links, 3 cleared, 0 in doubt, 0 unchecked

    """
}

test "`near` leaves out other groups, including one that a retraction has split off" {
  input = """
    laptops a
    link a door hall 1000 0 0 0
    link a hall well 1000 0 0 0
    link a crypt niche 1000 0 0 0
    near a door 5000
    retract a a:2
    near a door 5000
    near a well 5000
    """
  expect output_of("run", input) == """
    a records a:1, from door to hall
    a records a:2, from hall to well
    a records a:3, from crypt to niche
    == near door, for a: 2 scans within 5000 mm
      hall, 1000 mm away, at 1000 0 0 0
      well, 2000 mm away, at 2000 0 0 0
    a retracts a:2
    == near door, for a: 1 scan within 5000 mm
      hall, 1000 mm away, at 1000 0 0 0
    == near well, for a: 0 scans within 5000 mm
    end of script
    == a: 5 scans in 3 unconnected groups, 0 loops over 10 mm
    frame of crypt
      scan      x  y  z  turns  placed from
      crypt     0  0  0      0  -
      niche  1000  0  0      0  crypt (a:3)
    frame of door
      scan     x  y  z  turns  placed from
      door     0  0  0      0  -
      hall  1000  0  0      0  door (a:1)
    frame of well
      scan  x  y  z  turns  placed from
      well  0  0  0      0  -

    """
}

test "a laptop can't look near a scan until it has heard of it" {
  input = """
    laptops amal badr
    link amal door well 4000 0 0 1
    link badr well crypt 500 0 -3000 2
    near amal crypt 10000
    near badr crypt 10000
    meet amal badr
    near amal crypt 10000
    """
  expect output_of("run", input) == """
    amal records amal:1, from door to well
    badr records badr:1, from well to crypt
    amal can't look near crypt: it has no such scan
    == near crypt, for badr: 1 scan within 10000 mm
      well, 3042 mm away, at 500 0 3000 2
    amal meets badr: 8 sent, 0 lost, amal gains 1, badr gains 1
    == near crypt, for amal: 2 scans within 10000 mm
      well, 3042 mm away, at 500 0 3000 2
      door, 5025 mm away, at 500 -4000 3000 1
    end of script
    == amal, badr: 3 scans in 1 group, 0 loops over 10 mm
    frame of crypt
      scan     x      y     z  turns  placed from
      crypt    0      0     0      0  -
      door   500  -4000  3000      1  well (amal:1)
      well   500      0  3000      2  crypt (badr:1)

    """
}

test "`near` is exact at the largest limit" {
  input = """
    laptops t
    link t a b 2147483647 0 0 0
    link t b c 2147483647 2147483647 2147483647 1
    link t c d 2147483647 -2147483647 2147483647 0
    near t a 2147483647
    near t d 2147483647
    """
  expect output_of("run", input) == """
    t records t:1, from a to b
    t records t:2, from b to c
    t records t:3, from c to d
    == near a, for t: 1 scan within 2147483647 mm
      b, 2147483647 mm away, at 2147483647 0 0 0
    == near d, for t: 0 scans within 2147483647 mm
    end of script
    == t: 4 scans in 1 group, 0 loops over 10 mm
    frame of a
      scan           x           y           z  turns  placed from
      a              0           0           0      0  -
      b     2147483647           0           0      0  a (t:1)
      c     4294967294  2147483647  2147483647      1  b (t:2)
      d     6442450941  4294967294  4294967294      1  c (t:3)

    """
}

test "a negative limit for `near` is refused" {
  input = "laptops amal\nlink amal door hall 4000 0 0 0\nnear amal hall -1\n"
  expect refusal_of(input)
    == "scans: line 3: `-1` isn't a whole number of millimeters from 0 to 2147483647\n"
}

test "`near` changes nothing else that's printed" {
  input = tomb_survey.utf8_lossy().replace("\n", "\nnear amal burial 9000\nnear badr burial 9000\n")
  stdout = output_of("run --messages --audit", input)
  rest = stdout.lines().filter(line => {
    line.words().list() is not ["==", "near", ..]
      | [_, "can't", "look", ..]
      | [_, _, "mm", "away,", ..]
  })

  expect rest == output_of("run tomb --messages --audit").lines()
}
