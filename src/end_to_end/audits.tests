// The `audit` line, and `run --audit`.
import server/scenarios
import ../main { output_of, refusal_of, tomb_survey }

with scenarios

test "an audit finds a wrong link that's trusted, and clears its replacement" {
  input = """
    laptops amal
    # amal:1 is wrong and trusted, so it heads no reported loop.
    link amal door hall 4900 0 0 0
    link amal door stair 0 3000 0 0
    link amal stair hall 4000 -3000 0 0
    link amal door well 0 -3000 0 0
    link amal well hall 4000 3000 0 0
    audit amal
    retract amal amal:1
    link amal door hall 4000 0 0 0
    audit amal
    """
  expect output_of("run", input) == """
    amal records amal:1, from door to hall
    amal records amal:2, from door to stair
    amal records amal:3, from stair to hall
    amal records amal:4, from door to well
    amal records amal:5, from well to hall
    == audit of amal: 5 links, 0 cleared, 5 in doubt, 0 unchecked
    measure again, for 2 loops closed by amal:3, amal:5
      amal:1, from door to hall
    amal retracts amal:1
    amal records amal:7, from door to hall
    == audit of amal: 5 links, 5 cleared, 0 in doubt, 0 unchecked
    end of script
    == amal: 4 scans in 1 group, 0 loops over 10 mm
    frame of door
      scan      x      y  z  turns  placed from
      door      0      0  0      0  -
      hall   4000      0  0      0  door (amal:7)
      stair     0   3000  0      0  door (amal:2)
      well      0  -3000  0      0  door (amal:4)

    """
}

test "recording a measurement that confirms a link moves the audit on" {
  input = """
    laptops a b
    link a door hall 1000 0 0 0
    link a door hall 1500 0 0 0
    link a hall well 1000 0 0 0
    link a door well 7000 0 0 0
    audit a
    link a door hall 1002 0 0 0
    audit a
    retract a a:2
    link a door hall 999 0 0 0
    link a hall well 1001 0 0 0
    retract a a:4
    link a door well 2003 0 0 0
    audit a
    sync
    """
  expect output_of("run", input) == """
    a records a:1, from door to hall
    a records a:2, from door to hall
    a records a:3, from hall to well
    a records a:4, from door to well
    == audit of a: 4 links, 0 cleared, 4 in doubt, 0 unchecked
    measure again, for 2 loops closed by a:2, a:3
      a:1, from door to hall
    a records a:5, from door to hall
    == audit of a: 5 links, 2 cleared, 3 in doubt, 0 unchecked
    measure again, for 1 loop closed by a:2
      a:2, from door to hall
    measure again, for 1 loop closed by a:3
      a:3, from hall to well
      a:4, from door to well
    a retracts a:2
    a records a:7, from door to hall
    a records a:8, from hall to well
    a retracts a:4
    a records a:10, from door to well
    == audit of a: 6 links, 6 cleared, 0 in doubt, 0 unchecked
    all laptops sync by cable
    end of script
    == a, b: 3 scans in 1 group, 0 loops over 10 mm
    frame of door
      scan     x  y  z  turns  placed from
      door     0  0  0      0  -
      hall  1000  0  0      0  door (a:1)
      well  2003  0  0      0  door (a:10)

    """
}

test "a loop with two wrong links is in just one task" {
  input = """
    laptops t
    # t:1 and t:5 are wrong, and the loop that t:6 closes has both.
    link t a b 1500 0 0 0
    link t a b 1000 0 0 0
    link t b a -1000 0 0 0
    link t a d 0 0 1000 0
    link t a c 0 1300 0 0
    link t b c -1000 1000 0 0
    link t d c 0 1000 -1000 0
    link t a d 0 0 1002 0
    audit t
    """
  expect output_of("run", input) == """
    t records t:1, from a to b
    t records t:2, from a to b
    t records t:3, from b to a
    t records t:4, from a to d
    t records t:5, from a to c
    t records t:6, from b to c
    t records t:7, from d to c
    t records t:8, from a to d
    == audit of t: 8 links, 2 cleared, 6 in doubt, 0 unchecked
    measure again, for 3 loops closed by t:2, t:3, t:6
      t:1, from a to b
    measure again, for 1 loop closed by t:7
      t:5, from a to c
      t:7, from d to c
    end of script
    == t: 4 scans in 1 group, 4 loops over 10 mm
    frame of a
      scan     x     y     z  turns  placed from
      a        0     0     0      0  -
      b     1500     0     0      0  a (t:1)
      c        0  1300     0      0  a (t:5)
      d        0     0  1000      0  a (t:4)
    loop closed by t:2 misses by 500 mm
      a (t:2) b (t:1) a
    loop closed by t:3 misses by 500 mm
      b (t:3) a (t:1) b
    loop closed by t:6 misses by 584 mm
      b (t:6) c (t:5) a (t:1) b
    loop closed by t:7 misses by 300 mm
      d (t:7) c (t:5) a (t:4) d

    """
}

test "tasks are chosen over all groups" {
  input = """
    laptops t
    # Three groups. Tasks that tie go by their first link in doubt, not by their closing link.
    link t p q 1000 0 0 0
    link t a b 1000 0 0 0
    link t a b 1000 0 0 1
    link t p q 1020 0 0 0
    link t x y 1000 0 0 2
    link t x y 1000 0 0 0
    link t x y 1001 0 0 0
    """
  expect output_of("run --audit", input) == """
    t records t:1, from p to q
    t records t:2, from a to b
    t records t:3, from a to b
    t records t:4, from p to q
    t records t:5, from x to y
    t records t:6, from x to y
    t records t:7, from x to y
    end of script
    == t: 6 scans in 3 unconnected groups, 4 loops over 10 mm
    frame of a
      scan     x  y  z  turns  placed from
      a        0  0  0      0  -
      b     1000  0  0      0  a (t:2)
    frame of p
      scan     x  y  z  turns  placed from
      p        0  0  0      0  -
      q     1000  0  0      0  p (t:1)
    frame of x
      scan     x  y  z  turns  placed from
      x        0  0  0      0  -
      y     1000  0  0      2  x (t:5)
    loop closed by t:3 misses by 0 mm and 1 quarter turn
      a (t:3) b (t:2) a
    loop closed by t:4 misses by 20 mm
      p (t:4) q (t:1) p
    loop closed by t:6 misses by 0 mm and 2 quarter turns
      x (t:6) y (t:5) x
    loop closed by t:7 misses by 1 mm and 2 quarter turns
      x (t:7) y (t:5) x
    == audit of t: 7 links, 0 cleared, 7 in doubt, 0 unchecked
    measure again, for 2 loops closed by t:6, t:7
      t:5, from x to y
    measure again, for 1 loop closed by t:4
      t:1, from p to q
      t:4, from p to q
    measure again, for 1 loop closed by t:3
      t:2, from a to b
      t:3, from a to b

    """
}

test "unchecked links come in order of what they hold, and then of id" {
  input = """
    laptops t2 t10
    link t2 annex hall 1000 0 0 0
    link t2 hall well 1000 0 0 0
    link t2 stair well -1000 0 0 0
    link t2 stair crypt 1000 0 0 0
    link t2 crypt niche 0 1000 0 0
    link t2 stair niche 1000 1000 0 0
    link t10 shaft pit 0 0 -2000 0
    sync
    audit t10
    """
  expect output_of("run", input) == """
    t2 records t2:1, from annex to hall
    t2 records t2:2, from hall to well
    t2 records t2:3, from stair to well
    t2 records t2:4, from stair to crypt
    t2 records t2:5, from crypt to niche
    t2 records t2:6, from stair to niche
    t10 records t10:1, from shaft to pit
    all laptops sync by cable
    == audit of t10: 7 links, 3 cleared, 0 in doubt, 4 unchecked
    unchecked t2:3, from stair to well, holds 3 scans
    unchecked t2:2, from hall to well, holds 2 scans
    unchecked t10:1, from shaft to pit, holds 1 scan
    unchecked t2:1, from annex to hall, holds 1 scan
    end of script
    == t2, t10: 8 scans in 2 unconnected groups, 0 loops over 10 mm
    frame of annex
      scan      x     y  z  turns  placed from
      annex     0     0  0      0  -
      crypt  4000     0  0      0  stair (t2:4)
      hall   1000     0  0      0  annex (t2:1)
      niche  4000  1000  0      0  stair (t2:6)
      stair  3000     0  0      0  well (t2:3)
      well   2000     0  0      0  hall (t2:2)
    frame of pit
      scan   x  y     z  turns  placed from
      pit    0  0     0      0  -
      shaft  0  0  2000      0  pit (t10:1)

    """
}

test "--audit names the laptops that are shown together" {
  input = """
    laptops amal badr
    link amal door hall 4000 0 -500 1
    link amal hall well 1000 0 0 0
    link badr door well 4030 1040 -500 1
    link badr well crypt 0 0 -3000 0
    meet amal badr
    """
  expect output_of("run --audit", input) == """
    amal records amal:1, from door to hall
    amal records amal:2, from hall to well
    badr records badr:1, from door to well
    badr records badr:2, from well to crypt
    amal meets badr: 10 sent, 0 lost, amal gains 2, badr gains 2
    end of script
    == amal, badr: 4 scans in 1 group, 1 loop over 10 mm
    frame of crypt
      scan       x     y     z  turns  placed from
      crypt      0     0     0      0  -
      door   -1040  4030  3500      3  well (badr:1)
      hall   -1000     0  3000      0  well (amal:2)
      well       0     0  3000      0  crypt (badr:2)
    loop closed by amal:1 misses by 50 mm
      door (amal:1) hall (amal:2) well (badr:1) door
    == audit of amal, badr: 4 links, 0 cleared, 3 in doubt, 1 unchecked
    measure again, for 1 loop closed by amal:1
      amal:1, from door to hall
      amal:2, from hall to well
      badr:1, from door to well
    unchecked badr:2, from well to crypt, holds 1 scan

    """
}

test "--audit follows each block of the final report, and not `show`" {
  input = """
    laptops amal badr carla
    link amal door hall 4000 0 0 0
    link badr door hall 4003 4 0 0
    meet amal badr
    audit badr
    link badr hall door -4000 0 6 0
    retract amal badr:1
    show amal
    """
  expect output_of("run --tolerance 5 --audit", input) == """
    amal records amal:1, from door to hall
    badr records badr:1, from door to hall
    amal meets badr: 8 sent, 0 lost, amal gains 1, badr gains 1
    == audit of badr: 2 links, 2 cleared, 0 in doubt, 0 unchecked
    badr records badr:2, from hall to door
    amal retracts badr:1
    == amal: 2 scans in 1 group, 0 loops over 5 mm
    frame of door
      scan     x  y  z  turns  placed from
      door     0  0  0      0  -
      hall  4000  0  0      0  door (amal:1)
    end of script
    == amal: 2 scans in 1 group, 0 loops over 5 mm
    frame of door
      scan     x  y  z  turns  placed from
      door     0  0  0      0  -
      hall  4000  0  0      0  door (amal:1)
    == audit of amal: 1 link, 0 cleared, 0 in doubt, 1 unchecked
    unchecked amal:1, from door to hall, holds 1 scan
    == badr: 2 scans in 1 group, 1 loop over 5 mm
    frame of door
      scan     x  y  z  turns  placed from
      door     0  0  0      0  -
      hall  4000  0  0      0  door (amal:1)
    loop closed by badr:2 misses by 6 mm
      hall (badr:2) door (amal:1) hall
    == audit of badr: 3 links, 2 cleared, 1 in doubt, 0 unchecked
    measure again, for 1 loop closed by badr:2
      badr:2, from hall to door
    == carla: 0 scans in 0 unconnected groups, 0 loops over 5 mm
    == audit of carla: 0 links, 0 cleared, 0 in doubt, 0 unchecked

    """
}

test "audits change nothing else that's printed" {
  input = tomb_survey.utf8_lossy().replace("\n", "\naudit amal\naudit carla\n")
  audited = output_of("run --messages --audit", input)
  rest = audited.lines().filter(line => {
    line.words().list() is not ["==", "audit", ..]
      | ["measure" | "unchecked", ..]
      | [_, "from", _, "to", _]
  })

  expect rest == output_of("run tomb --messages").lines()
}

test "an audit of an unknown laptop is refused" {
  input = "laptops amal\nlink amal door hall 4000 0 0 0\naudit badr\n"
  expect refusal_of(input) == "scans: line 3: `badr` isn't on an earlier `laptops` line\n"
}
