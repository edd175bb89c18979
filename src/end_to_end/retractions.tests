// How retractions travel, and what becomes of those that are refused.
import server/scenarios
import ../main { output_of }

with scenarios

test "a retraction overtakes its link, and laptops that differ are shown apart" {
  input = """
    laptops amal badr carla
    link amal a b 5 0 0 0
    retract badr amal:1
    meet amal carla for 3
    retract amal amal:1
    meet amal badr for 3
    meet carla badr for 3
    """
  expect output_of("run --messages", input) == """
    amal records amal:1, from a to b
    badr can't retract amal:1: it has no such link
      1. amal sends its summary: delivered
      2. carla sends its summary: delivered
      3. amal sends link amal:1: delivered
    amal meets carla: 3 sent, 0 lost, amal gains 0, carla gains 1
    amal retracts amal:1
      1. amal sends its summary: delivered
      2. badr sends its summary: delivered
      3. amal sends retraction of amal:1: delivered
    amal meets badr: 3 sent, 0 lost, amal gains 0, badr gains 1, amal still lacks 1, badr still lacks 1
      1. carla sends its summary: delivered
      2. badr sends its summary: delivered
      3. carla sends link amal:1: delivered
    carla meets badr: 3 sent, 0 lost, carla gains 0, badr gains 1, carla still lacks 2
    end of script
    == amal, badr: 2 scans in 2 unconnected groups, 0 loops over 10 mm
    frame of a
      scan  x  y  z  turns  placed from
      a     0  0  0      0  -
    frame of b
      scan  x  y  z  turns  placed from
      b     0  0  0      0  -
    == carla: 2 scans in 1 group, 0 loops over 10 mm
    frame of a
      scan  x  y  z  turns  placed from
      a     0  0  0      0  -
      b     5  0  0      0  a (amal:1)

    """
}

test "a peer that misses a retraction uses its link until the next contact" {
  input = """
    laptops a b
    link a x y 1000 0 0 0
    retract a a:1
    retract b a:1
    meet a b for 5 lose 3
    show b
    meet b a
    """
  expect output_of("run --messages", input) == """
    a records a:1, from x to y
    a retracts a:1
    b can't retract a:1: it has no such link
      1. a sends its summary: delivered
      2. b sends its summary: delivered
      3. a sends retraction of a:1: lost
      4. b sends blank b:1: delivered
      5. a sends link a:1: delivered
    a meets b: 5 sent, 1 lost, a gains 1, b gains 1, b still lacks 1
    == b: 2 scans in 1 group, 0 loops over 10 mm
    frame of x
      scan     x  y  z  turns  placed from
      x        0  0  0      0  -
      y     1000  0  0      0  x (a:1)
      1. b sends its summary: delivered
      2. a sends its summary: delivered
      3. b sends "up to date": delivered
      4. a sends retraction of a:1: delivered
      5. b sends its summary: delivered
      6. a sends "up to date": delivered
    b meets a: 6 sent, 0 lost, b gains 1, a gains 0
    end of script
    == a, b: 2 scans in 2 unconnected groups, 0 loops over 10 mm
    frame of x
      scan  x  y  z  turns  placed from
      x     0  0  0      0  -
    frame of y
      scan  x  y  z  turns  placed from
      y     0  0  0      0  -

    """
}

test "a refused retraction doesn't change which link a later one withdraws" {
  (fault, ending) = each(
    ("", ""),
    ("lose 3", "== badr never retracted amal:1: it had no such link when it tried\n"),
  )
  input = """
    laptops amal badr
    link amal a b 1 0 0 0
    meet amal badr for 3 {fault}
    retract badr amal:1
    link badr c d 999 0 0 0
    link badr c d 5 0 0 0
    retract badr badr:2
    """
  expect output_of("run", input).ends_with("\n  d     5  0  0      0  c (badr:3)\n{ending}")
}

test "a refused retraction is passed on as a blank, and withdraws nothing" {
  input = "laptops amal badr\nlink amal a b 1 0 0 0\nretract badr amal:1\nmeet amal badr"
  stdout = output_of("run --messages", input)
  expect stdout.contains("4. badr sends blank badr:1: delivered")
  expect stdout.contains("== amal, badr: 2 scans in 1 group")
}

test "the last lines list each refused retraction once, in order" {
  input = """
    laptops a b
    link a x y 1000 0 0 0
    link a y z 500 0 0 0
    retract b a:9
    retract b a:1
    retract b a:2
    retract a b:1
    retract b a:1
    retract a a:2
    sync
    """
  expect output_of("run --audit", input) == """
    a records a:1, from x to y
    a records a:2, from y to z
    b can't retract a:9: it has no such link
    b can't retract a:1: it has no such link
    b can't retract a:2: it has no such link
    a can't retract b:1: it has no such link
    b can't retract a:1: it has no such link
    a retracts a:2
    all laptops sync by cable
    end of script
    == a, b: 3 scans in 2 unconnected groups, 0 loops over 10 mm
    frame of x
      scan     x  y  z  turns  placed from
      x        0  0  0      0  -
      y     1000  0  0      0  x (a:1)
    frame of z
      scan  x  y  z  turns  placed from
      z     0  0  0      0  -
    == audit of a, b: 1 link, 0 cleared, 0 in doubt, 1 unchecked
    unchecked a:1, from x to y, holds 1 scan
    == b never retracted a:9: it had no such link when it tried
    == b never retracted a:1: it had no such link when it tried
    == a never retracted b:1: it had no such link when it tried

    """
}

test "a refused retraction is only made good by one that its own laptop has saved" {
  input = """
    laptops a b
    link a x y 1000 0 0 0
    link a y z 500 0 0 0
    retract b a:1
    retract b a:2
    meet a b
    retract b a:1
    retract a a:2
    """
  expect output_of("run", input) == """
    a records a:1, from x to y
    a records a:2, from y to z
    b can't retract a:1: it has no such link
    b can't retract a:2: it has no such link
    a meets b: 10 sent, 0 lost, a gains 2, b gains 2
    b retracts a:1
    a retracts a:2
    end of script
    == a: 3 scans in 2 unconnected groups, 0 loops over 10 mm
    frame of x
      scan     x  y  z  turns  placed from
      x        0  0  0      0  -
      y     1000  0  0      0  x (a:1)
    frame of z
      scan  x  y  z  turns  placed from
      z     0  0  0      0  -
    == b: 3 scans in 2 unconnected groups, 0 loops over 10 mm
    frame of x
      scan  x  y  z  turns  placed from
      x     0  0  0      0  -
    frame of y
      scan    x  y  z  turns  placed from
      y       0  0  0      0  -
      z     500  0  0      0  y (a:2)
    == b never retracted a:2: it had no such link when it tried

    """
}
