// The radio's faults, and what a `meet` line says is still lacking.
import server/scenarios
import ../main { output_of }

with scenarios

test "the seed changes what's lost, but not the positions after a sync" {
  first = output_of("run tomb --messages")
  second = output_of("run tomb --messages --seed 2")
  expect first != second
  expect first.cut_text("end of script").1 == second.cut_text("end of script").1
}

test "`faults` lasts until the next one, and doesn't affect a sync" {
  input = """
    laptops a b c
    link a x y 1000 0 0 1
    link c y z 500 0 0 0
    faults loss 100
    meet a c
    faults
    meet b c
    faults loss 100
    sync
    """
  expect output_of("run", input) == """
    a records a:1, from x to y
    c records c:1, from y to z
    a meets c: 10 sent, 10 lost, a gains 0, c gains 0, a still lacks 1, c still lacks 1
    b meets c: 6 sent, 0 lost, b gains 1, c gains 0
    all laptops sync by cable
    end of script
    == a, b, c: 3 scans in 1 group, 0 loops over 10 mm
    frame of x
      scan     x    y  z  turns  placed from
      x        0    0  0      0  -
      y     1000    0  0      1  x (a:1)
      z     1000  500  0      1  y (c:1)

    """
}

test "a contact that's cut short says what each laptop still lacks" {
  input = """
    laptops a b
    link a x y 1000 0 0 0
    link a y z 500 0 0 0
    link a z w 0 700 0 0
    link b x v 0 0 200 0
    meet b a for 0
    meet a b for 4 crash b
    meet a b for 3
    meet a b
    """
  expect output_of("run", input) == """
    a records a:1, from x to y
    a records a:2, from y to z
    a records a:3, from z to w
    b records b:1, from x to v
    b meets a: 0 sent, 0 lost, b gains 0, a gains 0, b still lacks 3, a still lacks 1
    a meets b: 4 sent, 0 lost, a gains 1, b crashes and keeps 0, b still lacks 3
    a meets b: 3 sent, 0 lost, a gains 0, b gains 1, b still lacks 2
    a meets b: 7 sent, 0 lost, a gains 0, b gains 2
    end of script
    == a, b: 5 scans in 1 group, 0 loops over 10 mm
    frame of v
      scan     x    y     z  turns  placed from
      v        0    0     0      0  -
      w     1500  700  -200      0  z (a:3)
      x        0    0  -200      0  v (b:1)
      y     1000    0  -200      0  x (a:1)
      z     1500    0  -200      0  y (a:2)

    """
}

test "a laptop that gives up on a poor radio is said to lack the rest" {
  input = "laptops a b\n{"link a x y 1000 0 0 0\n".repeat(20)}faults loss 25\nmeet a b"
  expect output_of("run --seed 953", input).lines()[20]
    == "a meets b: 44 sent, 16 lost, a gains 0, b gains 19, b still lacks 1"
}

test "what a laptop lacks includes retractions and blanks, and has no commas" {
  links = "link a x y 1000 0 0 0\n".repeat(998)
  input = "laptops a b\n{links}retract a a:1\nretract a b:1\nmeet a b for 0"
  expect output_of("run", input).lines()[1000]
    == "a meets b: 0 sent, 0 lost, a gains 0, b gains 0, b still lacks 1000"
}
