// Which names mean the same scan, and how they're printed.
import server/scenarios
import ../main { output_of, refusal_of }

with scenarios

test "a name that two teams both use joins their groups, with no loop" {
  input = """
    laptops a b
    link a door s1 1000 0 0 0
    link b crypt s1 0 2000 0 0
    link b S1 well 0 0 -3000 0
    sync
    """
  expect output_of("run", input) == """
    a records a:1, from door to s1
    b records b:1, from crypt to s1
    b records b:2, from S1 to well
    all laptops sync by cable
    end of script
    == a, b: 5 scans in 2 unconnected groups, 0 loops over 10 mm
    frame of S1
      scan  x  y      z  turns  placed from
      S1    0  0      0      0  -
      well  0  0  -3000      0  S1 (b:2)
    frame of crypt
      scan       x     y  z  turns  placed from
      crypt      0     0  0      0  -
      door   -1000  2000  0      0  s1 (a:1)
      s1         0  2000  0      0  crypt (b:1)

    """
}

test "an invisible character in a name can't hide a loop" {
  (hidden, code) = each(
    ('\u{200b}', "200B"),
    ('\u{a0}', "00A0"),
    ('\u{2800}', "2800"),
    ('\u{fff9}', "FFF9"),
    ('\u{13430}', "13430"),
  )
  input = "laptops amal\nlink amal door hall 1000 0 0 0\nlink amal door hall{hidden} 1900 0 0 0"
  expect refusal_of(input) == "scans: line 3: it has an invisible character, U+{code}\n"
}

test "two ways of typing an accent can't hide a loop" {
  // The second pair has a shadda and a fatha, typed in either order.
  (one, other) = each(("entr\u{e9}e", "entre\u{301}e"), ("ممر\u{651}\u{64e}", "ممر\u{64e}\u{651}"))
  input = "laptops amal\nlink amal door {one} 1000 0 0 0\nlink amal door {other} 1900 0 0 0"
  expect output_of("run", input).contains("amal:2 misses by 900 mm")
}

test "an Arabic name is marked off from its row's numbers, and can be copied" {
  input = """
    laptops a b
    link a door قاعة 4000 250 -500 1
    link a \u{200e}قاعة\u{200e} بئر2 1000 0 0 0
    link a بئر2\u{200e} antechamber 0 0 -3000 0
    near a \u{200e}قاعة 1000
    sync
    """
  expect output_of("run", input) == """
    a records a:1, from door to قاعة
    a records a:2, from قاعة to بئر2
    a records a:3, from بئر2 to antechamber
    == near قاعة, for a: 1 scan within 1000 mm
      بئر2, 1000 mm away, at 1000 0 0 0
    all laptops sync by cable
    end of script
    == a, b: 4 scans in 1 group, 0 loops over 10 mm
    frame of antechamber
      scan             x     y     z  turns  placed from
      antechamber      0     0     0      0  -
      door         -1250  4000  3500      3  قاعة (a:1)
      \u{200e}بئر2\u{200e}             0     0  3000      0  antechamber (a:3)
      \u{200e}قاعة\u{200e}         -1000     0  3000      0  بئر2 (a:2)

    """
}

test "a name with no right-to-left character gets no marks, even if it has no letters" {
  input = """
    laptops a
    link a 1 قاعة 4000 250 -500 1
    link a قاعة 12 7 8 9 0
    """
  expect output_of("run", input) == """
    a records a:1, from 1 to قاعة
    a records a:2, from قاعة to 12
    end of script
    == a: 3 scans in 1 group, 0 loops over 10 mm
    frame of 1
      scan     x    y     z  turns  placed from
      1        0    0     0      0  -
      12    3992  257  -491      1  قاعة (a:2)
      \u{200e}قاعة\u{200e}  4000  250  -500      1  1 (a:1)

    """
}
