// These tests run the real main on a simulated machine.
import server/scenarios { CommandResult, run_command }

const tomb_survey: [u8] = embed "../examples/tomb.survey"
const tomb_output: [u8] = embed "../examples/tomb.out"

with scenarios

// Runs one command on a fresh machine, which has the example survey in a file called "tomb".
fn result_of(arguments: Str, input: [u8] = []) -> CommandResult {
  var outcome = CommandResult {}
  scenarios.run(main, autostart: false, files: [("tomb", tomb_survey)], () => {
    outcome = run_command(arguments, input: input)
  })

  outcome
}

// What a command prints. It has to succeed, with no message.
fn output_of(arguments: Str, input: [u8] = []) -> Text {
  outcome = result_of(arguments, input)
  expect outcome.exit_code == 0 and outcome.stderr == ""
  outcome.stdout
}

// The message for a script's mistake. The run has to exit with 1, and print nothing else.
fn refusal_of(input: [u8]) -> Text {
  outcome = result_of("run", input)
  expect outcome.exit_code == 1 and outcome.stdout == ""
  outcome.stderr
}

test "plays the example, from a file or standard input" {
  expected = tomb_output.utf8_lossy()
  expect output_of("run tomb") == expected
  expect output_of("run", tomb_survey) == expected
}

test "the tolerance decides which loops are reported" {
  expect output_of("run tomb --tolerance 4").contains("carla:4 misses by 5 mm")
  expect not output_of("run tomb --tolerance 5").contains("carla:4 misses")
}

test "the seed changes what's lost, but not the positions after a sync" {
  first = output_of("run tomb --messages")
  second = output_of("run tomb --messages --seed 2")
  expect first != second
  expect first.cut_text("end of script").1 == second.cut_text("end of script").1
}

test "a retraction overtakes its link, and laptops that differ are shown apart" {
  input = """
    laptops amal badr carla
    link amal a b 5 0 0 0
    retract badr amal:1
    meet amal carla for 3
    retract amal amal:1
    meet amal badr for 3
    meet carla badr for 3
    """
  expect output_of("run --messages", input) == """
    amal records amal:1, from a to b
    badr can't retract amal:1: it has no such link
      1. amal sends its summary: delivered
      2. carla sends its summary: delivered
      3. amal sends link amal:1: delivered
    amal meets carla: 3 sent, 0 lost, amal gains 0, carla gains 1
    amal retracts amal:1
      1. amal sends its summary: delivered
      2. badr sends its summary: delivered
      3. amal sends retraction of amal:1: delivered
    amal meets badr: 3 sent, 0 lost, amal gains 0, badr gains 1, amal still lacks 1, badr still lacks 1
      1. carla sends its summary: delivered
      2. badr sends its summary: delivered
      3. carla sends link amal:1: delivered
    carla meets badr: 3 sent, 0 lost, carla gains 0, badr gains 1, carla still lacks 2
    end of script
    == amal, badr: 2 scans in 2 unconnected groups, 0 loops over 10 mm
    frame of a
      scan  x  y  z  turns  placed from
      a     0  0  0      0  -
    frame of b
      scan  x  y  z  turns  placed from
      b     0  0  0      0  -
    == carla: 2 scans in 1 group, 0 loops over 10 mm
    frame of a
      scan  x  y  z  turns  placed from
      a     0  0  0      0  -
      b     5  0  0      0  a (amal:1)

    """
}

test "a refused retraction doesn't change which link a later one withdraws" {
  (fault, ending) = each(
    ("", ""),
    ("lose 3", "== badr never retracted amal:1: it had no such link when it tried\n"),
  )
  input = """
    laptops amal badr
    link amal a b 1 0 0 0
    meet amal badr for 3 {fault}
    retract badr amal:1
    link badr c d 999 0 0 0
    link badr c d 5 0 0 0
    retract badr badr:2
    """
  expect output_of("run", input).ends_with("\n  d     5  0  0      0  c (badr:3)\n{ending}")
}

test "a refused retraction is passed on as a blank, and withdraws nothing" {
  input = "laptops amal badr\nlink amal a b 1 0 0 0\nretract badr amal:1\nmeet amal badr"
  stdout = output_of("run --messages", input)
  expect stdout.contains("4. badr sends blank badr:1: delivered")
  expect stdout.contains("== amal, badr: 2 scans in 1 group")
}

test "an invisible character in a name can't hide a loop" {
  (hidden, code) = each(
    ('\u{200b}', "200B"),
    ('\u{a0}', "00A0"),
    ('\u{2800}', "2800"),
    ('\u{fff9}', "FFF9"),
    ('\u{13430}', "13430"),
  )
  input = "laptops amal\nlink amal door hall 1000 0 0 0\nlink amal door hall{hidden} 1900 0 0 0"
  expect refusal_of(input) == "scans: line 3: it has an invisible character, U+{code}\n"
}

test "two ways of typing an accent can't hide a loop" {
  // The second pair has a shadda and a fatha, typed in either order.
  (one, other) = each(("entr\u{e9}e", "entre\u{301}e"), ("ممر\u{651}\u{64e}", "ممر\u{64e}\u{651}"))
  input = "laptops amal\nlink amal door {one} 1000 0 0 0\nlink amal door {other} 1900 0 0 0"
  expect output_of("run", input).contains("amal:2 misses by 900 mm")
}

test "a carriage return can't hide a retraction in a comment" {
  input = "laptops amal\nlink amal a b 1 0 0 0  # wrong\rretract amal amal:1\n"
  expect refusal_of(input) == "scans: line 2: it has a line break that isn't LF or CR LF\n"
}

test "whatever ends a line, the next one is played or the script is refused" {
  before = each("laptops amal", "faults", "# a remark", "laptops amal  # a remark")

  // These are all the line breaks that Unicode has.
  ending = each("\n", "\r\n", "\r", "\u{b}", "\u{c}", "\u{85}", "\u{2028}", "\u{2029}")
  outcome = result_of("run", "{before}{ending}sync\n")
  if ending is "\n" | "\r\n" {
    expect outcome.exit_code == 0 and outcome.stdout.starts_with("all laptops sync by cable\n")
    expect outcome == result_of("run", "{before}\nsync\n")
  } else {
    expect outcome.exit_code == 1 and outcome.stdout == ""
  }
}

test "an invented script can be played" {
  input = output_of("invent --laptops 2 --scans 5 --noise 0 --mistakes 0")
  expect output_of("run", input).contains("== team1, team2: 6 scans in 1 group, 0 loops")
  expect result_of("invent --laptops 0").exit_code == 2
}

test "an empty survey, and each exit code" {
  expect output_of("run", "sync") == "all laptops sync by cable\nend of script\n"
  expect refusal_of("laptops a\nshow a\n\nsync a\n") == "scans: line 4: expected `sync`\n"
  expect result_of("run x")
    == CommandResult { exit_code: 2, stderr: "scans: \"x\": no such file or folder\n" }
  expect result_of("run tomb --tolerance -1").exit_code == 2
}

test "an audit finds a wrong link that's trusted, and clears its replacement" {
  input = """
    laptops amal
    # amal:1 is wrong and trusted, so it heads no reported loop.
    link amal door hall 4900 0 0 0
    link amal door stair 0 3000 0 0
    link amal stair hall 4000 -3000 0 0
    link amal door well 0 -3000 0 0
    link amal well hall 4000 3000 0 0
    audit amal
    retract amal amal:1
    link amal door hall 4000 0 0 0
    audit amal
    """
  expect output_of("run", input) == """
    amal records amal:1, from door to hall
    amal records amal:2, from door to stair
    amal records amal:3, from stair to hall
    amal records amal:4, from door to well
    amal records amal:5, from well to hall
    == audit of amal: 5 links, 0 cleared, 5 in doubt, 0 unchecked
    measure again, for 2 loops closed by amal:3, amal:5
      amal:1, from door to hall
    amal retracts amal:1
    amal records amal:7, from door to hall
    == audit of amal: 5 links, 5 cleared, 0 in doubt, 0 unchecked
    end of script
    == amal: 4 scans in 1 group, 0 loops over 10 mm
    frame of door
      scan      x      y  z  turns  placed from
      door      0      0  0      0  -
      hall   4000      0  0      0  door (amal:7)
      stair     0   3000  0      0  door (amal:2)
      well      0  -3000  0      0  door (amal:4)

    """
}

test "a loop with two wrong links is in just one task" {
  input = """
    laptops t
    # t:1 and t:5 are wrong, and the loop that t:6 closes has both.
    link t a b 1500 0 0 0
    link t a b 1000 0 0 0
    link t b a -1000 0 0 0
    link t a d 0 0 1000 0
    link t a c 0 1300 0 0
    link t b c -1000 1000 0 0
    link t d c 0 1000 -1000 0
    link t a d 0 0 1002 0
    audit t
    """
  expect output_of("run", input) == """
    t records t:1, from a to b
    t records t:2, from a to b
    t records t:3, from b to a
    t records t:4, from a to d
    t records t:5, from a to c
    t records t:6, from b to c
    t records t:7, from d to c
    t records t:8, from a to d
    == audit of t: 8 links, 2 cleared, 6 in doubt, 0 unchecked
    measure again, for 3 loops closed by t:2, t:3, t:6
      t:1, from a to b
    measure again, for 1 loop closed by t:7
      t:5, from a to c
      t:7, from d to c
    end of script
    == t: 4 scans in 1 group, 4 loops over 10 mm
    frame of a
      scan     x     y     z  turns  placed from
      a        0     0     0      0  -
      b     1500     0     0      0  a (t:1)
      c        0  1300     0      0  a (t:5)
      d        0     0  1000      0  a (t:4)
    loop closed by t:2 misses by 500 mm
      a (t:2) b (t:1) a
    loop closed by t:3 misses by 500 mm
      b (t:3) a (t:1) b
    loop closed by t:6 misses by 584 mm
      b (t:6) c (t:5) a (t:1) b
    loop closed by t:7 misses by 300 mm
      d (t:7) c (t:5) a (t:4) d

    """
}

test "unchecked links come in order of what they hold, and then of id" {
  input = """
    laptops t2 t10
    link t2 annex hall 1000 0 0 0
    link t2 hall well 1000 0 0 0
    link t2 stair well -1000 0 0 0
    link t2 stair crypt 1000 0 0 0
    link t2 crypt niche 0 1000 0 0
    link t2 stair niche 1000 1000 0 0
    link t10 shaft pit 0 0 -2000 0
    sync
    audit t10
    """
  expect output_of("run", input) == """
    t2 records t2:1, from annex to hall
    t2 records t2:2, from hall to well
    t2 records t2:3, from stair to well
    t2 records t2:4, from stair to crypt
    t2 records t2:5, from crypt to niche
    t2 records t2:6, from stair to niche
    t10 records t10:1, from shaft to pit
    all laptops sync by cable
    == audit of t10: 7 links, 3 cleared, 0 in doubt, 4 unchecked
    unchecked t2:3, from stair to well, holds 3 scans
    unchecked t2:2, from hall to well, holds 2 scans
    unchecked t10:1, from shaft to pit, holds 1 scan
    unchecked t2:1, from annex to hall, holds 1 scan
    end of script
    == t2, t10: 8 scans in 2 unconnected groups, 0 loops over 10 mm
    frame of annex
      scan      x     y  z  turns  placed from
      annex     0     0  0      0  -
      crypt  4000     0  0      0  stair (t2:4)
      hall   1000     0  0      0  annex (t2:1)
      niche  4000  1000  0      0  stair (t2:6)
      stair  3000     0  0      0  well (t2:3)
      well   2000     0  0      0  hall (t2:2)
    frame of pit
      scan   x  y     z  turns  placed from
      pit    0  0     0      0  -
      shaft  0  0  2000      0  pit (t10:1)

    """
}

test "an audit of an unknown laptop is refused" {
  input = "laptops amal\nlink amal door hall 4000 0 0 0\naudit badr\n"
  expect refusal_of(input) == "scans: line 3: `badr` isn't on an earlier `laptops` line\n"
}

test "--audit names the laptops that are shown together" {
  input = """
    laptops amal badr
    link amal door hall 4000 0 -500 1
    link amal hall well 1000 0 0 0
    link badr door well 4030 1040 -500 1
    link badr well crypt 0 0 -3000 0
    meet amal badr
    """
  expect output_of("run --audit", input) == """
    amal records amal:1, from door to hall
    amal records amal:2, from hall to well
    badr records badr:1, from door to well
    badr records badr:2, from well to crypt
    amal meets badr: 10 sent, 0 lost, amal gains 2, badr gains 2
    end of script
    == amal, badr: 4 scans in 1 group, 1 loop over 10 mm
    frame of crypt
      scan       x     y     z  turns  placed from
      crypt      0     0     0      0  -
      door   -1040  4030  3500      3  well (badr:1)
      hall   -1000     0  3000      0  well (amal:2)
      well       0     0  3000      0  crypt (badr:2)
    loop closed by amal:1 misses by 50 mm
      door (amal:1) hall (amal:2) well (badr:1) door
    == audit of amal, badr: 4 links, 0 cleared, 3 in doubt, 1 unchecked
    measure again, for 1 loop closed by amal:1
      amal:1, from door to hall
      amal:2, from hall to well
      badr:1, from door to well
    unchecked badr:2, from well to crypt, holds 1 scan

    """
}

test "--audit follows each block of the final report, and not `show`" {
  input = """
    laptops amal badr carla
    link amal door hall 4000 0 0 0
    link badr door hall 4003 4 0 0
    meet amal badr
    audit badr
    link badr hall door -4000 0 6 0
    retract amal badr:1
    show amal
    """
  expect output_of("run --tolerance 5 --audit", input) == """
    amal records amal:1, from door to hall
    badr records badr:1, from door to hall
    amal meets badr: 8 sent, 0 lost, amal gains 1, badr gains 1
    == audit of badr: 2 links, 2 cleared, 0 in doubt, 0 unchecked
    badr records badr:2, from hall to door
    amal retracts badr:1
    == amal: 2 scans in 1 group, 0 loops over 5 mm
    frame of door
      scan     x  y  z  turns  placed from
      door     0  0  0      0  -
      hall  4000  0  0      0  door (amal:1)
    end of script
    == amal: 2 scans in 1 group, 0 loops over 5 mm
    frame of door
      scan     x  y  z  turns  placed from
      door     0  0  0      0  -
      hall  4000  0  0      0  door (amal:1)
    == audit of amal: 1 link, 0 cleared, 0 in doubt, 1 unchecked
    unchecked amal:1, from door to hall, holds 1 scan
    == badr: 2 scans in 1 group, 1 loop over 5 mm
    frame of door
      scan     x  y  z  turns  placed from
      door     0  0  0      0  -
      hall  4000  0  0      0  door (amal:1)
    loop closed by badr:2 misses by 6 mm
      hall (badr:2) door (amal:1) hall
    == audit of badr: 3 links, 2 cleared, 1 in doubt, 0 unchecked
    measure again, for 1 loop closed by badr:2
      badr:2, from hall to door
    == carla: 0 scans in 0 unconnected groups, 0 loops over 5 mm
    == audit of carla: 0 links, 0 cleared, 0 in doubt, 0 unchecked

    """
}

test "tasks are chosen over all groups" {
  input = """
    laptops t
    # Three groups. Tasks that tie go by their first link in doubt, not by their closing link.
    link t p q 1000 0 0 0
    link t a b 1000 0 0 0
    link t a b 1000 0 0 1
    link t p q 1020 0 0 0
    link t x y 1000 0 0 2
    link t x y 1000 0 0 0
    link t x y 1001 0 0 0
    """
  expect output_of("run --audit", input) == """
    t records t:1, from p to q
    t records t:2, from a to b
    t records t:3, from a to b
    t records t:4, from p to q
    t records t:5, from x to y
    t records t:6, from x to y
    t records t:7, from x to y
    end of script
    == t: 6 scans in 3 unconnected groups, 4 loops over 10 mm
    frame of a
      scan     x  y  z  turns  placed from
      a        0  0  0      0  -
      b     1000  0  0      0  a (t:2)
    frame of p
      scan     x  y  z  turns  placed from
      p        0  0  0      0  -
      q     1000  0  0      0  p (t:1)
    frame of x
      scan     x  y  z  turns  placed from
      x        0  0  0      0  -
      y     1000  0  0      2  x (t:5)
    loop closed by t:3 misses by 0 mm and 1 quarter turn
      a (t:3) b (t:2) a
    loop closed by t:4 misses by 20 mm
      p (t:4) q (t:1) p
    loop closed by t:6 misses by 0 mm and 2 quarter turns
      x (t:6) y (t:5) x
    loop closed by t:7 misses by 1 mm and 2 quarter turns
      x (t:7) y (t:5) x
    == audit of t: 7 links, 0 cleared, 7 in doubt, 0 unchecked
    measure again, for 2 loops closed by t:6, t:7
      t:5, from x to y
    measure again, for 1 loop closed by t:4
      t:1, from p to q
      t:4, from p to q
    measure again, for 1 loop closed by t:3
      t:2, from a to b
      t:3, from a to b

    """
}

test "audits change nothing else that's printed" {
  input = tomb_survey.utf8_lossy().replace("\n", "\naudit amal\naudit carla\n")
  audited = output_of("run --messages --audit", input)
  rest = audited.lines().filter(line => {
    line.words().list() is not ["==", "audit", ..]
      | ["measure" | "unchecked", ..]
      | [_, "from", _, "to", _]
  })

  expect rest == output_of("run tomb --messages").lines()
}

test "`near` gives each neighbor's offset along the scan's own axes" {
  input = """
    laptops amal
    link amal door hall 4000 0 -500 1
    link amal hall well 1000 0 0 0
    near amal hall 5000
    near amal door 5000
    near amal well 999
    """
  expect output_of("run", input) == """
    amal records amal:1, from door to hall
    amal records amal:2, from hall to well
    == near hall, for amal: 2 scans within 5000 mm
      well, 1000 mm away, at 1000 0 0 0
      door, 4032 mm away, at 0 4000 500 3
    == near door, for amal: 2 scans within 5000 mm
      hall, 4032 mm away, at 4000 0 -500 1
      well, 4154 mm away, at 4000 1000 -500 1
    == near well, for amal: 0 scans within 999 mm
    end of script
    == amal: 3 scans in 1 group, 0 loops over 10 mm
    frame of door
      scan     x     y     z  turns  placed from
      door     0     0     0      0  -
      hall  4000     0  -500      1  door (amal:1)
      well  4000  1000  -500      1  hall (amal:2)

    """
}

test "`near` lists a scan at exactly the limit, and none that's a fraction further" {
  input = """
    laptops t
    # b is exactly 1300 mm from m, and a is a little further.
    link t m b 300 400 1200 2
    link t m a 1300 1 0 -1
    near t m 1299
    near t m 1300
    near t m 1301
    near t a 1301
    """
  expect output_of("run", input) == """
    t records t:1, from m to b
    t records t:2, from m to a
    == near m, for t: 0 scans within 1299 mm
    == near m, for t: 1 scan within 1300 mm
      b, 1300 mm away, at 300 400 1200 2
    == near m, for t: 2 scans within 1301 mm
      b, 1300 mm away, at 300 400 1200 2
      a, 1301 mm away, at 1300 1 0 3
    == near a, for t: 1 scan within 1301 mm
      m, 1301 mm away, at 1 -1300 0 1
    end of script
    == t: 3 scans in 1 group, 0 loops over 10 mm
    frame of a
      scan     x      y     z  turns  placed from
      a        0      0     0      0  -
      b     -399  -1000  1200      3  m (t:1)
      m        1  -1300     0      1  a (t:2)

    """
}

test "neighbors with the same printed distance go by name" {
  input = """
    laptops t
    # s2 is a little nearer than s10 and Z, but all three print as 1001 mm.
    link t m s2 1000 1 0 0
    link t m s10 0 -1001 0 1
    link t Z m 0 0 1001 3
    link t m twin 0 0 0 2
    near t m 2000
    near t m 0
    """
  expect output_of("run", input) == """
    t records t:1, from m to s2
    t records t:2, from m to s10
    t records t:3, from Z to m
    t records t:4, from m to twin
    == near m, for t: 4 scans within 2000 mm
      twin, 0 mm away, at 0 0 0 2
      Z, 1001 mm away, at 0 0 -1001 1
      s10, 1001 mm away, at 0 -1001 0 1
      s2, 1001 mm away, at 1000 1 0 0
    == near m, for t: 1 scan within 0 mm
      twin, 0 mm away, at 0 0 0 2
    end of script
    == t: 5 scans in 1 group, 0 loops over 10 mm
    frame of Z
      scan      x      y     z  turns  placed from
      Z         0      0     0      0  -
      m         0      0  1001      3  Z (t:3)
      s10   -1001      0  1001      0  m (t:2)
      s2        1  -1000  1001      3  m (t:1)
      twin      0      0  1001      1  m (t:4)

    """
}

test "`near` goes by that laptop's positions at that moment" {
  input = """
    laptops amal badr
    # It goes by the positions, not by the unused link amal:2, until badr:1 is retracted.
    link amal door hall 4000 0 -500 1
    link amal hall well 1000 0 0 0
    link badr door well 4030 1040 -500 1
    meet amal badr
    near amal hall 2000
    retract amal badr:1
    near amal hall 2000
    near badr hall 2000
    link amal door well 4002 1001 -500 1
    sync
    """
  expect output_of("run --audit", input) == """
    amal records amal:1, from door to hall
    amal records amal:2, from hall to well
    badr records badr:1, from door to well
    amal meets badr: 9 sent, 0 lost, amal gains 1, badr gains 2
    == near hall, for amal: 1 scan within 2000 mm
      well, 1041 mm away, at 1040 -30 0 0
    amal retracts badr:1
    == near hall, for amal: 1 scan within 2000 mm
      well, 1000 mm away, at 1000 0 0 0
    == near hall, for badr: 1 scan within 2000 mm
      well, 1041 mm away, at 1040 -30 0 0
    amal records amal:4, from door to well
    all laptops sync by cable
    end of script
    == amal, badr: 3 scans in 1 group, 0 loops over 10 mm
    frame of door
      scan     x     y     z  turns  placed from
      door     0     0     0      0  -
      hall  4000     0  -500      1  door (amal:1)
      well  4002  1001  -500      1  door (amal:4)
    == audit of amal, badr: 3 links, 3 cleared, 0 in doubt, 0 unchecked

    """
}

test "a laptop can't look near a scan until it has heard of it" {
  input = """
    laptops amal badr
    link amal door well 4000 0 0 1
    link badr well crypt 500 0 -3000 2
    near amal crypt 10000
    near badr crypt 10000
    meet amal badr
    near amal crypt 10000
    """
  expect output_of("run", input) == """
    amal records amal:1, from door to well
    badr records badr:1, from well to crypt
    amal can't look near crypt: it has no such scan
    == near crypt, for badr: 1 scan within 10000 mm
      well, 3042 mm away, at 500 0 3000 2
    amal meets badr: 8 sent, 0 lost, amal gains 1, badr gains 1
    == near crypt, for amal: 2 scans within 10000 mm
      well, 3042 mm away, at 500 0 3000 2
      door, 5025 mm away, at 500 -4000 3000 1
    end of script
    == amal, badr: 3 scans in 1 group, 0 loops over 10 mm
    frame of crypt
      scan     x      y     z  turns  placed from
      crypt    0      0     0      0  -
      door   500  -4000  3000      1  well (amal:1)
      well   500      0  3000      2  crypt (badr:1)

    """
}

test "`near` is exact at the largest limit" {
  input = """
    laptops t
    link t a b 2147483647 0 0 0
    link t b c 2147483647 2147483647 2147483647 1
    link t c d 2147483647 -2147483647 2147483647 0
    near t a 2147483647
    near t d 2147483647
    """
  expect output_of("run", input) == """
    t records t:1, from a to b
    t records t:2, from b to c
    t records t:3, from c to d
    == near a, for t: 1 scan within 2147483647 mm
      b, 2147483647 mm away, at 2147483647 0 0 0
    == near d, for t: 0 scans within 2147483647 mm
    end of script
    == t: 4 scans in 1 group, 0 loops over 10 mm
    frame of a
      scan           x           y           z  turns  placed from
      a              0           0           0      0  -
      b     2147483647           0           0      0  a (t:1)
      c     4294967294  2147483647  2147483647      1  b (t:2)
      d     6442450941  4294967294  4294967294      1  c (t:3)

    """
}

test "a negative limit for `near` is refused" {
  input = "laptops amal\nlink amal door hall 4000 0 0 0\nnear amal hall -1\n"
  expect refusal_of(input)
    == "scans: line 3: `-1` isn't a whole number of millimeters from 0 to 2147483647\n"
}

test "`near` changes nothing else that's printed" {
  input = tomb_survey.utf8_lossy().replace("\n", "\nnear amal burial 9000\nnear badr burial 9000\n")
  stdout = output_of("run --messages --audit", input)
  rest = stdout.lines().filter(line => {
    line.words().list() is not ["==", "near", ..]
      | [_, "can't", "look", ..]
      | [_, _, "mm", "away,", ..]
  })

  expect rest == output_of("run tomb --messages --audit").lines()
}

test "recording a measurement that confirms a link moves the audit on" {
  input = """
    laptops a b
    link a door hall 1000 0 0 0
    link a door hall 1500 0 0 0
    link a hall well 1000 0 0 0
    link a door well 7000 0 0 0
    audit a
    link a door hall 1002 0 0 0
    audit a
    retract a a:2
    link a door hall 999 0 0 0
    link a hall well 1001 0 0 0
    retract a a:4
    link a door well 2003 0 0 0
    audit a
    sync
    """
  expect output_of("run", input) == """
    a records a:1, from door to hall
    a records a:2, from door to hall
    a records a:3, from hall to well
    a records a:4, from door to well
    == audit of a: 4 links, 0 cleared, 4 in doubt, 0 unchecked
    measure again, for 2 loops closed by a:2, a:3
      a:1, from door to hall
    a records a:5, from door to hall
    == audit of a: 5 links, 2 cleared, 3 in doubt, 0 unchecked
    measure again, for 1 loop closed by a:2
      a:2, from door to hall
    measure again, for 1 loop closed by a:3
      a:3, from hall to well
      a:4, from door to well
    a retracts a:2
    a records a:7, from door to hall
    a records a:8, from hall to well
    a retracts a:4
    a records a:10, from door to well
    == audit of a: 6 links, 6 cleared, 0 in doubt, 0 unchecked
    all laptops sync by cable
    end of script
    == a, b: 3 scans in 1 group, 0 loops over 10 mm
    frame of door
      scan     x  y  z  turns  placed from
      door     0  0  0      0  -
      hall  1000  0  0      0  door (a:1)
      well  2003  0  0      0  door (a:10)

    """
}

test "an Arabic name is marked off from its row's numbers, and can be copied" {
  input = """
    laptops a b
    link a door قاعة 4000 250 -500 1
    link a \u{200e}قاعة\u{200e} بئر2 1000 0 0 0
    link a بئر2\u{200e} antechamber 0 0 -3000 0
    near a \u{200e}قاعة 1000
    sync
    """
  expect output_of("run", input) == """
    a records a:1, from door to قاعة
    a records a:2, from قاعة to بئر2
    a records a:3, from بئر2 to antechamber
    == near قاعة, for a: 1 scan within 1000 mm
      بئر2, 1000 mm away, at 1000 0 0 0
    all laptops sync by cable
    end of script
    == a, b: 4 scans in 1 group, 0 loops over 10 mm
    frame of antechamber
      scan             x     y     z  turns  placed from
      antechamber      0     0     0      0  -
      door         -1250  4000  3500      3  قاعة (a:1)
      \u{200e}بئر2\u{200e}             0     0  3000      0  antechamber (a:3)
      \u{200e}قاعة\u{200e}         -1000     0  3000      0  بئر2 (a:2)

    """
}

test "the last lines list each refused retraction once, in order" {
  input = """
    laptops a b
    link a x y 1000 0 0 0
    link a y z 500 0 0 0
    retract b a:9
    retract b a:1
    retract b a:2
    retract a b:1
    retract b a:1
    retract a a:2
    sync
    """
  expect output_of("run --audit", input) == """
    a records a:1, from x to y
    a records a:2, from y to z
    b can't retract a:9: it has no such link
    b can't retract a:1: it has no such link
    b can't retract a:2: it has no such link
    a can't retract b:1: it has no such link
    b can't retract a:1: it has no such link
    a retracts a:2
    all laptops sync by cable
    end of script
    == a, b: 3 scans in 2 unconnected groups, 0 loops over 10 mm
    frame of x
      scan     x  y  z  turns  placed from
      x        0  0  0      0  -
      y     1000  0  0      0  x (a:1)
    frame of z
      scan  x  y  z  turns  placed from
      z     0  0  0      0  -
    == audit of a, b: 1 link, 0 cleared, 0 in doubt, 1 unchecked
    unchecked a:1, from x to y, holds 1 scan
    == b never retracted a:9: it had no such link when it tried
    == b never retracted a:1: it had no such link when it tried
    == a never retracted b:1: it had no such link when it tried

    """
}

test "a refused retraction is only made good by one that its own laptop has saved" {
  input = """
    laptops a b
    link a x y 1000 0 0 0
    link a y z 500 0 0 0
    retract b a:1
    retract b a:2
    meet a b
    retract b a:1
    retract a a:2
    """
  expect output_of("run", input) == """
    a records a:1, from x to y
    a records a:2, from y to z
    b can't retract a:1: it has no such link
    b can't retract a:2: it has no such link
    a meets b: 10 sent, 0 lost, a gains 2, b gains 2
    b retracts a:1
    a retracts a:2
    end of script
    == a: 3 scans in 2 unconnected groups, 0 loops over 10 mm
    frame of x
      scan     x  y  z  turns  placed from
      x        0  0  0      0  -
      y     1000  0  0      0  x (a:1)
    frame of z
      scan  x  y  z  turns  placed from
      z     0  0  0      0  -
    == b: 3 scans in 2 unconnected groups, 0 loops over 10 mm
    frame of x
      scan  x  y  z  turns  placed from
      x     0  0  0      0  -
    frame of y
      scan    x  y  z  turns  placed from
      y       0  0  0      0  -
      z     500  0  0      0  y (a:2)
    == b never retracted a:2: it had no such link when it tried

    """
}

test "a contact that's cut short says what each laptop still lacks" {
  input = """
    laptops a b
    link a x y 1000 0 0 0
    link a y z 500 0 0 0
    link a z w 0 700 0 0
    link b x v 0 0 200 0
    meet b a for 0
    meet a b for 4 crash b
    meet a b for 3
    meet a b
    """
  expect output_of("run", input) == """
    a records a:1, from x to y
    a records a:2, from y to z
    a records a:3, from z to w
    b records b:1, from x to v
    b meets a: 0 sent, 0 lost, b gains 0, a gains 0, b still lacks 3, a still lacks 1
    a meets b: 4 sent, 0 lost, a gains 1, b crashes and keeps 0, b still lacks 3
    a meets b: 3 sent, 0 lost, a gains 0, b gains 1, b still lacks 2
    a meets b: 7 sent, 0 lost, a gains 0, b gains 2
    end of script
    == a, b: 5 scans in 1 group, 0 loops over 10 mm
    frame of v
      scan     x    y     z  turns  placed from
      v        0    0     0      0  -
      w     1500  700  -200      0  z (a:3)
      x        0    0  -200      0  v (b:1)
      y     1000    0  -200      0  x (a:1)
      z     1500    0  -200      0  y (a:2)

    """
}

test "a laptop that gives up on a poor radio is said to lack the rest" {
  input = "laptops a b\n{"link a x y 1000 0 0 0\n".repeat(20)}faults loss 25\nmeet a b"
  expect output_of("run --seed 953", input).lines()[20]
    == "a meets b: 44 sent, 16 lost, a gains 0, b gains 19, b still lacks 1"
}

test "what a laptop lacks includes retractions and blanks, and has no commas" {
  links = "link a x y 1000 0 0 0\n".repeat(998)
  input = "laptops a b\n{links}retract a a:1\nretract a b:1\nmeet a b for 0"
  expect output_of("run", input).lines()[1000]
    == "a meets b: 0 sent, 0 lost, a gains 0, b gains 0, b still lacks 1000"
}

test "a peer that misses a retraction uses its link until the next contact" {
  input = """
    laptops a b
    link a x y 1000 0 0 0
    retract a a:1
    retract b a:1
    meet a b for 5 lose 3
    show b
    meet b a
    """
  expect output_of("run --messages", input) == """
    a records a:1, from x to y
    a retracts a:1
    b can't retract a:1: it has no such link
      1. a sends its summary: delivered
      2. b sends its summary: delivered
      3. a sends retraction of a:1: lost
      4. b sends blank b:1: delivered
      5. a sends link a:1: delivered
    a meets b: 5 sent, 1 lost, a gains 1, b gains 1, b still lacks 1
    == b: 2 scans in 1 group, 0 loops over 10 mm
    frame of x
      scan     x  y  z  turns  placed from
      x        0  0  0      0  -
      y     1000  0  0      0  x (a:1)
      1. b sends its summary: delivered
      2. a sends its summary: delivered
      3. b sends "up to date": delivered
      4. a sends retraction of a:1: delivered
      5. b sends its summary: delivered
      6. a sends "up to date": delivered
    b meets a: 6 sent, 0 lost, b gains 1, a gains 0
    end of script
    == a, b: 2 scans in 2 unconnected groups, 0 loops over 10 mm
    frame of x
      scan  x  y  z  turns  placed from
      x     0  0  0      0  -
    frame of y
      scan  x  y  z  turns  placed from
      y     0  0  0      0  -

    """
}

test "`faults` lasts until the next one, and doesn't affect a sync" {
  input = """
    laptops a b c
    link a x y 1000 0 0 1
    link c y z 500 0 0 0
    faults loss 100
    meet a c
    faults
    meet b c
    faults loss 100
    sync
    """
  expect output_of("run", input) == """
    a records a:1, from x to y
    c records c:1, from y to z
    a meets c: 10 sent, 10 lost, a gains 0, c gains 0, a still lacks 1, c still lacks 1
    b meets c: 6 sent, 0 lost, b gains 1, c gains 0
    all laptops sync by cable
    end of script
    == a, b, c: 3 scans in 1 group, 0 loops over 10 mm
    frame of x
      scan     x    y  z  turns  placed from
      x        0    0  0      0  -
      y     1000    0  0      1  x (a:1)
      z     1000  500  0      1  y (c:1)

    """
}

test "`near` leaves out other groups, including one that a retraction has split off" {
  input = """
    laptops a
    link a door hall 1000 0 0 0
    link a hall well 1000 0 0 0
    link a crypt niche 1000 0 0 0
    near a door 5000
    retract a a:2
    near a door 5000
    near a well 5000
    """
  expect output_of("run", input) == """
    a records a:1, from door to hall
    a records a:2, from hall to well
    a records a:3, from crypt to niche
    == near door, for a: 2 scans within 5000 mm
      hall, 1000 mm away, at 1000 0 0 0
      well, 2000 mm away, at 2000 0 0 0
    a retracts a:2
    == near door, for a: 1 scan within 5000 mm
      hall, 1000 mm away, at 1000 0 0 0
    == near well, for a: 0 scans within 5000 mm
    end of script
    == a: 5 scans in 3 unconnected groups, 0 loops over 10 mm
    frame of crypt
      scan      x  y  z  turns  placed from
      crypt     0  0  0      0  -
      niche  1000  0  0      0  crypt (a:3)
    frame of door
      scan     x  y  z  turns  placed from
      door     0  0  0      0  -
      hall  1000  0  0      0  door (a:1)
    frame of well
      scan  x  y  z  turns  placed from
      well  0  0  0      0  -

    """
}

test "a file can have CR LF, comments, signs, leading zeros and accents" {
  lines = [
    "laptops a  # the only team",
    "",
    "link a door entr\u{e9}e +1000 0 0 -1",
    "link a door entre\u{301}e 01006 8 0 3",
    "link a door entr\u{e9}e 1010 1 0 3",
  ]
  stdout = """
    a records a:1, from door to entrée
    a records a:2, from door to entrée
    a records a:3, from door to entrée
    end of script
    == a: 2 scans in 1 group, 1 loop over 10 mm
    frame of door
      scan       x  y  z  turns  placed from
      door       0  0  0      0  -
      entrée  1000  0  0      3  door (a:1)
    loop closed by a:3 misses by 11 mm
      door (a:3) entrée (a:1) door

    """
  file = "{lines.join("\r\n")}\r\n"
  scenarios.run(main, autostart: false, files: [("day1.survey", file)], () => {
    expect run_command("run day1.survey") == CommandResult { stdout }
  })
}

test "a name that two teams both use joins their groups, with no loop" {
  input = """
    laptops a b
    link a door s1 1000 0 0 0
    link b crypt s1 0 2000 0 0
    link b S1 well 0 0 -3000 0
    sync
    """
  expect output_of("run", input) == """
    a records a:1, from door to s1
    b records b:1, from crypt to s1
    b records b:2, from S1 to well
    all laptops sync by cable
    end of script
    == a, b: 5 scans in 2 unconnected groups, 0 loops over 10 mm
    frame of S1
      scan  x  y      z  turns  placed from
      S1    0  0      0      0  -
      well  0  0  -3000      0  S1 (b:2)
    frame of crypt
      scan       x     y  z  turns  placed from
      crypt      0     0  0      0  -
      door   -1000  2000  0      0  s1 (a:1)
      s1         0  2000  0      0  crypt (b:1)

    """
}

test "a name with no right-to-left character gets no marks, even if it has no letters" {
  input = """
    laptops a
    link a 1 قاعة 4000 250 -500 1
    link a قاعة 12 7 8 9 0
    """
  expect output_of("run", input) == """
    a records a:1, from 1 to قاعة
    a records a:2, from قاعة to 12
    end of script
    == a: 3 scans in 1 group, 0 loops over 10 mm
    frame of 1
      scan     x    y     z  turns  placed from
      1        0    0     0      0  -
      12    3992  257  -491      1  قاعة (a:2)
      \u{200e}قاعة\u{200e}  4000  250  -500      1  1 (a:1)

    """
}

test "a mistake on a later line means that nothing is printed" {
  input = "laptops a\nlink a door hall 1000 0 0 0\nshow a\nlink a hall well 1000 0 0 90\n"
  expect refusal_of(input) == "scans: line 4: `90` isn't a number of quarter turns from -3 to 3\n"
}

test "a script that's missing is named" {
  stderr = "scans: \"missing.survey\": no such file or folder\n"
  expect result_of("run missing.survey") == CommandResult { exit_code: 2, stderr }
}
