// These tests run the real main on a simulated machine.
import server/scenarios { CommandResult, run_command }

const tomb_survey: [u8] = embed "../examples/tomb.survey"
const tomb_output: [u8] = embed "../examples/tomb.out"

fn with_tool(scene: fn()) {
  scenarios.run(main, autostart: false, files: [("tomb", tomb_survey.utf8_lossy())], scene)
}

test "plays the example, from a file or standard input" with scenarios {
  with_tool(() => {
    expected = CommandResult { stdout: tomb_output.utf8_lossy() }
    expect run_command("run tomb") == expected
    expect run_command("run", input: tomb_survey) == expected
  })
}

test "the tolerance decides which loops are reported" with scenarios {
  with_tool(() => {
    expect run_command("run tomb --tolerance 4").stdout.contains("carla:4 misses by 5 mm")
    expect not run_command("run tomb --tolerance 5").stdout.contains("carla:4 misses")
  })
}

test "the seed changes what's lost, but not the positions after a sync" with scenarios {
  with_tool(() => {
    first = run_command("run tomb --messages").stdout
    second = run_command("run tomb --messages --seed 2").stdout
    expect first != second
    expect first.cut_text("end of script").1 == second.cut_text("end of script").1
  })
}

test "a retraction overtakes its link, and laptops that differ are shown apart" with scenarios {
  input = """
    laptops amal badr carla
    link amal a b 5 0 0 0
    retract badr amal:1
    meet amal carla for 3
    retract amal amal:1
    meet amal badr for 3
    meet carla badr for 3
    """
  stdout = """
    amal records amal:1, from a to b
    badr can't retract amal:1: it has no such link
      1. amal sends its summary: delivered
      2. carla sends its summary: delivered
      3. amal sends link amal:1: delivered
    amal meets carla: 3 sent, 0 lost, amal gains 0, carla gains 1
    amal retracts amal:1
      1. amal sends its summary: delivered
      2. badr sends its summary: delivered
      3. amal sends retraction of amal:1: delivered
    amal meets badr: 3 sent, 0 lost, amal gains 0, badr gains 1
      1. carla sends its summary: delivered
      2. badr sends its summary: delivered
      3. carla sends link amal:1: delivered
    carla meets badr: 3 sent, 0 lost, carla gains 0, badr gains 1
    end of script
    == amal, badr: 2 scans in 2 unconnected groups, 0 loops over 10 mm
    frame of a
      scan  x  y  z  turns  placed from
      a     0  0  0      0  -
    frame of b
      scan  x  y  z  turns  placed from
      b     0  0  0      0  -
    == carla: 2 scans in 1 group, 0 loops over 10 mm
    frame of a
      scan  x  y  z  turns  placed from
      a     0  0  0      0  -
      b     5  0  0      0  a (amal:1)

    """
  with_tool(() => {
    expect run_command("run --messages", input: input) == CommandResult { stdout }
  })
}

test "a refused retraction doesn't change which link a later one withdraws" with scenarios {
  input = """
    laptops amal badr
    link amal a b 1 0 0 0
    meet amal badr for 3 {each("", "lose 3")}
    retract badr amal:1
    link badr c d 999 0 0 0
    link badr c d 5 0 0 0
    retract badr badr:2
    """
  with_tool(() => {
    expect run_command("run", input: input).stdout.lines().last()
      == "  d     5  0  0      0  c (badr:3)"
  })
}

test "a refused retraction is passed on as a blank, and withdraws nothing" with scenarios {
  input = "laptops amal badr\nlink amal a b 1 0 0 0\nretract badr amal:1\nmeet amal badr"
  with_tool(() => {
    stdout = run_command("run --messages", input: input).stdout
    expect stdout.contains("4. badr sends blank badr:1: delivered")
    expect stdout.contains("== amal, badr: 2 scans in 1 group")
  })
}

test "an invisible character in a name can't hide a loop" with scenarios {
  (hidden, code) = each(('\u{200b}', "200B"), ('\u{a0}', "00A0"))
  input = "laptops amal\nlink amal door hall 1000 0 0 0\nlink amal door hall{hidden} 1900 0 0 0"
  stderr = "scans: line 3: it has an invisible character, U+{code}\n"
  with_tool(() => {
    expect run_command("run", input: input) == CommandResult { exit_code: 1, stderr }
  })
}

test "two ways of typing an accent can't hide a loop" with scenarios {
  // The second pair has a shadda and a fatha, typed in either order.
  (one, other) = each(("entr\u{e9}e", "entre\u{301}e"), ("ممر\u{651}\u{64e}", "ممر\u{64e}\u{651}"))
  input = "laptops amal\nlink amal door {one} 1000 0 0 0\nlink amal door {other} 1900 0 0 0"
  with_tool(() => {
    expect run_command("run", input: input).stdout.contains("amal:2 misses by 900 mm")
  })
}

test "a carriage return can't hide a retraction in a comment" with scenarios {
  input = "laptops amal\nlink amal a b 1 0 0 0  # wrong\rretract amal amal:1\n"
  stderr = "scans: line 2: it has a line break that isn't LF or CR LF\n"
  with_tool(() => {
    expect run_command("run", input: input) == CommandResult { exit_code: 1, stderr }
  })
}

test "whatever ends a line, the next one is played or the script is refused" with scenarios {
  before = each("laptops amal", "faults", "# a remark", "laptops amal  # a remark")

  // These are all the line breaks that Unicode has.
  ending = each("\n", "\r\n", "\r", "\u{b}", "\u{c}", "\u{85}", "\u{2028}", "\u{2029}")
  with_tool(() => {
    outcome = run_command("run", input: "{before}{ending}sync\n")
    if ending is "\n" | "\r\n" {
      expect outcome.exit_code == 0 and outcome.stdout.starts_with("all laptops sync by cable\n")
      expect outcome == run_command("run", input: "{before}\nsync\n")
    } else {
      expect outcome.exit_code == 1 and outcome.stdout == ""
    }
  })
}

test "an invented script can be played" with scenarios {
  with_tool(() => {
    input = run_command("invent --laptops 2 --scans 5 --noise 0 --mistakes 0").stdout
    expect run_command("run", input: input).stdout
      .contains("== team1, team2: 6 scans in 1 group, 0 loops")
    expect run_command("invent --laptops 0").exit_code == 2
  })
}

test "an empty survey, and each exit code" with scenarios {
  with_tool(() => {
    expect run_command("run", input: "sync").stdout == "all laptops sync by cable\nend of script\n"
    expect run_command("run", input: "laptops a\nshow a\n\nsync a\n")
      == CommandResult { exit_code: 1, stderr: "scans: line 4: expected `sync`\n" }
    expect run_command("run x")
      == CommandResult { exit_code: 2, stderr: "scans: \"x\": no such file or folder\n" }
    expect run_command("run tomb --tolerance -1").exit_code == 2
  })
}
