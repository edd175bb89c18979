// These tests run the real main on a simulated machine. They cover the commands, their exit codes
// and how a script is read. Those of other subjects are in end_to_end/, and use the helpers here.
import server/scenarios { CommandResult, run_command }

pub const tomb_survey: [u8] = embed "../examples/tomb.survey"
const tomb_output: [u8] = embed "../examples/tomb.out"

with scenarios

// Runs one command on a fresh machine, which has the example survey in a file called "tomb".
pub fn result_of(arguments: Str, input: [u8] = []) -> CommandResult {
  var outcome = CommandResult {}
  scenarios.run(main, autostart: false, files: [("tomb", tomb_survey)], () => {
    outcome = run_command(arguments, input: input)
  })

  outcome
}

// What a command prints. It has to succeed, with no message.
pub fn output_of(arguments: Str, input: [u8] = []) -> Text {
  outcome = result_of(arguments, input)
  expect outcome.exit_code == 0 and outcome.stderr == ""
  outcome.stdout
}

// The message for a script's mistake. The run has to exit with 1, and print nothing else.
pub fn refusal_of(input: [u8]) -> Text {
  outcome = result_of("run", input)
  expect outcome.exit_code == 1 and outcome.stdout == ""
  outcome.stderr
}

test "plays the example, from a file or standard input" {
  expected = tomb_output.utf8_lossy()
  expect output_of("run tomb") == expected
  expect output_of("run", tomb_survey) == expected
}

test "the tolerance decides which loops are reported" {
  expect output_of("run tomb --tolerance 4").contains("carla:4 misses by 5 mm")
  expect not output_of("run tomb --tolerance 5").contains("carla:4 misses")
}

test "an invented script can be played" {
  input = output_of("invent --laptops 2 --scans 5 --noise 0 --mistakes 0")
  expect output_of("run", input).contains("== team1, team2: 6 scans in 1 group, 0 loops")
  expect result_of("invent --laptops 0").exit_code == 2
}

test "an empty survey, and each exit code" {
  expect output_of("run", "sync") == "all laptops sync by cable\nend of script\n"
  expect refusal_of("laptops a\nshow a\n\nsync a\n") == "scans: line 4: expected `sync`\n"
  expect result_of("run x")
    == CommandResult { exit_code: 2, stderr: "scans: \"x\": no such file or folder\n" }
  expect result_of("run tomb --tolerance -1").exit_code == 2
}

test "a mistake on a later line means that nothing is printed" {
  input = "laptops a\nlink a door hall 1000 0 0 0\nshow a\nlink a hall well 1000 0 0 90\n"
  expect refusal_of(input) == "scans: line 4: `90` isn't a number of quarter turns from -3 to 3\n"
}

test "a script that's missing is named" {
  stderr = "scans: \"missing.survey\": no such file or folder\n"
  expect result_of("run missing.survey") == CommandResult { exit_code: 2, stderr }
}

test "a file can have CR LF, comments, signs, leading zeros and accents" {
  lines = [
    "laptops a  # the only team",
    "",
    "link a door entr\u{e9}e +1000 0 0 -1",
    "link a door entre\u{301}e 01006 8 0 3",
    "link a door entr\u{e9}e 1010 1 0 3",
  ]
  stdout = """
    a records a:1, from door to entrée
    a records a:2, from door to entrée
    a records a:3, from door to entrée
    end of script
    == a: 2 scans in 1 group, 1 loop over 10 mm
    frame of door
      scan       x  y  z  turns  placed from
      door       0  0  0      0  -
      entrée  1000  0  0      3  door (a:1)
    loop closed by a:3 misses by 11 mm
      door (a:3) entrée (a:1) door

    """
  file = "{lines.join("\r\n")}\r\n"
  scenarios.run(main, autostart: false, files: [("day1.survey", file)], () => {
    expect run_command("run day1.survey") == CommandResult { stdout }
  })
}

test "a carriage return can't hide a retraction in a comment" {
  input = "laptops amal\nlink amal a b 1 0 0 0  # wrong\rretract amal amal:1\n"
  expect refusal_of(input) == "scans: line 2: it has a line break that isn't LF or CR LF\n"
}

test "whatever ends a line, the next one is played or the script is refused" {
  before = each("laptops amal", "faults", "# a remark", "laptops amal  # a remark")

  // These are all the line breaks that Unicode has.
  ending = each("\n", "\r\n", "\r", "\u{b}", "\u{c}", "\u{85}", "\u{2028}", "\u{2029}")
  outcome = result_of("run", "{before}{ending}sync\n")
  if ending is "\n" | "\r\n" {
    expect outcome.exit_code == 0 and outcome.stdout.starts_with("all laptops sync by cable\n")
    expect outcome == result_of("run", "{before}\nsync\n")
  } else {
    expect outcome.exit_code == 1 and outcome.stdout == ""
  }
}
