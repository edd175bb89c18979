// `scans run` plays a survey's script on simulated laptops, and prints where each of them places
// the scans. `scans invent` writes a random script.
import cli
import io
import system
import ./cleaning { BadLine }
import ./geometry { Distance }
import ./invent { Plan, write_script }
import ./script { Script }
import ./simulation { Settings }

// Simulates survey laptops that merge their links between scans.
type Command =
  | run(Run)      // play a script, from a file or standard input
  | invent(Plan)  // write the script of a random survey

data Run {
  script: cli.File?,
  tolerance: Distance = 10,  // report loops that miss by more than this
  seed: Int = 1,             // decides which messages are lost, delayed or repeated
  messages: Bool,            // print every message that's sent by radio
  audit: Bool,               // end with which links to measure again, and which nothing checks
}

Command is cli.Cli
Run is cli.Cli { script as "SCRIPT", tolerance as "--tolerance MM" }

// The whole script is read first, so that one with a mistake prints no positions.
fn run(options: Run) -> u8 {
  var survey = Script(), line_number = 0
  io.reader_or_stdin(options.script?.path()).each_line(line => {
    line_number += 1
    survey.add_line(line)
  }) catch e {
    return match e {
      BadLine(bad) => io.report(1, "scans: line {line_number}: {system.unquoted_line(bad.reason)}")
      io.Error(reason) => io.report(2, "scans: {reason}")
    }
  }

  Run { tolerance, seed, messages, audit, .. } = options
  settings = Settings { tolerance, seed, prints_messages: messages, prints_audits: audit }
  simulation.run(survey, settings, line => Console.print(line))
  0
}

fn main() -> u8 {
  command = cli.read<Command>("scans") catch e { return cli.report(e) }
  match command {
    :run(options) => run(options)
    :invent(plan) => {
      write_script(plan, line => Console.print(line))
      0
    }
  }
}
