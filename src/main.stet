// The command line: reads the arguments, runs a command and words its failures.
import cli
import io
import system
import ./files
import ./matching
import ./report
import ./triage

// Labels failed tests with their known issues, and groups the rest by the lines they share.
// KNOWN has a line "TICKET: signature" for each signature. Each of OUTPUTS is a file that holds one
// failed test's output, or a folder of such files.
type Command =
  | label(known: cli.File, outputs: Outputs)  // label the known failures and group the others

type Outputs = List<cli.File> where it.size > 0

Command is cli.Cli

fn label(known: Path, outputs: [cli.File]) {
  entries = files.read_known(known)
  failures = files.read_failures(outputs, known)
  io.with_stdout(add => add(report.render(entries, failures, triage.run(entries, failures))))
}

fn run(command: Command) {
  match command {
    :label(known, outputs) => label(known.path(), outputs)
  }
}

fn report_error(exit_code: u8, message: Str) -> u8 {
  io.report(exit_code, "triage: {system.unquoted_line(message)}")
}

fn main() -> u8 {
  command = cli.read<Command>("triage") catch e { return cli.report(e) }
  run(command) catch e {
    return match e {
      io.Error(error) => report_error(2, error.unquoted())
      files.InvalidKnownFile(file) =>
        report_error(2, "{file.name}:{file.line_number}: expected TICKET: signature")
      matching.TooManySignatures(_) => report_error(2, "the signatures are too large to search for")
    }
  }

  0
}
