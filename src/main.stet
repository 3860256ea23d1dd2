// The command line: reads the arguments, runs a command and words its failures.
import cli
import io
import system
import user
import ./editor
import ./inputs
import ./known_issues
import ./listing
import ./storage
import ./triage

// Labels failed tests with their known issues, and groups the rest by the lines they share.
// KNOWN has a line "TICKET: signature" for each signature. Each of OUTPUTS is a file that holds one
// failed test's output, or a folder of such files.
type Command =
  // label the known failures and group the others
  | label(known: cli.File, outputs: Outputs, Label)
  | draft(known: cli.File, outputs: Outputs, Draft)  // edit a signature for a group, and append it

data Label {
  junit: Bool,  // OUTPUTS are JUnit XML reports, or folders of them
}

data Draft {
  group: GroupNumber = 1,  // the group's number in what label prints
  junit: Bool,             // OUTPUTS are JUnit XML reports, or folders of them
}

type Outputs = List<cli.File> where it.size > 0
type GroupNumber = Int where it >= 1

Command is cli.Cli
Label is cli.Cli
Draft is cli.Cli { group as "-g --group N" }

// No command writes a file, except to register signatures or to hand a draft to the editor.
claim never uses files except [files.read, storage.register, user.any_editor]

type NoSuchGroup { number: Int, count: Int }

fn print(text: Str) { io.with_stdout(add => add(text)) }

fn label(known: Path, outputs: [cli.File], is_junit: Bool) {
  claim never uses files except [files.read]

  // It prints the listing of what it read, and nothing else.
  claim if succeeds {
    any storage.read_known(path) returned known_entries {
      any inputs.read_failures(given, _, as_junit) returned read {
        path == known
          and identical(given, outputs)
          and as_junit == is_junit
          and io.printed()
            == listing.render(known_entries, read, triage.run(known_entries, read)).bytes
      }
    }
  }

  entries = storage.read_known(known)
  failures = inputs.read_failures(outputs, known, is_junit)
  print(listing.render(entries, failures, triage.run(entries, failures)))
}

fn draft(known: Path, outputs: [cli.File], is_junit: Bool, number: GroupNumber) {
  // It registers just what the engineer drafted, and doesn't report success without doing so.
  claim before storage.register(path, added) {
    path == known and last editor.draft_entries returned drafted and drafted == added
  }

  claim if succeeds { storage.register returned _ }

  entries = storage.read_known(known)
  failures = inputs.read_failures(outputs, known, is_junit)
  groups = triage.run(entries, failures).groups
  group = groups.get(number - 1) else fail NoSuchGroup { number, count: groups.size }
  additions = editor.draft_entries(number, group, failures)
  change = storage.register(known, additions) catch e {
    editor.print_drafted(additions.map(addition => addition.line()))
    fail e
  }

  print(listing.render_additions(additions, change.before, change.after, failures))
}

fn run(command: Command) {
  match command {
    :label(known, outputs, options) => label(known.path(), outputs, options.junit)
    :draft(known, outputs, options) => draft(known.path(), outputs, options.junit, options.group)
  }
}

fn report_error(exit_code: u8, message: Str) -> u8 {
  io.report(exit_code, "triage: {system.unquoted_line(message)}")
}

fn report_not_added(reason: Str) -> u8 { report_error(1, "nothing was added: {reason}") }

fn main() -> u8 {
  command = cli.read<Command>("triage") catch e { return cli.report(e) }
  run(command) catch e {
    return match e {
      io.Error(error) => report_error(2, error.unquoted())
      storage.InvalidKnownFile(file) =>
        report_error(2, "{file.name}:{file.line_number}: expected TICKET: signature")
      inputs.InvalidReport(invalid) => report_error(2, invalid.message())
      NoSuchGroup(missing) => report_error(
        2,
        "there's no group {missing.number}: found {missing.count.with_noun("group", "groups")}",
      )
      editor.Abandoned(reason) => report_not_added(reason.message())
      known_issues.AlreadyRegistered(clash) => report_not_added(
        "{clash.earlier.ticket} already has the signature {clash.earlier.signature}"
      )
    }
  }

  0
}
