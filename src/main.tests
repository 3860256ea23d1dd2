// The simulated machine on which tests run the real main, and the test of its exit code for bad
// input. The other tests that run main are in scenes/, which has a file for each subject.
import server/scenarios { CommandResult, run_command, write_file }
import ./scenes/fake_editor { Turn }

pub const known_file = "# Known issues\nNET-1: refused\nDB-2: connection refused\nNET-1: no route\n"

// Each failure in logs/ has a signature. In jobs/ only c has, a and b are group 1, and d is
// group 2. EDITOR is set only if the engineer has some turns to take.
pub fn with_tool(turns: [Turn] = [], scene: fn()) {
  scenarios.run(
    main,
    autostart: false,
    settings: if turns.is_empty() { [] } else { ["EDITOR=edit"] },
    files: [
      ("known", known_file),
      ("/tmp/.keep", ""),
      ("logs/db", "db: connection refused\n"),
      ("logs/net/ping", "no route to host\n"),
      ("logs/net/ssh", "key refused\n"),
      ("jobs/a", "job 1: the disk is full\n"),
      ("jobs/b", "job 2: the disk is full\n"),
      ("jobs/c", "job 3: the disk is full\nwrite refused\n"),
      ("jobs/d", "lost the lock\n"),
    ],
    other_programs: _ => fake_editor.run(turns),
    scene,
  )
}

pub fn refusal(exit_code: Int, message: Str) -> CommandResult {
  CommandResult { exit_code, stderr: "triage: {message}\n" }
}

test "input that can't be used ends the run with 2" with scenarios {
  with_tool(() => {
    expect run_command("label typo logs") == refusal(2, "typo: no such file or folder")
    expect run_command("label known logs typo") == refusal(2, "typo: no such file or folder")
    expect run_command("label known").exit_code == 2
    write_file("known", "A-1: fine\nno ticket\n")
    expect run_command("label known logs") == refusal(2, "known:2: expected TICKET: signature")
    write_file("known", concat(["A-1: ", [0xff]]))
    expect run_command("label known logs") == refusal(2, "known: it isn't UTF-8 text")
  })
}
