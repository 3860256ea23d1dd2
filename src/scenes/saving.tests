// How a sound draft is added to the known issues, and what `draft` then prints.
import server/scenarios {
  CommandResult, check_all_or_nothing, check_concurrent, read_file, run_command, write_file,
}
import ../main { known_file, refusal, with_tool }

test "a draft is appended, and says which failures it labels" with scenarios {
  with_tool([:replace("TICKET", "IO-3")], () => {
    expect run_command("draft known jobs") == CommandResult {
      stdout: """
        Added IO-3: the disk is full
          jobs/a
          jobs/b
          jobs/c (was NET-1)

        4 failures: 3 known, 1 unmatched in 1 group

        """,
    }

    expect read_file("known") == "{known_file}IO-3: the disk is full\n"
  })
}

test "each of several additions lists just the failures that it now labels" with scenarios {
  with_tool([:replace("TICKET: the disk is full", "IO-3: full\nIO-5: 2: the")], () => {
    expect run_command("draft known jobs").stdout == """
      Added IO-3: full
        jobs/a

      Added IO-5: 2: the
        jobs/b

      4 failures: 3 known, 1 unmatched in 1 group

      """
  })
}

test "a draft doesn't change a last line that has no line end" with scenarios {
  with_tool([:replace("TICKET", "IO-4")], () => {
    write_file("known", "NET-1: refused")
    expect run_command("draft known jobs/d").exit_code == 0
    expect read_file("known") == "NET-1: refused\nIO-4: lost the lock\n"
  })
}

test "a draft is added to what someone else saved while the editor was open" with scenarios {
  with_tool([:replace("TICKET", "IO-4")], () => {
    write_file("meanwhile", "NEW-1: other")
    expect run_command("draft known jobs/d").exit_code == 0
    expect read_file("known") == "NEW-1: other\nIO-4: lost the lock\n"
  })
}

test "a draft doesn't take credit for a failure that a newer, longer signature has" with scenarios {
  with_tool([:replace("TICKET: lost the", "IO-4:")], () => {
    write_file("meanwhile", "NEW-1: lost the")
    expect run_command("draft known jobs/d").stdout
      == "Added IO-4: lock\n\n1 failure: 1 known, 0 unmatched\n"
  })
}

// What someone else may register while "IO-3: the disk is full" is being drafted.
table Rival | line: Str {
  shorter   | "NEW-1: job"
  as_long   | "NEW-2: 2: the disk is f"
  longer    | "NEW-3: job 1: the disk is full"
  unrelated | "NEW-4: lock"
  same      | "IO-3: the disk is full"
}

test "a draft reports what label then does, whatever was saved meanwhile" (rivals: List<Rival>)
    with scenarios {
  with_tool([:replace("TICKET", "IO-3")], () => {
    write_file("meanwhile", rivals.map(rival => rival.line).join("\n"))
    drafted = run_command("draft known jobs").stdout.split_text("\n\n").list()
    labeled = run_command("label known jobs").stdout.split_text("\n\n").list()
    section = labeled.first_where(block => block.starts_with("IO-3: ")) else panic("jobs/c has it")
    expect drafted.size == 2 and drafted.last() == labeled.last()
    expect drafted[0].replace(" (was NEW-1)", "") == "Added {section}"
    expect drafted[0].contains("jobs/c (was NEW-1)")
      == (rivals.has(:shorter) and not rivals.has(:same))
  })
}

table Spoiled | contents: [u8]       | exit_code: Int | message: Str {
  malformed   | "A-1: a\noops"       | 2              | "known:2: expected TICKET: signature"
  not_utf8    | [0xff]               | 2              | "known: it isn't UTF-8 text"
  taken       | "A-1: lost the lock" | 1              | "nothing was added: A-1 already has the signature lost the lock"
}

test "a file that can no longer be added to is left alone, and the draft is printed"
    with scenarios {
  case = each(Spoiled.all)
  with_tool([:replace("TICKET", "IO-4")], () => {
    write_file("meanwhile", case.contents)
    expect run_command("draft known jobs/d")
      == refusal(case.exit_code, "drafted: IO-4: lost the lock\ntriage: {case.message}")
    expect scenarios.read_file_bytes("known") == case.contents
  })
}

test "two people drafting at once both get their signatures in" with scenarios {
  with_tool([:replace("TICKET", "IO-3")], () => {
    check_concurrent("draft known jobs/a", each("draft known jobs/d", "label known jobs"))
  })
}

test "whatever fails, the known issues are the old ones or the new ones" with scenarios {
  with_tool([:replace("TICKET", "IO-3")], () => {
    check_all_or_nothing("draft known jobs/d", reads: ["label known jobs"])
  })
}
