// What `draft` opens and suggests, and which drafts it refuses or gives up.
import server/scenarios { read_file, run_command, write_file }
import ../main { known_file, refusal, with_tool }
import ./fake_editor { Turn }

test "another group can be chosen, if it exists" with scenarios {
  with_tool([:replace("TICKET", "IO-4")], () => {
    expect run_command("draft known jobs -g 3") == refusal(2, "there's no group 3: found 2 groups")
    expect run_command("draft known jobs -g 0").exit_code == 2
    expect run_command("draft known jobs --group 2").exit_code == 0
    expect read_file("known") == "{known_file}IO-4: lost the lock\n"
  })
}

test "a draft suggests an error that's indented, padded or in color in just one failure"
    with scenarios {
  error =
    each("    Error: db is down", "Error: db is down \t", "\u{1b}[31mError: db is down\u{1b}[0m")
  with_tool([:replace("TICKET", "DB-9")], () => {
    footer = "Test run finished with failures"
    write_file("new/a", "Error: db is down\n{footer}\n")
    write_file("new/b", "{error}\n{footer}\n")
    write_file("new/c", "Error: no route\n{footer}\n")
    expect run_command("draft known new").stdout
      == "Added DB-9: Error: db is down\n  new/a\n  new/b\n\n3 failures: 3 known, 0 unmatched\n"
  })
}

test "drafting needs an editor" with scenarios {
  with_tool(() => {
    expect run_command("draft known jobs")
      == refusal(1, "nothing was added: set VISUAL or EDITOR to your editor")
  })
}

test "an editor that fails adds nothing, and its draft is kept" with scenarios {
  with_tool([:replace_and_crash("TICKET", "QUIT")], () => {
    result = run_command("draft known jobs/d")
    expect result.exit_code == 1
    (_, some(file)) =
      result.stderr.trim().cut_text("the draft is in ") else panic("{result.stderr}")
    expect read_file(file) is some(left) and left.contains("QUIT: lost the lock")
    expect read_file("known") == known_file
  })
}

test "a draft with a mistake is opened again" with scenarios {
  with_tool([:replace("TICKET: lost", "IO-4: lots"), :replace("lots", "lost")], () => {
    expect run_command("draft known jobs/d").exit_code == 0
    expect read_file("known") == "{known_file}IO-4: lost the lock\n"
  })
}

table Failed      | turn: Turn                             | drafted: Str          | reason: Str {
  unchanged       | :quit                                  | ""                    | "no signature was drafted"
  commented_out   | :replace("TICKET: ", "#")              | ""                    | "no signature was drafted"
  unnamed         | :replace("TICKET: lost", "TICKET:")    | "TICKET: the lock"    | "replace TICKET with the ticket's name for: the lock"
  not_an_entry    | :replace("TICKET: lost", "lost")       | "lost the lock"       | "expected TICKET: signature, but found: lost the lock"
  never_occurring | :replace("TICKET: lost", "IO-4: lots") | "IO-4: lots the lock" | "no failure in the group has this text: lots the lock"
}

test "a draft that's abandoned or never mended adds nothing" with scenarios {
  case = each(Failed.all)
  with_tool([case.turn], () => {
    printed = if case.drafted.is_empty() { "" } else { "drafted: {case.drafted}\ntriage: " }
    expect run_command("draft known jobs/d")
      == refusal(1, "{printed}nothing was added: {case.reason}")
    expect read_file("known") == known_file
  })
}

test "a draft that's given up is printed, since there's no other copy" with scenarios {
  with_tool([:replace("TICKET: lost", "IO-3: lock\nIO-4: lots")], () => {
    expect run_command("draft known jobs/d").stderr
      .starts_with("triage: drafted: IO-3: lock\ntriage: drafted: IO-4: lots the lock\n")
  })
}

table Paste | output: Str              | line: Str          | mended: Str {
  key_error | "KeyError: 'user'"       | "KeyError: 'user'" | "BUG-4: KeyError: 'user'"
  any_word  | "KeyError: 'user'"       | "KeyError: 'user'" | "flaky-login: 'user'"
  ticket    | "NET-12: no route to db" | "NET-12: no route" | "NET-12: NET-12: no route"
}

test "a line that's pasted from the output isn't added until it has a ticket's name"
    with scenarios {
  case = each(Paste.all)
  with_tool([:save(case.line), :quit, :save(case.line), :save(case.mended)], () => {
    write_file("known", "")
    write_file("jobs/d", "{case.output}\n")
    expect run_command("draft known jobs/d") == refusal(
      1,
      "drafted: {case.line}\ntriage: nothing was added: "
        + "this is just a failure's output, so put a ticket's name in front of it: {case.line}",
    )
    expect read_file("known") == ""

    expect run_command("draft known jobs/d").stdout.starts_with("Added {case.mended}\n  jobs/d\n")
    expect read_file("known") == "{case.mended}\n"
  })
}

// Lines that an engineer might save for jobs/d.
table Drafted  | line: Str {
  good         | "IO-4: lost"
  also_good    | "IO-5: the lock"
  rival        | "IO-6: lost"
  unnamed      | "TICKET: lock"
  also_unnamed | "TICKET: the"
  no_ticket    | "just words"
  typo         | "IO-7: lots"
}

type Save = List<Drafted> where it.size <= 4
type Saves = List<Save> where 1 <= it.size <= 4

// The engineer saves each of these drafts in turn, and then does `last`.
fn saving(drafts: [List<Drafted>], take last: Turn = :quit) -> List<Turn> {
  drafts.map(lines => Turn.save(lines.map(drafted => "{drafted.line}\n").join(""))) + [last]
}

test "a draft is opened again for another line with no ticket" with scenarios {
  with_tool(
    saving([[:unnamed, :also_unnamed], [:good, :also_unnamed], [:good, :also_good]]),
    () => { expect run_command("draft known jobs/d").exit_code == 0 },
  )
}

test "a draft is opened again if it gives one signature to two tickets" with scenarios {
  with_tool(saving([[:good, :rival], [:rival]]), () => {
    expect run_command("draft known jobs/d").exit_code == 0
  })
}

test "an engineer who mends each mistake that's named gets the rest added" (above: Save)
    with scenarios {
  with_tool(saving([Set.of(above + [Drafted.good]).keys()], :mend), () => {
    expect run_command("draft known jobs/d").exit_code == 0
    expect read_file("known") is some(known) and known.contains(": lost\n")
  })
}

test "however a draft ends, each line that was last saved is added or printed" (
  saves: Saves,
  crashes: Bool,
) with scenarios {
  with_tool(saving(saves, if crashes { :crash } else { :quit }), () => {
    result = run_command("draft known jobs/d")
    known = read_file("known") else panic("the known issues are never removed")
    last = read_file("last_saved") else panic("the editor was opened")
    expect result.exit_code == 0 or known == known_file
    for line in last.lines() {
      expect if result.exit_code == 0 {
        known.lines().has(line)
      } else {
        result.stderr.lines().has("triage: drafted: {line}")
      }
    }
  })
}
