// When failures that would be left alone are gathered into one group.
import server/scenarios { write_file }
import ../main { with_tool }
import ./group_helpers { Shown, expect_groups }

const refused = "dial tcp <n>: connect: connection refused"

const five_tests = "cart export login profile search"

// Each of these tests prints the error, with an address of its own in place of the <n>. So do admin
// and audit, which share one line of chatter, and billing and browse, which share another.
fn write_outage(names: Str, error: Str = refused, banner: Str = "") {
  chatter = ["warming the search cache\n", "retrying metrics upload\n"]
  for index, name in "admin audit billing browse {names}".words().list() {
    printed = error.replace("<n>", "10.0.0.{index + 1}:5432")
    write_file("new/{name}", "{banner}RUN {name}\n{chatter.get(index / 2) else ""}{printed}\n")
  }
}

fn chatty_pairs(shared: List<Text> = [refused]) -> List<Shown> {
  [
    (["warming the search cache"] + shared, "admin audit"),
    (["retrying metrics upload"] + shared, "billing browse"),
  ]
}

fn left_alone(names: Str) -> List<Shown> {
  names.words().map(name => (["RUN {name}", refused], name))
}

test "an outage of 40 tests is one group, apart from those that share chatter" with scenarios {
  with_tool(() => {
    names = List.filled_by(36, at => "test_{Char(u8(97 + at / 6))}{Char(u8(97 + at % 6))}")
    write_file("known", "")
    write_outage(names.join(" "))
    expect_groups(
      [([refused], names.join(" "))] + chatty_pairs(),
      "40 failures: 0 known, 40 unmatched in 3 groups",
    )
  })
}

test "lone failures with one line are a group if they're over half of the unmatched"
    with scenarios {
  with_tool(() => {
    groups: List<Shown> = [([refused], five_tests)] + chatty_pairs()
    write_file("known", "")
    write_outage(five_tests)
    expect_groups(groups, "9 failures: 0 known, 9 unmatched in 3 groups")

    write_file("known", "UI-3: element not visible\n")
    write_file("new/menu", "RUN menu\nelement not visible\n")
    write_file("new/modal", "RUN modal\nelement not visible\n")
    expect_groups(
      groups,
      "11 failures: 2 known, 9 unmatched in 3 groups",
      labeled: "UI-3: element not visible\n  new/menu\n  new/modal\n\n",
    )
  })
}

test "exactly half of the unmatched failures aren't an outage" with scenarios {
  with_tool(() => {
    four = chatty_pairs() + left_alone("cart export login profile")
    write_file("known", "")
    write_outage("cart export login profile")
    expect_groups(four, "8 failures: 0 known, 8 unmatched in 6 groups")

    write_outage(five_tests)
    write_file("new/render", "RUN render\nSegmentation fault\n")
    expect_groups(
      four + [(["Segmentation fault", "RUN render"], "render")] + left_alone("search"),
      "10 failures: 0 known, 10 unmatched in 8 groups",
    )
  })
}

test "a line that a labeled failure has isn't an outage" with scenarios {
  with_tool(() => {
    write_file("known", "UI-3: element not visible\n")
    write_outage("{five_tests} upload")
    write_file("new/menu", "RUN menu\n{refused.replace("<n>", "10.0.0.20")}\nelement not visible\n")
    expect_groups(
      chatty_pairs() + left_alone("{five_tests} upload"),
      "11 failures: 1 known, 10 unmatched in 8 groups",
      labeled: "UI-3: element not visible\n  new/menu\n\n",
    )
  })
}

test "an outage's line may have any wording, and wins over a banner that more have" with scenarios {
  with_tool(() => {
    (error, banner) = ("Verbindung zu <n> abgelehnt", "starting the nightly run")
    write_file("known", "")
    write_outage("{five_tests} upload", error, "{banner}\n")
    write_file("new/render", "{banner}\nRUN render\nSegmentation fault\n")
    expect_groups(
      [([error, banner], "{five_tests} upload")]
        + chatty_pairs([error, banner])
        + [(["Segmentation fault", "RUN render", banner], "render")],
      "11 failures: 0 known, 11 unmatched in 4 groups",
    )
  })
}
