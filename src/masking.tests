test "numbers are masked" {
  expect mask("expected 200, got -1 after 1.5s") == "expected <n>, got <n> after <n>s"
  expect mask("2027-01-07T03:00:01.250Z worker-12 died") == "<n>Z worker-<n> died"
  expect mask("at Pool.take(Pool.java:88)") == "at Pool.take(Pool.java:<n>)"
  expect mask("main.cc:12345678: read 1,024 bytes") == "main.cc:<n>: read <n> bytes"
}

test "every kind of address is masked alike" {
  address = each(
    "0x0",
    "0X7FFD5e8c",
    "00401234",
    "0040a234",
    "deadbeef01",
    "efffffbfbaadaada",
    "10.0.0.12:5432",
    "::1",
    "::1:54321",
    "fe80::1ff:fe23:4567:890a",
    "2001:0db8:85a3:0000:0000:8a2e:0370:7334",
    "0a:1b:2c:3d:4e:5f",
    "123e4567-e89b-12d3-a456-426614174000",
  )
  expect mask("lost {address}: retrying") == "lost <n>: retrying"
  expect mask("Session@{address}") == "Session@<n>"
  expect mask("job--{address} ended") is some(masked) and masked.ends_with("-<n> ended")
}

test "temporary paths are masked" {
  path = each(
    "/tmp/pytest-of-ci/test_a0/out.db",
    "/var/tmp/x",
    "/private/var/folders/zx/T/abc",
    "/dev/shm/sem.Xy",
    "/home/ci/build/tmp/qWeRt",
    "tmp/qWeRt",
    `\Users\ci\AppData\Local\Temp\qWeRt.txt`,
    `\Users\runner\temp\new\tmpqWeRt`,
    `\Users\runner\Temp/new\qWeRt`,
    `\\Users\\runner\\Temp\\new\\tmpqWeRt`,
    `\/tmp\/qWeRt`,
  )
  expect mask("can't open '{path}': denied") == "can't open '<tmp>': denied"
  expect mask("{path}:12: bad --out={path}") == "<tmp>:<n>: bad --out=<tmp>"
}

test "words and other paths are kept" {
  line = each("a defaced facade", "std::fs::read", "/etc/tmpfiles.d/a", "/src/attempt/a", "é ☃")
  expect mask(line) == line
}

test "a temporary path doesn't swallow the words that touch it" {
  expect mask("open|/tmp/x|denied") == "open|<tmp>|denied"
  expect mask("open\u{0}/tmp/x\u{0}denied") == "open\u{0}<tmp>\u{0}denied"
  expect mask("无法打开/tmp/x7k2，权限不足") == "无法打开<tmp>，权限不足"
  expect mask("can't open ‘/tmp/x’") == "can't open ‘<tmp>’"
}

test "a temporary path doesn't swallow the lines around it in escaped text" {
  expect mask(`b'wrote /tmp/a\nKeyError: x'`) == `b'wrote <tmp>\nKeyError: x'`
  expect mask(`"Timeout\nretrying\n/tmp/a\tdenied"`) == `"Timeout\nretrying\n<tmp>\tdenied"`
  expect mask(`"C:\\Temp\\new\r\nKeyError"`) == `"C:<tmp>\r\nKeyError"`
}

test "a temporary path doesn't swallow the words up to the next path" {
  expect mask("无法打开/tmp/x7k2，权限不足，请检查/etc/config")
    == "无法打开<tmp>，权限不足，请检查/etc/config"
  expect mask("复制/tmp/a到/tmp/b") == "复制<tmp>到<tmp>"
}

test "a temporary path's folders needn't be ASCII" {
  expect mask("lost /tmp/pytest-of-josé/qWeRt/out.db again") == "lost <tmp> again"
  expect mask(`lost C:\Users\José\Temp\qWeRt`) == `lost C:\Users\José<tmp>`
}

test "a word isn't hidden as part of an address" {
  expect mask("step 12::added") == "step <n>::added"
  expect mask("in Cafe1::Add::Feed") == "in Cafe<n>::Add::Feed"
  expect mask("undefaced1234 deadbeef01s") == "undefaced<n> deadbeef<n>s"
  expect mask("aa:bb:cc:dd:ee:faults") == "aa:bb:cc:dd:ee:faults"
}

test "words that aren't UTF-8 aren't masked alike" {
  // These are the Russian for "failure" and "port", in Windows-1251.
  expect mask([0xf1, 0xe1, 0xee, 0xe9]) != mask([0xef, 0xee, 0xf0, 0xf2])
}

test "color codes are dropped" {
  expect mask("\u{1b}[1;31merror\u{1b}[0m in \u{1b}[4m/tmp/x\u{1b}[0m") == "error in <tmp>"
}

test "a line without letters says nothing" {
  expect mask(each("", "  ", "======", "12:00:01", "[0x1f] /tmp/a")) is none
}

test "lines are trimmed, and count once" {
  expect masked_lines("  try 1\r\ntry 2\n\nhalf\rdone") == ["try <n>", "half", "done"]
}

test "a line's pieces add up to the line" (line: List<u8>) {
  expect pieces(line).flat_map(piece => piece.bytes) == line
}

test "lines that differ only in their numbers are masked alike" (number: Int, address: u64) {
  expect mask("got {number} at 0x{address.hex(1)} in {address.hex(16)}") == "got <n> at <n> in <n>"
}

// The ways in which a program prints a value that changes from run to run.
type Notation =
  | integer
  | fraction
  | scientific
  | pointer
  | hash
  | uuid
  | ipv4
  | ipv6
  | mac
  | windows_mac

data Value { notation: Notation, bits: u64 }

fn hex_parts(bits: u64, sizes: [Int], mark: Str) -> Text {
  // Small numbers are drawn most often, so they're scrambled to get letters in every place.
  var rest = (bits *% 0x9e3779b97f4a7c15).hex(16).repeat(2), parts = List<Text>()
  for size in sizes {
    parts.push(rest[..size])
    rest = "{rest[size..]}"
  }

  parts.join(mark)
}

fn Value.printed(self) -> Text {
  (low, sign) = (@bits % 256, if @bits % 2 == 0 { "" } else { "-" })
  match @notation {
    :integer => "{sign}{@bits}"
    :fraction => "{sign}{low}.{@bits}"
    :scientific => "{sign}1.{@bits}e{if @bits % 3 == 0 { "+" } else { "-" }}{low}"
    :pointer => "0x{hex_parts(@bits, [12], "")}"
    :hash => hex_parts(@bits, [8], "")
    :uuid => hex_parts(@bits, [8, 4, 4, 4, 12], "-")
    :ipv4 => "10.0.{low}.1"
    :ipv6 => "fe80::{hex_parts(@bits, [4, 4, 4, 4], ":")}"
    :mac => hex_parts(@bits, [2; 6], ":")
    :windows_mac => hex_parts(@bits, [2; 6], "-").upper_ascii()
  }
}

test "lines that differ only in their numbers and addresses are masked alike" (
  first: (Value, Value),
  second: (Value, Value),
) {
  mark = each(" ", ",", "/", ".", "-", ":", "_", "=")

  // Nobody could tell where an address ends, if the mark after it is the one that it's made with.
  if [first.0, first.1, second.0, second.1].any(value => {
    (mark == ":" and value.notation is :ipv6 | :mac)
      or (mark == "-" and value.notation is :windows_mac)
  }) {
    return
  }

  expect mask("got {first.0.printed()}{mark}{first.1.printed()} again")
    == mask("got {second.0.printed()}{mark}{second.1.printed()} again")
}
