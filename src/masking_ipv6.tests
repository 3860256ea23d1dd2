table Hextet | text: Str {
  zero       | "0"
  letter     | "a"
  pair       | "9c"
  letters    | "fd"
  three      | "db8"
  digits     | "2001"
  mixed      | "fe80"
  capitals   | "ABCD"
}

type Boundary = Int where 0 <= it <= 8

// Every way to write an address: the parts in `gap` are left out, and the last two may be in dots.
data Ipv6 { parts: [Hextet; 8], gap: (Boundary, Boundary)?, is_dotted: Bool, port: u16? }

fn Ipv6.printed(self) -> Text {
  hex = @parts[..].map(part => "{part.text}")
  parts = if @is_dotted { hex[..6] + ["10.0.0.1"] } else { hex }
  port = if @port is some(number) { ":{number}" } else { "" }
  (a, b) = @gap else return "{parts.join(":")}{port}"
  start = min(min(a, b), parts.size - 1)
  end = max(a, b).clamp(start + 1, parts.size)
  "{parts[..start].join(":")}::{parts[end..].join(":")}{port}"
}

fn expect_masked_whole(address: Ipv6) {
  printed = address.printed()

  // With no digit at all, it's taken for a name.
  if not printed.bytes.any(byte => byte.is_digit()) { return }
  for line in ["to <n>", "to <n>: down", "to [<n>].", "to ‘<n>’", "host:<n> is down"] {
    expect mask(line.replace("<n>", printed)) == line
  }

  expect mask("to {printed}/48") == "to <n>"
  if address.port is not none { expect mask("to {printed}:failed") == "to <n>:failed" }
}

test "an IPv6 address is masked whole, however it's written and whatever its port" (address: Ipv6) {
  expect_masked_whole(address)
}

// Drawn addresses are seldom the longest, or shaped like a MAC address.
test "so is one whose parts are all as long" {
  parts = [each(Hextet.all); 8]
  port: u16? = each(none, 80, 54321)
  for is_dotted in [false, true] {
    expect_masked_whole(Ipv6 { parts, gap: none, is_dotted, port })
    for start in 0..8 {
      for end in start + 1..=8 {
        expect_masked_whole(Ipv6 { parts, gap: (start, end), is_dotted, port })
      }
    }
  }
}

test "a name isn't taken for an address, however it goes on after its ::" {
  item = each(
    "login",
    "add::login",
    "add:in",
    "_setup",
    "\{closure}",
    "<T>",
    "(anon)",
    "[linux]",
    "~Cart",
    "*",
    "$x",
    "été",
    "登录",
  )
  for above in ["", "tests::"] {
    expect mask("in {above}e2e::{item}") == "in {above}e<n>e::{item}"
  }
}

test "what touches an address is masked with it only if it's a value too" {
  (full, short) =
    ("fd12:3456:789a:1b2c:3d4e:5f60:7a8b:9c0d", "fd12:3456:789a:1b2c:3d4e:5f60:7a8b:9")
  expect mask("to {full}:db") == "to <n>:db"
  expect mask("to db:{full}:80") == "to db:<n>"
  expect mask("to (db):{short}") == "to (db):<n>"
  expect mask("MAC=00:1a:2b:3c:4d:5e:00:1b:20:3d:4e:5f:08:00") == "MAC=<n>"
}
