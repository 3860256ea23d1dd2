test "a seam is left wherever there were codes" {
  expect remove("plain") == Uncolored { bytes: "plain".bytes, seams: [] }
  expect remove("\u{1b}[1m\u{1b}[31mred\u{1b}[m ink\u{1b}[K")
    == Uncolored { bytes: "red ink".bytes, seams: [0, 3, 7] }
}

test "a code inside another goes with it" {
  expect remove("a\u{1b}[3\u{1b}[0m1mb") == Uncolored { bytes: "ab".bytes, seams: [1] }
}

test "what only looks like a code is kept" {
  line =
    each("[31m", "\u{1b}", "\u{1b}m", "\u{1b}[31", "\u{1b}[31 m", "\u{1b}]0;m", "f(B)", "\u{1b}(C")
  expect remove(line).bytes == line.bytes
}
