fn label(signatures: [Str], output: [u8]) -> Label {
  entries = signatures.map(signature => Entry { ticket: "T-1", signature: "{signature}" })
  label_all(entries, [output])[0]
}

test "a failure without any signature has no label" {
  expect label([], "anything") is none
  expect label(["refused"], "") is none
  expect label(["refused"], "REFUSED refuse") is none
}

test "the longest signature wins, wherever it's registered and wherever it occurs" {
  expect label(["timeout", "timeout in setup"], "a timeout in setup") == 1
  expect label(["timeout in setup", "timeout"], "timeout\ntimeout in setup") == 0
  expect label(["timeout", "timeout in setup"], "timeout in teardown") == 0
}

test "a longer signature wins when it begins inside a shorter one" {
  expect label(["disk full", "full table scan"], "disk full table scan") == 1
}

test "the earliest registered of equally long signatures wins" {
  expect label(["bbb", "aaa"], each("aaa bbb", "bbb aaa")) == 0
  expect label(["x", "aaa", "aaa"], "aaa") == 1
}

test "length counts characters and not bytes" {
  expect label(["ééé", "abcd"], "ééé abcd") == 1
  expect label(["abc", "ééé"], "ééé abc") == 0
}

test "the output needn't be UTF-8" {
  expect label(["boom"], [0xff, 0, 'b', 'o', 'o', 'm', 0xc3]) == 0
}

// With so few letters, signatures often overlap, repeat and tie.
table Letter | text: Str {
  a          | "a"
  b          | "b"
  accented   | "é"
}

type Word = List<Letter> where 1 <= it.size <= 4

fn spell(letters: [Letter]) -> Text { letters.map(letter => letter.text).join("") }

test "agrees with trying each signature in turn" (words: List<Word>, letters: List<Letter>) {
  signatures = words.map(word => spell(word))
  output = spell(letters)
  var expected: Label = none, longest = 0
  for position, word in words {
    if word.size > longest and output.contains(signatures[position]) {
      (expected, longest) = (position, word.size)
    }
  }

  expect label(signatures.map(signature => signature[..]), output) == expected
}

// The searcher refuses an empty needle, just as it does needles that are too large.
test "needles that one searcher can't hold are searched for in parts" (
  words: List<Word?>,
  letters: List<Letter>,
) {
  needles = words.map(word => spell(word else []))
  output = spell(letters)
  expect first_needles(needles.map(needle => needle.bytes), [output.bytes])
    == [needles.find_where(needle => output.contains(needle))]
}
