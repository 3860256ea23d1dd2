// Reads the file of known issues, and adds to it.
import io
import ./known_issues { Entry }

pub data InvalidKnownFile { name: Text, line_number: Int }

fn parse_known(path: Path, text: Str) -> List<Entry> {
  known_issues.parse(text) catch line {
    fail InvalidKnownFile { name: path.display(), line_number: line.number }
  }
}

pub fn read_known(path: Path) -> List<Entry> {
  claim if succeeds {
    any io.read_text(from, _) returned text {
      from == path and known_issues.registers(text.bytes, result)
    }
  }

  parse_known(path, io.read_text(path))
}

// The file's entries on either side of a save. Others may have changed it since it was first read.
pub data Change { before: List<Entry>, after: List<Entry> }

// Other runs wait their turn, and a crash leaves the old file or the new one.
pub fn register(path: Path, additions: [Entry]) -> Change {
  claim never uses files except [io.update]
  claim before io.update(updated, _, _, _) { updated == path }
  claim if succeeds {
    any io.update(updated, _, _, _) returned _ { updated == path }
  }

  var change = Change { before: [], after: [] }
  io.update(path, contents => {
    // What's saved is built from what the file holds now, and not from what was read earlier.
    claim if succeeds {
      contents is some(saved)
        and saved.utf8() is some(text)
        and result == known_issues.with_entries(text, additions).bytes
    }

    saved = contents else fail io.error(path, :missing)
    text = saved.utf8() else fail io.error(path, :not_utf8)
    updated = known_issues.with_entries(text, additions) catch known_issues.InvalidLine(line) {
      fail InvalidKnownFile { name: path.display(), line_number: line.number }
    }

    change = Change { before: parse_known(path, text), after: parse_known(path, updated) }
    updated.into_bytes()
  })

  change
}
