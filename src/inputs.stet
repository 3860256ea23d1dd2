// Reads the night's failures, from files of output or from JUnit reports.
import cli
import io
import scan
import ./failure { Failure }
import ./file_search { Key, files_at, is_folder }
import ./junit
import ./xml

// Reads a failure from each file. The known issues may be kept in the same folder, and aren't a
// failure.
fn read_outputs(outputs: [cli.File], known: Path) -> List<Failure> {
  var failures = List<Failure>(), seen = Set<Key>()
  for output in outputs {
    for file in files_at(output.path()) {
      keys = file.keys(is_junit: false)
      if keys.any(key => seen.has(key)) or io.is_same_file(file.path, known) { continue }
      seen.extend(keys)
      failures.push(Failure { path: file.path.display(), output: io.read(file.path) })
    }
  }

  failures
}

// Each holds the name of the file or folder.
pub type InvalidReport =
  | malformed(Text, scan.ParseError)
  | another_root(Text)
  | none_in_folder(Text)

pub fn InvalidReport.message(self) -> Text {
  match self {
    :malformed(name, error) => "{name}:{error.line}:{error.column}: bad XML: {error.message}"
    :another_root(name) => "{name}: it isn't a JUnit report"
    :none_in_folder(name) => "{name}: there's no JUnit report in it"
  }
}

// Returns none for XML that isn't a report.
fn read_report(path: Path) -> List<Failure>? {
  // A file is skipped only for its root. Otherwise all of it is read as XML, or the run stops.
  claim if succeeds {
    any io.read(from, _) returned bytes {
      from == path
        and if result is some(found) {
          any xml.parse(document) returned parsed {
            document.bytes == bytes and found == junit.failures(parsed, path.display())
          }
        } else {
          junit.has_another_root(bytes)
        }
    }
  }

  contents = io.read(path)
  if junit.has_another_root(contents) { return none }
  text = contents.utf8() else fail io.error(path, :not_utf8)
  elements = xml.parse(text) catch e { fail InvalidReport.malformed(path.display(), e) }
  junit.failures(elements, path.display())
}

// A link to a folder may have reports behind it, so it's read and stops the run, as it does among
// plain outputs.
fn may_be_report(path: Path, known: Path) -> Bool {
  (path.display().ends_with(".xml") or is_folder(path)) and not io.is_same_file(path, known)
}

// Each output has to be a report or hold one, even if an earlier output had the same report.
fn read_reports(outputs: [cli.File], known: Path) -> List<Failure> {
  var failures = List<Failure>(), seen = Set<Key>()
  for output in outputs {
    named = output.path()
    is_searched = is_folder(named)
    var has_report = false
    for file in files_at(named) {
      if is_searched and not may_be_report(file.path, known) { continue }
      keys = file.keys(is_junit: true)
      if not keys.any(key => seen.has(key)) {
        failures.append(read_report(file.path) else continue)
        seen.extend(keys)
      }

      has_report = true
    }

    if has_report { continue }
    if is_searched { fail InvalidReport.none_in_folder(named.display()) }
    fail InvalidReport.another_root(named.display())
  }

  failures
}

pub fn read_failures(outputs: [cli.File], known: Path, is_junit: Bool) -> List<Failure> {
  if is_junit { read_reports(outputs, known) } else { read_outputs(outputs, known) }
}
