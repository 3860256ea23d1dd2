// Reads and updates the files that the command line names.
import cli
import file_details
import io
import scan
import ./junit
import ./known_issues { Entry }
import ./matching { Failure }
import ./xml

pub data InvalidKnownFile { name: Text, line_number: Int }

fn parse_known(path: Path, text: Str) -> List<Entry> {
  known_issues.parse(text) catch line {
    fail InvalidKnownFile { name: path.display(), line_number: line.number }
  }
}

pub fn read_known(path: Path) -> List<Entry> {
  claim if succeeds {
    any io.read_text(from, _) returned text {
      from == path and known_issues.registers(text.bytes, result)
    }
  }

  parse_known(path, io.read_text(path))
}

// The file's entries on either side of a save. Others may have changed it since it was first read.
pub data Change { before: List<Entry>, after: List<Entry> }

// Other runs wait their turn, and a crash leaves the old file or the new one.
pub fn register(path: Path, additions: [Entry]) -> Change {
  claim never uses files except [io.update]
  claim before io.update(updated, _, _, _) { updated == path }
  claim if succeeds {
    any io.update(updated, _, _, _) returned _ { updated == path }
  }

  var change = Change { before: [], after: [] }
  io.update(path, contents => {
    // What's saved is built from what the file holds now, and not from what was read earlier.
    claim if succeeds {
      contents is some(saved)
        and saved.utf8() is some(text)
        and result == known_issues.with_entries(text, additions).bytes
    }

    saved = contents else fail io.error(path, :missing)
    text = saved.utf8() else fail io.error(path, :not_utf8)
    updated = known_issues.with_entries(text, additions) catch known_issues.InvalidLine(line) {
      fail InvalidKnownFile { name: path.display(), line_number: line.number }
    }

    change = Change { before: parse_known(path, text), after: parse_known(path, updated) }
    updated.into_bytes()
  })

  change
}

fn is_hidden(name: Str) -> Bool { name.starts_with(".") or name.contains("/.") }

fn is_folder(path: Path) -> Bool { io.stat(path)?.kind == :folder }

// `place` is the path below its folder's real one. If the file was named, it's the path as given,
// since the folder that it's in may not be looked at.
data Found { path: Path, place: Text }

// Returns the files in a folder and below it, in order of name, or the path itself if it's a file.
fn files_at(path: Path) -> List<Found> {
  if not is_folder(path) { return [Found { path, place: path.display() }] }
  folder = io.real_path(path)
  io
    .walk(path, enter: below => not is_hidden(below))
    .filter(entry => entry.stat.kind is :file | :link and not is_hidden(entry.name))
    .map(entry => Found { path: entry.path, place: "{folder}/{entry.name}" })
}

// Returns the same text however the path is spelled. A link to a file is a failure of its own,
// since a store may keep one copy of several tests' equal outputs.
fn identity(file: Found) -> Text {
  details = file_details.metadata(file.path, follow: false) else return file.place
  if details.kind == :file { return io.real_path(file.path) }

  // `cp -al` gives a link's inode to another link.
  if details.links == 1 { "{details.device}:{details.inode}" } else { file.place }
}

// Reads a failure from each file, and names it by its path. The known issues may be kept in the
// same folder, and aren't a failure.
fn read_outputs(outputs: [cli.File], known: Path) -> List<Failure> {
  var failures = List<Failure>(), seen = Set<Text>()
  for output in outputs {
    for file in files_at(output.path()) {
      path = file.path

      // A link that has a twin is known only by its spelling when it's named.
      keys = [identity(file), path.display()]
      if keys.any(key => seen.has(key)) or io.is_same_file(path, known) { continue }
      seen.extend(keys)
      failures.push(Failure { name: path.display(), output: io.read(path) })
    }
  }

  failures
}

// Each holds the name of the file or folder.
pub type InvalidReport =
  | malformed(Text, scan.ParseError)
  | another_root(Text)
  | none_in_folder(Text)

pub fn InvalidReport.message(self) -> Text {
  match self {
    :malformed(name, error) => "{name}:{error.line}:{error.column}: bad XML: {error.message}"
    :another_root(name) => "{name}: it isn't a JUnit report"
    :none_in_folder(name) => "{name}: there's no JUnit report in it"
  }
}

// Returns none for XML that isn't a report.
fn read_report(path: Path) -> List<Failure>? {
  // A file is skipped only for its root. Otherwise all of it is read as XML, or the run stops.
  claim if succeeds {
    any io.read(from, _) returned bytes {
      from == path
        and if result is some(found) {
          any xml.parse(document) returned parsed {
            document.bytes == bytes and found == junit.failures(parsed, path.display())
          }
        } else {
          junit.has_another_root(bytes)
        }
    }
  }

  contents = io.read(path)
  if junit.has_another_root(contents) { return none }
  text = contents.utf8() else fail io.error(path, :not_utf8)
  elements = xml.parse(text) catch e { fail InvalidReport.malformed(path.display(), e) }
  junit.failures(elements, path.display())
}

// A link to a folder may have reports behind it, so it's read and stops the run, as it does among
// plain outputs.
fn may_be_report(path: Path, known: Path) -> Bool {
  (path.display().ends_with(".xml") or is_folder(path)) and not io.is_same_file(path, known)
}

// A link is a report of its own, but only one, however its path is spelled. Its inode alone won't
// do, since `cp -al` gives that to a link in another folder, which may lead to another report.
fn report_identity(file: Found) -> Text {
  link = file_details.metadata(file.path, follow: false) else return identity(file)
  if link.kind != :link { return identity(file) }

  // A descriptor such as /dev/fd/3 may lead to nothing that has a path.
  target = io.real_path(file.path) catch io.Error { reason: :missing, .. } { return identity(file) }
  "{link.device}:{link.inode} -> {target}"
}

// Each output has to be a report or hold one, even if an earlier output had the same report.
fn read_reports(outputs: [cli.File], known: Path) -> List<Failure> {
  var failures = List<Failure>(), reports = Set<Text>()
  for output in outputs {
    named = output.path()
    is_searched = is_folder(named)
    var has_report = false
    for file in files_at(named) {
      if is_searched and not may_be_report(file.path, known) { continue }
      key = report_identity(file)
      if not reports.has(key) {
        failures.append(read_report(file.path) else continue)
        reports.add(key)
      }

      has_report = true
    }

    if has_report { continue }
    if is_searched { fail InvalidReport.none_in_folder(named.display()) }
    fail InvalidReport.another_root(named.display())
  }

  failures
}

pub fn read_failures(outputs: [cli.File], known: Path, is_junit: Bool) -> List<Failure> {
  if is_junit { read_reports(outputs, known) } else { read_outputs(outputs, known) }
}
